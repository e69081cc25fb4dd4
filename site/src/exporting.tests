import test_tabs { open_tab }
import ./helpers { choose, exported, open_scene }

with test_tabs

const scene = "[25] ANN: Tea & <cake>?\nBO: No. [3s]\n[1:00] Well, maybe. [1:02]"

test "the example in README.md gives the SRT that's shown there" {
  tab = open_tab("/")
  tab.click("New")
  script = """
    [0:01] MARA: You kept the light on, all these years, with no ships coming.
    TOMAS (quietly): Somebody had to. [0:08]
    [0:09] MARA: Did you read my letters?
    TOMAS: Twice. [0:12]
    """
  tab.paste("Script", script)
  tab.type("Cuts", "150, 204")
  tab.click("Copy SRT")
  expect tab.is_visible("Checks 0")
  expect tab.copied() == """
    1
    00:00:01,000 --> 00:00:06,250
    You kept the light on,
    all these years, with no ships coming.

    2
    00:00:06,250 --> 00:00:08,000
    Somebody had to.

    3
    00:00:09,000 --> 00:00:12,000
    - Did you read my letters?
    - Twice.

    """
}

test "the list is copied as SRT" {
  tab = open_scene(scene)
  tab.click("Copy SRT")
  expect tab.is_visible("Copied 2 subtitles as SRT.")
  expect tab.copied() == """
    1
    00:00:01,042 --> 00:00:03,000
    - Tea & <cake>?
    - No.

    2
    00:01:00,000 --> 00:01:02,000
    Well, maybe.

    """
}

test "the list is copied with timecodes, and a warning if it has problems" {
  tab = open_scene(scene, cuts: "oops")
  copied = exported(tab, "timecode list")
  expect tab.is_visible("Copied 2 subtitles as timecode list, with 1 problem still in Checks.")
  expect copied == """
    1  00:00:01:01  00:00:03:00  ANN / BO
    - Tea & <cake>?
    - No.

    2  00:01:00:00  00:01:02:00  BO
    Well, maybe.

    """
}

test "the list is downloaded as WebVTT" {
  tab = open_scene(scene)
  tab.click("More ways to export")
  tab.click("Download WebVTT")
  expect tab.downloads().map(file => file.name) == ["subtitles.vtt"]
  expect tab.downloads()[0].text() == """
    WEBVTT

    1
    00:00:01.042 --> 00:00:03.000
    - Tea &amp; &lt;cake&gt;?
    - No.

    2
    00:01:00.000 --> 00:01:02.000
    Well, maybe.

    """
}

test "there's nothing to copy without dialogue" {
  tab = open_scene("ANN:")
  expect tab.is_disabled("Copy SRT") and tab.is_disabled("More ways to export")
}

test "at 23.976 a clock time is exported as it was typed, and a timecode still counts frames" {
  (script, first_frame, times) = each(
    ("[1:00:00] ANN: Hello. [1:00:02]", 86_314, "01:00:00,013 --> 01:00:02,015"),
    ("[01:00:00:00] ANN: Hello. [01:00:02:00]", 86_400, "01:00:03,600 --> 01:00:05,602"),
  )
  tab = open_scene(script)
  choose(tab, "Frames a second", "23.976")
  tab.click("Copy SRT")
  expect tab.copied() == "1\n{times}\nHello.\n"
  tab.click("Go to subtitle 1")
  expect tab.is_visible("frame {first_frame}")
}
