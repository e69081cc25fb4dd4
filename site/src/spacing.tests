import test_tabs { BrowserTab, css }
import ./helpers { choose, exported, listed, open_scene }

with test_tabs

const scene = "[0] Where were you? | I was at home. [96]"

test "the list and all three exports have the gap" {
  tab = open_scene(scene)
  expect listed(tab)[0] == "1 00:00:00:00 00:00:02:02 Where were you? 7.2"
  choose(tab, "Gap between subtitles", "2")
  expect tab.is_visible("Checks 0")
  expect listed(tab) == [
    "1 00:00:00:00 00:00:02:00 Where were you? 7.5",
    "2 00:00:02:02 00:00:04:00 I was at home. 7.3",
  ]

  srt = "1\n00:00:00,000 --> 00:00:02,000\nWhere were you?\n\n2\n00:00:02,083 --> 00:00:04,000\nI was at home.\n"
  expect exported(tab, "SRT") == srt
  expect exported(tab, "WebVTT") == "WEBVTT\n\n" + srt.replace(",", ".")
  expect exported(tab, "timecode list")
    == "1  00:00:00:00  00:00:02:00\nWhere were you?\n\n2  00:00:02:02  00:00:04:00\nI was at home.\n"
}

test "the preview has no text in a gap, and the timeline has no block there" {
  tab = open_scene(scene)
  choose(tab, "Gap between subtitles", "2")
  for (frame, text) in [
    ("47", "Where were you?"), ("48", ""), ("49", ""), ("50", "I was at home."),
  ] {
    tab.type("Position", frame)
    expect tab.texts(css(".caption p")).join("") == text
    expect tab.texts(css(".block.showing")).join("") == text
  }

  blocks = tab.bounding_boxes(css(".block"))
  frame_width = (blocks[1].x - blocks[0].x) / 50.0
  expect blocks.map(block => (block.width / frame_width).round()) == [48.0, 46.0]
}

test "the gap is in frames at drop-frame too" {
  tab = open_scene("[10;00;58;15] Where were you?\n[10:01:00;02] I was at home.")
  choose(tab, "Frames a second", "29.97 drop-frame")
  choose(tab, "Start timecode", "10;00;00;00")
  choose(tab, "Gap between subtitles", "2")
  expect tab.is_visible("Checks 0")
  expect exported(tab, "timecode list")
    == "1  10:00:58;15  10:00:59;28\nWhere were you?\n\n2  10:01:00;02  10:01:01;03\nI was at home.\n"
  expect exported(tab, "SRT").starts_with("1\n00:00:58,559 --> 00:00:59,993\n")
}

test "pressing a short gap's caution selects the earlier subtitle's words" {
  tab = open_scene("[0] Well? | Where were you? [72] I was at home. [120]")
  choose(tab, "Gap between subtitles", "2")
  tab.click("Checks 1")
  expect tab.texts(css(".check.caution")) == [
    "This subtitle has 0 frames between it and the next, not 2, since its end is typed. Where were you?",
  ]

  tab.click(css(".check"))
  tab.press("x")
  expect tab.value("Script") == "[0] Well? | x [72] I was at home. [120]"
}

test "Help explains the gap" {
  tab = open_scene("")
  tab.click("Help")
  for topic in ["Gap", "A short gap"] { expect tab.texts(css(".help dt")).has(topic) }
}
