import test_tabs { BrowserTab, css }
import ./helpers { choose, exported, open_scene }

with test_tabs

fn problems(tab: BrowserTab) -> List<Text> {
  tab.click(css("[role=tab]", showing: "Checks"))
  tab.texts(css(".check.problem"))
}

test "drop-frame timecode is read with either mark, and shown with a semicolon" {
  tab = open_scene("[00:00:59;00] Hello. [00:01:00:02]")
  choose(tab, "Frames a second", "29.97 drop-frame")
  expect tab.texts(css(".edge")) == ["00:00:59;00", "00:01:00;02"]
  tab.type("Position", "1800")
  expect tab.texts(css(".timecode")) == ["00:01:00;02"]
}

test "semicolons throughout are read in the start, the script and the cuts" {
  tab = open_scene("[10;00;58;15] Hello. [10;01:00;02]", cuts: "10;00;58;15,10;01;00:02")
  choose(tab, "Frames a second", "29.97 drop-frame")
  choose(tab, "Start timecode", "10;00;00;00")
  expect tab.texts(css(".edge")) == ["10:00:58;15", "10:01:00;02"] and tab.is_visible("Checks 0")
  tab.click("Go to subtitle 1")
  expect tab.is_visible("frame 1755") and tab.is_visible("Shot 2")

  choose(tab, "Frames a second", "29.97")
  expect problems(tab).count(problem => problem.contains("a semicolon is read only at")) == 5
}

test "Checks says why a skipped label or a semicolon can't be read" {
  (rate, time, reason) = each(
    (
      "29.97 drop-frame",
      "00:01:00;01",
      "drop-frame skips it: only every tenth minute begins with frames 00 and 01",
    ),
    ("29.97", "00:01:00;02", "a semicolon is read only at the rate 29.97 drop-frame"),
  )
  tab = open_scene("[{time}] Hello.", cuts: time)
  choose(tab, "Frames a second", rate)
  expect tab.texts(css(".unused-time")) == ["[{time}]"]
  expect problems(tab) == [
    "This time isn't used, since {reason}. [{time}]",
    "“{time}” in the cuts is left out, since {reason}.",
  ]
}

test "timecodes are the reel's, and all else counts from frame 0" {
  set_time_limit(120s)
  tab = open_scene("ANN: Is anyone there?\n[01:00:10:00] ANN: Over here. [0:12]")
  choose(tab, "Start timecode", "01:00:00:00")
  expect tab.texts(css(".edge")) == ["01:00:00:00", "01:00:01:04", "01:00:10:00", "01:00:12:00"]
  expect tab.texts(css(".clock")) == ["0:00", "0:10"]
  expect exported(tab, "SRT").contains("2\n00:00:10,000 --> 00:00:12,000\n")
  expect exported(tab, "WebVTT").contains("2\n00:00:10.000 --> 00:00:12.000\n")

  tab.click("Go to subtitle 2")
  expect tab.is_visible("frame 240") and tab.texts(css(".timecode")) == ["01:00:10:00"]
  expect tab.attribute("Position", "aria-valuetext") == "01:00:10:00"

  tab.type("Position", "0")
  tab.type("Cuts", "01:00:01:08 32 01:00:11:00 264")
  expect tab.texts(css(".edge.on_cut")) == ["01:00:01:08"]
  expect tab.texts(css(".cut")) == ["01:00:01:08", "01:00:11:00"]
  tab.click("Checks 1")
  expect tab.texts(css(".message")) == ["This subtitle stays up across the cut at 01:00:11:00."]
  tab.type("Cuts", "264 01:00:01:08 32 01:00:11:00")
  expect tab.texts(css(".cut")) == ["01:00:01:08", "264"]
  expect tab.texts(css(".message")) == ["This subtitle stays up across the cut at frame 264."]
}

test "the start moves the SRT, and leaves the script and the timecode list alone" {
  set_time_limit(120s)
  script = "[01:00:10:00] ANN: Hello. [01:00:12:00]"
  tab = open_scene(script)
  choose(tab, "Frames a second", "23.976")
  from_zero = "01:00:13,610 --> 01:00:15,612"
  (start, times, is_refused) = each(
    ("01:00:00:00", "00:00:10,010 --> 00:00:12,012", false),
    ("00:59:58:00", "00:00:12,012 --> 00:00:14,014", false),
    ("", from_zero, false),
    ("01:00:00:24", from_zero, true),
    ("24:00:00:00", from_zero, true),
    ("1:00:00", from_zero, true),
  )
  choose(tab, "Start timecode", start)
  expect exported(tab, "SRT") == "1\n{times}\nHello.\n" and tab.value("Script") == script
  expect exported(tab, "timecode list") == "1  01:00:10:00  01:00:12:00  ANN\nHello.\n"
  expect problems(tab).join("")
    == if not is_refused {
      ""
    } else {
      "The start timecode “{start}” is taken as zero, since it isn't a timecode under 24 hours at this rate."
    }
}

test "pressing the start's problem goes to its field, which is as it was typed" {
  tab = open_scene("Hello.")
  choose(tab, "Start timecode", "10:00:00;00")
  expect problems(tab) == [
    "The start timecode “10:00:00;00” is taken as zero, since a semicolon is read only at the rate 29.97 drop-frame.",
  ]

  tab.click(css(".check.problem"))
  expect tab.is_focused("Start timecode")
  for key in ["end", "space"] { tab.press(key) }
  tab.type("Frames a second", "29.97 drop-frame")
  expect tab.value("Start timecode") == "10:00:00;00 " and tab.is_visible("Play")
  expect tab.is_visible("Nothing needs a look.")
}

test "a timecode before the start isn't used, and its problem gives the start" {
  tab = open_scene("[00:59:59:23] ANN: Hello. [01:00:02:00]", cuts: "00:59:58:00 01:00:00:00")
  choose(tab, "Start timecode", "01:00:00:00")
  expect tab.texts(css(".edge")) == ["01:00:00:23", "01:00:02:00"]
  expect tab.texts(css(".unused-time")) == ["[00:59:59:23]"] and tab.is_visible("Shot 1")
  expect problems(tab) == [
    "This time isn't used, since it's before the start, 01:00:00:00. [00:59:59:23]",
    "“00:59:58:00” in the cuts is left out, since it's before the start, 01:00:00:00.",
  ]
}

test "the timecodes that Checks gives are the reel's" {
  tab = open_scene("[2s] Hello there. [1s] [0:75]")
  choose(tab, "Start timecode", "10:00:00:00")
  expect problems(tab) == [
    "This time isn't used, since it conflicts with the one at 10:00:02:00. [1s]",
    "This time can't be read. Write one like [1:05], [1:05.5] or [10:01:05:23]. [0:75]",
  ]
}

test "drop-frame counts from its own start" {
  tab = open_scene("[10:00:59;00] ANN: Hello. [10:01:01:00]")
  choose(tab, "Frames a second", "29.97 drop-frame")
  choose(tab, "Start timecode", "10:00:00;00")
  tab.click("Go to subtitle 1")
  expect tab.is_visible("frame 1770") and tab.attribute(css(".overview .voice-1"), "width") == "58"
  expect exported(tab, "timecode list") == "1  10:00:59;00  10:01:01;00  ANN\nHello.\n"
  expect exported(tab, "SRT") == "1\n00:00:59,059 --> 00:01:00,994\nHello.\n"
}

test "Help explains the start, drop-frame and EDLs" {
  tab = open_scene("")
  tab.click("Help")
  for topic in ["Start timecode", "Drop-frame", "EDL"] {
    expect tab.texts(css(".help dt")).has(topic)
  }
}
