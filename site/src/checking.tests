import test_tabs { css }
import ./helpers { open_scene }

with test_tabs

test "each mistake is explained, and quoted" {
  long = "x".repeat(43)
  tab = open_scene(
    "Oh. [0]\n[2s] Hello there. [4s]\nBob: Hi. [1s] [0:75]\n\n{long}\n[50s]",
    cuts: "72 7o",
  )
  tab.click("Checks 8")
  expect tab.texts(css(".check")) == [
    "“7o” in the cuts isn't a frame or a timecode, so it's left out.",
    "This time isn't used, since it leaves no time for the words before it. [0]",
    "This time isn't used, since it conflicts with the one at 00:00:02:00. [1s]",
    "This time can't be read. Write one like [1:05], [1:05.5] or [00:01:05:23]. [0:75]",
    "This time isn't used, since no words follow it. An end time goes straight after a word. [50s]",
    "This subtitle stays up across the cut at frame 72. Hello there.",
    "{missed_speaker} Bob:",
    "This is too long for a line of 42. Put a space or a | in it. {long}",
  ]

  tab.click(css(".check", showing: "7o"))
  expect tab.is_focused("Cuts")
}

test "pressing a check selects its words, so typing replaces them" {
  tab = open_scene("Été. [2s] Far too many words for one second. [3s]")
  tab.click("Checks 1")
  tab.click(css(".check", showing: "Trim 17 characters, or give it 24 more frames."))
  tab.press("x")
  expect tab.value("Script") == "Été. [2s] x [3s]"
  expect tab.is_visible("Nothing needs a look.")
}

test "a subtitle that its anchors stretch past seven seconds is pointed out" {
  tab = open_scene("[0] Fine. [7s] Stretched. [19s]")
  tab.click("Checks 1")
  expect tab.texts(css(".check")) == [
    "This subtitle lingers for 12 seconds. If there's a silence here, type its times. Stretched.",
  ]
}

test "a check at the top of a long speech is brought into view" {
  tab = open_scene("[1:99] {"We rowed all night in the fog. ".repeat(60)}")
  tab.click("Checks 1")
  tab.click(css(".check"))
  expect tab.bounding_box(css(".unused-time")).overlaps(tab.bounding_box(css("#script-scroller")))
}

test "what a check selects is on the screen, wherever it is in the script" {
  set_time_limit(120s)
  (width, before) = (each(1280, 390), each(0, 20, 80))
  speech = "Né à Zürich, we rowed in the fog. "
  tab = open_scene(
    "{"So.\n".repeat(30)}{speech.repeat(before)}[1:99] {speech.repeat(80 - before)}{"\nSo.".repeat(30)}"
  )
  tab.resize(width, 600)
  tab.click("Checks 1")
  tab.click(css(".check"))
  selected = tab.bounding_box(css(".unused-time"))
  expect selected.overlaps(tab.bounding_box(css("#script-scroller")))
  expect 0.0 <= selected.y and selected.y + selected.height <= 600.0
}

test "a cut just before the next typed start is cleared, or listed if there's no time to" {
  rest = "ANN: Where were you that night?\n[75] BO: At home. [120]"
  tab = open_scene("[35] {rest}", cuts: "72")
  expect tab.texts(css(".edge")) == ["00:00:01:11", "00:00:03:00", "00:00:03:03", "00:00:05:00"]
  expect tab.texts(css(".edge.on_cut")) == ["00:00:03:00"]
  tab.click("Checks 2")
  expect tab.texts(css(".check")) == ["{lone_name} ANN:", "{lone_name} BO:"]

  tab.type("Script", "[36] {rest}")
  expect tab.count(css(".check"), showing: "stays up across the cut at frame 72.") == 1
}

const lone_name = "This name isn't shown, and it's used only once. If it's dialogue, put a speaker first on the line to show it."

test "words that are taken for a name are pointed out" {
  tab = open_scene(
    "[24] ANN: Wait. [72]\n[96] NO! LISTEN TO ME: get out [144]\n[168] ANN (softly): Fine. [216]"
  )
  expect tab.texts(css(".said")) == ["Wait.", "get out", "Fine."]
  tab.click("Checks 1")
  expect tab.texts(css(".check.caution")) == ["{lone_name} NO! LISTEN TO ME:"]

  tab.click(css(".check"))
  tab.press("x")
  expect tab.value("Script").contains("\n[96] x get out [144]\n")
}

const missed_time =
  "This is shown as dialogue. A time goes in brackets before or after words, like [1:30] or [90s]."

const missed_note =
  "This is shown as dialogue. A note goes on a line of its own, which starts with //."

const missed_speaker = "This is shown as dialogue. A speaker goes at the start of a line, in capitals and with a colon, and a line has only one."

test "a mistyped mark is shown as dialogue, and pointed out" {
  script = "[24] ANN: Hello. [72] BO: Hi. [120]\nDr. Voss: Sit. [1m30] Now. // check\nANN: One thing: go. [door slams]"
  tab = open_scene(script)
  expect tab.texts(css(".said")).map(line => line.trim_prefix("- ")).join(" ")
    == "Hello. BO: Hi. Dr. Voss: Sit. [1m30] Now. // check One thing: go. [door slams]"
  tab.click("Checks 4")
  expect tab.texts(css(".check.caution")) == [
    "{missed_speaker} BO:",
    "{missed_speaker} Voss:",
    "{missed_time} [1m30]",
    "{missed_note} //",
  ]

  for word in ["BO:", "Voss:", "[1m30]", "//"] {
    tab.click(css(".check", showing: word))
    tab.press("x")
  }

  expect tab.value("Script")
    == "[24] ANN: Hello. [72] x Hi. [120]\nDr. x Sit. x Now. x check\nANN: One thing: go. [door slams]"
}

test "a speaker before a doubtful name shows its words, and only its colon is pointed out" {
  tab = open_scene(
    "[24] ANN: Wait. [72]\n[96] ANN: NO! LISTEN TO ME: get out [144]\n[168] ANN (softly): Fine. [216]"
  )
  expect tab.texts(css(".said")) == ["Wait.", "NO! LISTEN TO ME: get out", "Fine."]
  tab.click("Checks 1")
  expect tab.texts(css(".check.caution")) == ["{missed_speaker} ME:"]
}

test "a comma that may be inside a number is pointed out, once for all the cuts" {
  tab = open_scene("", cuts: "1,200 1,450")
  expect tab.texts(css(".cut")) == ["1", "200", "450"]
  tab.click("Checks 1")
  expect tab.texts(css(".check.caution"))
    == ["“1,200” in the cuts is read as two cuts. If it's one number, leave out the comma."]
  tab.click(css(".check"))
  expect tab.is_focused("Cuts")

  tab.type("Cuts", "96, 120 24,48 0:12,500")
  expect tab.texts(css(".cut")) == ["24", "48", "96", "120", "0:12,500"]
  expect tab.is_visible("Nothing needs a look.")
}

test "punctuation after a time is shown and underlined with its word, and isn't moved in the script" {
  script = "[0] Far too many words [24], and then I left [120]."
  tab = open_scene(script)
  expect tab.texts(css(".said")) == ["Far too many words,", "and then I left."]
  expect tab.texts(css(".rushed")) == ["Far too many words", ","]
  expect tab.texts(css(".trim")) == ["trim 2"] and tab.count(css(".after-break")) == 0
  expect tab.texts(css(".speech.showing")) == ["and then I left", "."]
  expect tab.texts(css(".caption p")) == ["and then I left."] and tab.value("Script") == script
}

test "a check selects a word without the punctuation that follows its time" {
  tab = open_scene("[0] Far too many words [24], and then I left [120].")
  tab.click("Checks 1")
  expect tab.texts(css(".message"))
    == ["Too fast to read. Trim 2 characters, or give it 3 more frames."]
  tab.click(css(".check"))
  tab.press("x")
  expect tab.value("Script") == "[0] x [24], and then I left [120]."
}
