import json
import test_tabs { BrowserTab, css, open_tab }
import ./helpers { are_labels_readable, choose, drop_file, open_scene }
import ./rules/helpers as rule_helpers { reel_edl }
import ./rules/timecodes

with test_tabs

const scene =
  "[01:00:01:00] ANN: Where were you that night?\n[01:00:03:03] ANN: At home. [01:00:05:00]"

const reel_cuts = "01:00:00:00, 01:00:03:00, 01:00:10:00, 01:00:11:00, 01:00:13:00"

fn open_reel(cuts: Str = "") -> BrowserTab {
  tab = open_scene(scene, cuts: cuts)
  choose(tab, "Start timecode", "01:00:00:00")
  tab
}

fn saved(tab: BrowserTab) -> Text {
  tab.stored(:unsent, "project") else panic("it's been edited")
}

test "an EDL replaces the cuts and nothing else, however it arrives" {
  set_time_limit(120s)
  tab = open_reel()
  before = saved(tab)
  (name, way) = each(("REEL1.EDL", "Open"), ("REEL1.EDL", "Script"), ("reel 1.edl", "Cuts"))
  if way == "Open" {
    tab.add_file(name, "", reel_edl())
    tab.type(css("input[type=file][accept*='.edl']"), name)
  } else {
    drop_file(tab, name, reel_edl(), on: way)
  }

  expect tab.is_visible("Found 5 cuts in {name}.") and tab.value("Cuts") == reel_cuts
  expect saved(tab) == before.replace(`"cuts":""`, `"cuts":` + json.encode(reel_cuts))
  expect tab.texts(css(".edge")) == ["01:00:01:00", "01:00:03:00", "01:00:03:03", "01:00:05:00"]
}

test "it asks before it replaces anyone's own cuts" {
  tab = open_reel(cuts: "48")
  drop_file(tab, "REEL1.EDL", reel_edl())
  expect tab.is_visible("Replace your cuts?") and tab.value("Cuts") == "48"
  tab.click("Cancel")
  expect tab.value("Cuts") == "48" and not tab.is_visible("Found 5 cuts in REEL1.EDL.")

  drop_file(tab, "REEL1.EDL", reel_edl())
  tab.click("Replace")
  expect tab.value("Cuts") == reel_cuts and tab.is_visible("Found 5 cuts in REEL1.EDL.")
}

test "the sample's cuts are replaced with no question" {
  tab = open_tab("/")
  drop_file(tab, "REEL1.EDL", reel_edl())
  expect tab.value("Cuts") == reel_cuts
}

test "what another tab types while the question is open is kept" {
  (first, second) = (open_reel(cuts: "48"), open_tab("/"))
  drop_file(first, "REEL1.EDL", reel_edl())
  second.type("Script", "So.")
  first.click("Replace")
  expect second.value("Script") == "So." and second.value("Cuts") == reel_cuts
}

fn ending(last: Str) -> List<u8> { reel_edl().replace("01:00:13:00", last) }

test "an EDL that's refused gives its reason, asks nothing and changes nothing" {
  set_time_limit(120s)
  sound = "002  S001  AA    C        09:00:00:00 09:00:04:00 01:00:01:12 01:00:05:12"
  cases: List<(Str, List<u8>, Str)> = [
    (
      "29.97 drop-frame",
      reel_edl(),
      "Its FCM: line says non-drop, but the rate is 29.97 drop-frame",
    ),
    ("24", reel_edl().replace("NON-", ""), "Its FCM: line says drop-frame, but the rate is 24"),
    (
      "24",
      ending(""),
      "On line 9, the record in and out can't be found, since there aren't four timecodes",
    ),
    (
      "24",
      ending("01:00:13:24"),
      "On line 9, “01:00:13:24” can't be read, since it isn't a timecode at 24 frames a second",
    ),
    ("24", ending("01:00:10:00"), "On line 9, the record out is before the record in"),
    (
      "24",
      concat([reel_edl(), "006  A005  V"]),
      "On line 10, the event stops before its transition",
    ),
    ("24", concat([sound]), "It has no picture event"),
  ]

  tab = open_reel(cuts: "48")
  for index, (rate, file, reason) in cases {
    choose(tab, "Frames a second", rate)
    before = saved(tab)
    drop_file(tab, "{index}.edl", file)
    expect tab.is_visible("{index}.edl wasn't used. {reason}.")
    expect not tab.is_visible("Replace your cuts?") and saved(tab) == before
  }
}

test "an EDL with semicolons throughout is read in drop-frame, and refused at plain 29.97" {
  event = "001 AX V C 00;00;00;00 00;00;02;00 01;00;00;00 01;00;02;00"
  tab = open_scene("")
  choose(tab, "Frames a second", "29.97")
  drop_file(tab, "a.edl", event)
  expect tab.value("Cuts") == ""
  expect tab.is_visible(
    "a.edl wasn't used. On line 1, “01;00;00;00” can't be read, since a semicolon is read only at the rate 29.97 drop-frame."
  )

  choose(tab, "Frames a second", "29.97 drop-frame")
  drop_file(tab, "b.edl", event)
  expect tab.value("Cuts") == "01:00:00;00, 01:00:02;00"
}

test "an EDL's cuts before the start are kept, and listed until the start is moved" {
  tab = open_scene("")
  choose(tab, "Start timecode", "01:00:05:00")
  drop_file(tab, "REEL1.EDL", reel_edl())
  expect tab.value("Cuts") == reel_cuts and tab.is_visible("Checks 2")
  choose(tab, "Start timecode", "01:00:00:00")
  expect tab.is_visible("Checks 0")
}

test "any other file that's dropped on the cuts changes nothing" {
  tab = open_reel()
  before = saved(tab)
  drop_file(tab, "cuts.txt", "48 96", on: "Cuts")
  expect tab.is_visible("cuts.txt isn't an EDL, whose name would end in .edl.")
    and saved(tab) == before
}

test "a long EDL gives every cut, and the labels that are shown can be read" {
  set_time_limit(120s)
  edges = List.filled_by(1501, i => timecodes.write(86_400 + 20 * i, :film))
  events = List.filled_by(1500, i => {
    "{(i + 1).zero_pad(6)}  A001  V  C  00:00:00:00 00:00:00:20 {edges[i]} {edges[i + 1]}\n"
  })

  tab = open_reel()
  drop_file(tab, "REEL1.EDL", events.join(""))
  expect tab.is_visible("Found 1,501 cuts in REEL1.EDL.")
  expect tab.value("Cuts") == edges.join(", ") and edges[1500] == "01:20:50:00"
  for position in ["0", "30000"] {
    tab.type("Position", position)
    expect are_labels_readable(tab)
  }

  expect tab.texts(css(".cut b")).all(label => edges.has(label))
}
