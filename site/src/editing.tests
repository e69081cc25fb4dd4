import json
import test_tabs { css, open_tab }
import ./helpers { drop_file, listed, open_scene }

with test_tabs

test "the script shows its speakers, its times and where it's divided" {
  tab = open_scene(
    "[1:05] ANN: We rowed all night, and the fog never lifted. [1:10]\nBO: It never does. [3]",
    cuts: "1616",
  )
  expect tab.texts(css(".marked .speaker")) == ["ANN:", "BO:"]
  expect tab.texts(css(".marked .time")) == ["[1:05]", "[1:10]"]
  expect tab.texts(css(".unused-time")) == ["[3]"]
  expect tab.texts(css(".after-break")) == ["and the fog never lifted."]
  expect tab.texts(css(".clock")) == ["1:05", "1:10"]
}

test "a fast passage is underlined until enough has been trimmed" {
  tab = open_scene("Slowly. [2s] Twenty letters, yes. [3s] Slowly.")
  expect tab.texts(css(".marked .rushed")) == ["Twenty letters, yes."]
  expect tab.texts(css(".trim")) == ["trim 3"]
  tab.type("Script", "Slowly. [2s] Twenty letters, y. [3s] Slowly.")
  expect tab.texts(css(".trim")) == ["trim 1"]
  tab.type("Script", "Slowly. [2s] Twenty letters y. [3s] Slowly.")
  expect tab.count(css(".marked .rushed")) == 0 and tab.count(css(".trim")) == 0
}

test "the work outlasts a reload, even if it's empty" {
  script = each("ANN: Hello.", "")
  tab = open_scene(script, cuts: "48")
  tab.reload()
  expect tab.value("Script") == script and tab.value("Cuts") == "48"
}

test "two tabs keep each other's changes" {
  (first, second) = (open_tab("/"), open_tab("/"))
  first.type("Script", "ANN: Hello.")
  second.type("Cuts", "12")
  expect first.value("Cuts") == "12" and second.value("Script") == "ANN: Hello."
}

test "a deletion can be undone after the window is narrowed" {
  tab = open_scene("A morning's work.")
  tab.press("ctrl+a")
  tab.press("backspace")
  tab.resize(700, 800)
  tab.press_in("Script", "ctrl+z")
  expect tab.value("Script") == "A morning's work."
}

test "each field keeps its focus, caret and undo through any change of layout" {
  set_time_limit(120s)
  (field, widths) = (each("Script", "Cuts"), each([1280, 390], [700, 900]))
  tab = open_scene("")
  tab.resize(widths[0], 800)
  tab.paste(field, "13")
  tab.press("left")
  tab.resize(widths[1], 800)
  tab.press("2")
  expect tab.value(field) == "123"
  for _ in 0..2 { tab.press("ctrl+z") }
  expect tab.value(field) == ""
}

test "a pasted line or paragraph separator ends a note" {
  separator = each("\u{2028}", "\u{2029}")
  tab = open_scene("[24] ANN: Wait. [72]\n// note{separator}[96] ANN: Come in. [144]")
  expect listed(tab)
    == ["1 00:00:01:00 00:00:03:00 Wait. 2.5", "2 00:00:04:00 00:00:06:00 Come in. 4.0"]
  expect tab.is_visible("Checks 0")
}

// Each kind of line, with an empty one between the last two.
const lines = ["// né", "[1s] ANN: One [2s]", "BO: two", "[9s]", "ANN: three", "", "BO: four"]
const line_ends = ["\u{2028}", "\u{2029}", "\r\n"]

test "however a script arrives, each way to end its lines gives the page that line feeds give" {
  set_time_limit(120s)
  script = line_ends.map(end => lines.join(end)).join("\n")
  saved = `{"script": ` + json.encode(script) + "}"
  plain = open_tab("/", browser: "plain")
  plain.click("New")
  plain.paste("Script", line_ends.map(_ => lines.join("\n")).join("\n"))

  tab = open_tab("/")
  tab.click("New")
  match each("paste", "text file", "project file", "storage") {
    "paste" => tab.paste("Script", script)
    "text file" => drop_file(tab, "reel.txt", script)
    "project file" => drop_file(tab, "reel.json", saved)
    else => tab.store(:unsent, "project", saved)
  }

  // The field has to agree with what's drawn under it, or the caret would be misplaced.
  expect tab.value("Script") == plain.value("Script")
  for part in [".marked .line", "#subtitles tr", "[role=tab]"] {
    expect tab.texts(css(part)) == plain.texts(css(part))
  }
}

test "a paste with any kind of line end leaves the caret after it, and can be undone" {
  set_time_limit(120s)
  tab = open_scene("é!")
  tab.press("left")
  tab.paste("Script", "a{each("\n", "\u{2028}", "\u{2029}")}b")
  tab.press("c")
  expect tab.value("Script") == "éa\nbc!"
  expect tab.texts(css("#spoken")) == ["bc!"]
  for _ in 0..2 {
    if tab.value("Script") != "é!" { tab.press("ctrl+z") }
  }

  expect tab.value("Script") == "é!"
}
