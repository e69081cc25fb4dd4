import test_tabs { BrowserTab, css, open_tab }
import ./helpers { choose, drop_file, load_sample, open_scene }

with test_tabs

test "New asks before it clears anyone's own work" {
  tab = open_tab("/")
  tab.click("New")
  expect tab.value("Script") == "" and tab.value("Cuts") == "" and tab.is_focused("Script")

  tab.type("Script", "Mine.")
  tab.click("New")
  tab.press("escape")
  expect tab.value("Script") == "Mine."
  tab.click("New")
  tab.click("Replace")
  expect tab.value("Script") == ""
}

fn save_and_open_elsewhere(tab: BrowserTab) -> BrowserTab {
  tab.click("Save")
  other = open_tab("/", browser: "other")
  drop_file(other, "reel.json", tab.downloads()[0].body)
  other
}

test "a saved project opens in another browser" {
  tab = open_scene("ANN: Hello.", cuts: "48")
  choose(tab, "Frames a second", "25")
  other = save_and_open_elsewhere(tab)
  expect other.value("Script") == "ANN: Hello." and other.value("Cuts") == "48"
  expect other.is_visible("25 fps · 17 chars/s")
}

test "a text file from Windows opens as the script" {
  tab = open_tab("/")
  drop_file(tab, "reel.txt", "\u{feff}[1s] ANN: One.\r\n\r\nTwo.")
  expect tab.texts(css(".said")) == ["One.", "Two."]
  tab.click("Next subtitle")
  tab.press_in("Script", "x")
  expect tab.value("Script") == "[1s] ANN: One.\n\nxTwo."
}

test "any other file is refused, and changes nothing" {
  tab = open_scene("Mine.")
  drop_file(tab, "other.json", `{"name": "something else"}`)
  expect tab.is_visible("other.json isn't a saved project or a script in UTF-8 text.")
  expect tab.value("Script") == "Mine."
}

test "the sample can be brought back from Help" {
  tab = open_scene("")
  load_sample(tab)
  expect tab.texts(css(".caption p")) == ["You kept the light on."]
  expect tab.texts(css(".trim")) == ["trim 9"] and tab.is_visible("Checks 2")
}

test "a look at the sample leaves the frame rate as it was" {
  tab = open_tab("/")
  choose(tab, "Frames a second", "25")
  load_sample(tab)
  expect tab.is_visible("25 fps · 17 chars/s")
}

const settings = [
  ("Frames a second", "30"),
  ("Reading speed", "12"),
  ("Longest line", "37"),
  ("Shortest subtitle", "25"),
  ("Farthest snap to a cut", "6"),
  ("Gap between subtitles", "2"),
]

fn choose_style(tab: BrowserTab) {
  for (field, typed) in settings { choose(tab, field, typed) }
}

fn style_of(tab: BrowserTab) -> List<Text> {
  tab.click("House style")
  values = settings.map(((field, _)) => tab.value(field))
  tab.press("escape")
  values
}

test "every way to start another script keeps the whole house style" {
  set_time_limit(120s)
  tab = open_scene("")
  choose_style(tab)
  chosen = style_of(tab)
  match each("new", "text file", "sample") {
    "new" => tab.click("New")
    "text file" => drop_file(tab, "reel.txt", "Hello.")
    else => load_sample(tab)
  }

  expect style_of(tab) == chosen
}

test "a house style that's saved before any dialogue can be opened" {
  tab = open_scene("")
  choose_style(tab)
  expect save_and_open_elsewhere(tab).is_visible("30 fps · 12 chars/s")
}

test "the start, drop-frame and the gap outlast a reload, a saved file, New and a text file" {
  set_time_limit(120s)
  var tab = open_scene("")
  choose(tab, "Frames a second", "29.97 drop-frame")
  choose(tab, "Start timecode", "10:00:00;00")
  choose(tab, "Gap between subtitles", "2")
  match each("reload", "saved file", "new", "text file") {
    "reload" => tab.reload()
    "saved file" => tab = save_and_open_elsewhere(tab)
    "new" => tab.click("New")
    else => drop_file(tab, "reel.txt", "Hello.")
  }

  expect tab.is_visible("29.97 drop-frame fps · 17 chars/s")
  expect tab.texts(css(".timecode")) == ["10:00:00;00"]
  expect style_of(tab).last() == "2"
}

test "a project from before there was a start opens with none, and is exported as it was" {
  tab = open_scene("")
  choose(tab, "Start timecode", "01:00:00:00")
  older = `{"script":"[01:00:10:00] ANN: Hello. [01:00:12:00]","cuts":"","style":{"rate":"ntsc_film","line_length":42,"reading_speed":17,"shortest":20,"reach":12}}`
  drop_file(tab, "old.json", older)
  tab.click("Copy SRT")
  expect tab.copied() == "1\n01:00:13,610 --> 01:00:15,612\nHello.\n"
  tab.click("House style")
  expect tab.value("Start timecode") == ""
}

test "a project from before there was a gap opens with none, and is exported as it was" {
  tab = open_scene("")
  choose(tab, "Gap between subtitles", "2")
  older = `{"script":"[0] Where were you? | I was at home. [96]","cuts":"","style":{"rate":"film","start":"","line_length":42,"reading_speed":17,"shortest":20,"reach":12}}`
  drop_file(tab, "old.json", older)
  tab.click("Copy SRT")
  expect tab.copied()
    == "1\n00:00:00,000 --> 00:00:02,083\nWhere were you?\n\n2\n00:00:02,083 --> 00:00:04,000\nI was at home.\n"
  expect style_of(tab).last() == "0"
}
