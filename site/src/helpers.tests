import test_tabs { BrowserTab, css, open_tab }

// Opens the page, and pastes a scene over the sample.
pub fn open_scene(script: Str, cuts: Str = "") -> BrowserTab {
  tab = open_tab("/")
  tab.set_frame_rate(20)
  tab.type("Cuts", cuts)
  tab.type("Script", "")
  if not script.is_empty() { tab.paste("Script", script) }
  tab
}

// Sets one field of the house style, by its label.
pub fn choose(tab: BrowserTab, field: Str, typed: Str) {
  tab.click("House style")
  tab.type(field, typed)
  tab.press("escape")
}

// Drops a file, with the media type that a browser would give it.
pub fn drop_file(tab: BrowserTab, name: Str, contents: [u8], on: Str = "Script") {
  media_type = match name.cut_last('.').1 {
    some("txt") => "text/plain"
    some("json") => "application/json"
    else => ""
  }

  tab.add_file(name, media_type, contents)
  tab.drop_files(on, [name])
}

pub fn load_sample(tab: BrowserTab) {
  tab.click("Help")
  tab.click("Load the sample scene")
}

// The text of each row in the list of subtitles.
pub fn listed(tab: BrowserTab) -> List<Text> { tab.texts(css("#subtitles tr:has(.edge)")) }

pub fn exported(tab: BrowserTab, format: Str) -> Text {
  tab.click("More ways to export")
  tab.click("Copy as {format}")
  tab.copied() else panic("the list is copied")
}

// The timeline has some labels, and each is whole, and clear of every other cut's label and line.
pub fn are_labels_readable(tab: BrowserTab) -> Bool {
  lanes = tab.bounding_box(css(".lanes"))
  (labels, cuts) = (tab.bounding_boxes(css(".cut b")), tab.bounding_boxes(css(".cut")))
  not labels.is_empty() and labels.all(label => {
    lanes.x <= label.x
      and label.x + label.width <= lanes.x + lanes.width
      and cuts.count(cut => cut.overlaps(label)) == 1
  })
}
