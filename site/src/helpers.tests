import test_tabs { BrowserTab, css, open_tab }

// Opens the page, and pastes a scene over the sample.
pub fn open_scene(script: Str, cuts: Str = "") -> BrowserTab {
  tab = open_tab("/")
  tab.set_frame_rate(20)
  tab.type("Cuts", cuts)
  tab.type("Script", "")
  if not script.is_empty() { tab.paste("Script", script) }
  tab
}

pub fn choose_rate(tab: BrowserTab, label: Str) {
  tab.click("House style")
  tab.type("Frames a second", label)
  tab.press("escape")
}

pub fn choose_start(tab: BrowserTab, timecode: Str) {
  tab.click("House style")
  tab.type("Start timecode", timecode)
  tab.press("escape")
}

pub fn choose_gap(tab: BrowserTab, frames: Str) {
  tab.click("House style")
  tab.type("Gap between subtitles", frames)
  tab.press("escape")
}

pub fn exported(tab: BrowserTab, format: Str) -> Text {
  tab.click("More ways to export")
  tab.click("Copy as {format}")
  tab.copied() else panic("the list is copied")
}

// The timeline has some labels, and each is whole, and clear of every other cut's label and line.
pub fn are_labels_readable(tab: BrowserTab) -> Bool {
  lanes = tab.bounding_box(css(".lanes"))
  (labels, cuts) = (tab.bounding_boxes(css(".cut b")), tab.bounding_boxes(css(".cut")))
  not labels.is_empty() and labels.all(label => {
    lanes.x <= label.x
      and label.x + label.width <= lanes.x + lanes.width
      and cuts.count(cut => cut.overlaps(label)) == 1
  })
}
