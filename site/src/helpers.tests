import test_tabs { BrowserTab, open_tab }

// Opens the page, and pastes a scene over the sample.
pub fn open_scene(script: Str, cuts: Str = "") -> BrowserTab {
  tab = open_tab("/")
  tab.set_frame_rate(20)
  tab.type("Cuts", cuts)
  tab.type("Script", "")
  if not script.is_empty() { tab.paste("Script", script) }
  tab
}

pub fn choose_rate(tab: BrowserTab, label: Str) {
  tab.click("House style")
  tab.type("Frames a second", label)
  tab.press("escape")
}

pub fn choose_start(tab: BrowserTab, timecode: Str) {
  tab.click("House style")
  tab.type("Start timecode", timecode)
  tab.press("escape")
}
