import test_tabs { BrowserTab, css, open_tab, role }
import ./helpers { choose, drop_file, load_sample }

with test_tabs

const whole = `{"script":"ANN: Mine.","cuts":"48","style":{"rate":"pal","reach":6}}`
const half = whole.first_bytes(whole.size / 2)

fn open_with_stored(text: Str) -> BrowserTab {
  tab = open_tab("/")
  tab.store(:unsent, "project", text, is_heard: false)
  tab.reload()
  tab
}

fn says_unreadable(tab: BrowserTab) -> Bool {
  tab.has_text(css("body"), "Your saved work couldn't be read.")
}

test "saved work that's cut off gives way to the sample, and the page says so at each visit" {
  set_time_limit(120s)
  expect not says_unreadable(open_tab("/", browser: "first visit"))

  tab = open_with_stored(half)
  expect says_unreadable(tab) and tab.texts(css(".caption p")) == ["You kept the light on."]
  tab.reload()
  expect says_unreadable(tab) and tab.stored(:unsent, "project") == half
}

test "any damage is reported" {
  set_time_limit(120s)
  damaged = each(
    "",
    "null",
    whole.replace("script", "scrapt"),
    whole.replace("pal", "pa1"),
    whole.replace(":6", ":66"),
  )
  expect says_unreadable(open_with_stored(damaged))
}

test "none is reported when the work can be read" {
  tab = open_with_stored(whole)
  expect not says_unreadable(tab) and tab.value("Script") == "ANN: Mine."
}

// Uses all that the page has, apart from the script and the ways to replace it.
fn use_the_rest(tab: BrowserTab) {
  tab.type("Cuts", "7")
  choose(tab, "Frames a second", "30")
  for control in ["Play", "Pause", "Next subtitle", "Zoom in", "Copy SRT", "Save"] {
    tab.click(control)
  }
}

test "damaged work is left alone until the script is edited, which saves every change since" {
  set_time_limit(120s)
  tab = open_with_stored(half)
  use_the_rest(tab)
  expect says_unreadable(tab) and tab.stored(:unsent, "project") == half
  expect tab.value("Cuts") == "7" and tab.is_visible("30 fps · 17 chars/s")

  tab.type("Script", "So.")
  expect not says_unreadable(tab)
  tab.reload()
  expect not says_unreadable(tab) and tab.value("Script") == "So."
  expect tab.value("Cuts") == "7" and tab.is_visible("30 fps · 17 chars/s")
}

test "every way to replace the script replaces damaged work too" {
  set_time_limit(120s)
  tab = open_with_stored(half)
  var script = tab.value("Script")
  match each("new", "file", "sample") {
    "new" => {
      tab.click("New")
      script = ""
    }
    "file" => {
      drop_file(tab, "reel.json", whole)
      script = "ANN: Mine."
    }
    else => load_sample(tab)
  }

  expect not says_unreadable(tab)
  tab.reload()
  expect not says_unreadable(tab) and tab.value("Script") == script
}

test "a tab that couldn't read the work takes up what another tab then saves" {
  set_time_limit(120s)
  (first, second) = (open_with_stored(half), open_tab("/"))
  first.type("Cuts", "7")
  second.type("Script", "So.")
  expect not says_unreadable(first) and first.value("Script") == "So."
  first.type("Cuts", "8")
  expect second.value("Script") == "So." and second.value("Cuts") == "8"
}

fn asks_before_reload(tab: BrowserTab) -> Bool {
  before = tab.browser_messages().size
  tab.reload()
  tab.browser_messages()[before..] == ["Leave site?"]
}

test "leaving asks first after a failed save, and not once a later change has saved" {
  tab = open_with_stored(whole)
  tab.set_storage_full(true)
  tab.type("Script", "Lost.")
  expect asks_before_reload(tab)

  tab.type("Script", "Kept")
  tab.set_storage_full(false)
  tab.press(".")
  expect not asks_before_reload(tab) and tab.value("Script") == "Kept."
}

type Change = script | cuts | style | replace

fn work_in(tab: BrowserTab) -> List<Text> {
  [tab.value("Script"), tab.value("Cuts")] + tab.texts(role(:button, "House style"))
}

// Each one leaves the work unlike it has been before.
fn make(tab: BrowserTab, change: Change, turn: Int) {
  match change {
    :script => tab.paste("Script", "{turn}")
    :cuts => tab.paste("Cuts", "{turn}")
    :style => choose(tab, "Frames a second", ["23.976", "30"][turn])
    :replace => {
      drop_file(tab, "{turn}.txt", "Reel {turn}.")
      if tab.is_visible("Replace") { tab.click("Replace") }
    }
  }
}

test "leaving asks first just when it would lose something" {
  set_time_limit(120s)
  tab = open_with_stored(each(whole, half))
  (change, later): (Change, Change) =
    each((:script, :style), (:cuts, :script), (:style, :replace), (:replace, :cuts))
  tab.set_storage_full(true)
  make(tab, change, 0)
  tab.set_storage_full(false)
  if each(false, true) { make(tab, later, 1) }

  work = work_in(tab)
  has_asked = asks_before_reload(tab)
  expect has_asked == (work_in(tab) != work)
}

test "with storage full, the work can be saved to a file with no question" {
  tab = open_with_stored(whole)
  tab.set_storage_full(true)
  tab.type("Script", "New.")
  tab.click("Save")
  expect tab.browser_messages().is_empty() and tab.downloads()[0].text().contains("New.")
}
