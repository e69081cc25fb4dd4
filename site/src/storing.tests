import test_tabs { BrowserTab, css, open_tab }

with test_tabs

const whole = `{"script":"ANN: Mine.","cuts":"48","style":{"rate":"pal","reach":6}}`
const half = whole.first_bytes(whole.size / 2)

fn open_with_stored(text: Str) -> BrowserTab {
  tab = open_tab("/")
  tab.store(:unsent, "project", text, is_heard: false)
  tab.reload()
  tab
}

fn says_unreadable(tab: BrowserTab) -> Bool {
  tab.has_text(css("body"), "Your saved work couldn't be read.")
}

test "saved work that's cut off gives way to the sample, and the page says so at each visit" {
  expect not says_unreadable(open_tab("/", browser: "first visit"))

  tab = open_with_stored(half)
  expect says_unreadable(tab) and tab.texts(css(".caption p")) == ["You kept the light on."]
  tab.reload()
  expect says_unreadable(tab) and tab.stored(:unsent, "project") == half
}
