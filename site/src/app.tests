import test_tabs { css, open_tab }
import ./helpers { choose }

with test_tabs

test "the page fits a phone, a tablet and a small laptop" {
  tab = open_tab("/")
  for width in [340, 390, 700, 900] {
    tab.resize(width, 800)
    expect not tab.overflows_horizontally(css("html"))
    expect not tab.overflows_horizontally(css("#subtitles, .edge, .caption"))
  }
}

test "it still fits with the longest rate's name in the top bar" {
  tab = open_tab("/")
  choose(tab, "Frames a second", "29.97 drop-frame")
  for width in [340, 700, 780, 900, 1090] {
    tab.resize(width, 800)
    expect not tab.overflows_horizontally(css("html"))
  }
}

test "on a phone, the script and the list follow without scrolling the preview away" {
  tab = open_tab("/")
  tab.resize(390, 700)
  before = tab.bounding_box(css(".picture"))
  for _ in 0..11 { tab.click("Next subtitle") }
  expect tab.texts(css(".caption p")) == ["I'll put the kettle on."]
  expect before.y > 0.0 and tab.bounding_box(css(".picture")) == before
}

test "random use breaks nothing" {
  set_time_limit(120s)
  open_tab("/").run_random_steps(80)
}

test "a feature's worth of dialogue can be edited" {
  set_time_limit(120s)
  scene = "ANN: You kept the light on. All these years, with no ships coming and nobody paying you, you climbed those stairs every night.\nBO: Somebody had to.\n"
  tab = open_tab("/")
  tab.click("New")
  tab.paste("Cuts", List.filled_by(1000, shot => "{shot * 115}").join(" "))
  tab.paste(
    "Script",
    List.filled_by(400, index => "[{index * 12}s] {scene}").join("") + "[2:00:00] ",
  )
  for key in ["E", "n", "d"] { tab.press(key) }
  expect tab.texts(css(".caption p")) == ["End"] and tab.is_visible("frame 172800")
}
