import test_tabs { css }
import ./helpers { listed, open_scene }

with test_tabs

// The first two subtitles need 24 and 48 frames, so they'd meet on frame 56 if there were no cut.
const scene = """
  [1s] ANN: Seventeen letters
  BO: These are thirty-four <characters> [5s]
  [6s] ANN: And twenty more here [7s]
  """

test "the list has each subtitle's times, text and speed" {
  tab = open_scene(scene, cuts: "60")
  expect listed(tab) == [
    "1 00:00:01:00 00:00:02:12 Seventeen letters 11.3",
    "2 00:00:02:12 00:00:05:00 These are thirty-four <characters> 13.6",
    "3 00:00:06:00 00:00:07:00 And twenty more here 20.0",
  ]
  expect tab.texts(css(".edge.on_cut")) == ["00:00:02:12", "00:00:02:12"]
  expect tab.count(css(".edge.typed")) == 4
  expect tab.texts(css(".speed.hurried")) == ["20.0"]

  tab.click("Go to subtitle 2")
  expect tab.is_visible("frame 60") and tab.texts(css("#subtitles [aria-current]")) == ["2"]
}

test "a long list scrolls to the subtitle that's showing" {
  tab = open_scene("")
  expect tab.is_visible("Type some dialogue, and its subtitles will be listed here.")
  tab.paste("Script", "One more line.\n\n".repeat(200))
  expect tab.bounding_box("Go to subtitle 200").overlaps(tab.bounding_box(css("#subtitles")))
}

test "a pasted no-break space isn't listed as a subtitle" {
  tab = open_scene("[0:01] ANN: Hello there. [0:03]\u{a0}\n[0:05] BO: Hi. [0:07]")
  expect listed(tab)
    == ["1 00:00:01:00 00:00:03:00 Hello there. 6.0", "2 00:00:05:00 00:00:07:00 Hi. 1.5"]
}

test "whatever the list's icons tell a pointer, Help tells the keyboard" {
  tab = open_scene("[1s] Seventeen letters", cuts: "60")
  tips = ["first", "last"].filter_map(edge => {
    tab.attribute(css(".edge:{edge}-child [data-tip]"), "data-tip")
  })

  expect tips.size == 2
  tab.press_in("Help", "enter")
  for tip in tips { expect tab.has_text(css(".help"), tip) }
}
