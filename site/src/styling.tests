import test_tabs { css }
import ./helpers { choose, open_scene }

with test_tabs

test "the reading speed is applied and saved" {
  tab = open_scene("[0] Twenty letters, yes. [1s]")

  // The slider isn't left, since the subtitles have to follow it as it moves.
  tab.click("House style")
  tab.type("Reading speed", "12")
  expect tab.texts(css(".trim")) == ["trim 8"]
  tab.reload()
  expect tab.is_visible("24 fps · 12 chars/s")
}

test "each of the other limits changes the subtitles" {
  (field, typed, second_row) = each(
    ("Longest line", "42", "00:00:01:16 00:00:04:00 Seventeen letters"),
    ("Longest line", "16", "00:00:01:16 00:00:04:00 Seventeen / letters"),
    ("Shortest subtitle", "8", "00:00:01:00 00:00:04:00 Seventeen letters"),
    ("Farthest snap to a cut", "3", "00:00:01:20 00:00:04:00 Seventeen letters"),
    ("Frames a second", "25", "00:00:01:15 00:00:03:21 Seventeen letters"),
  )
  tab = open_scene("[0] Oh. | Seventeen letters [96]", cuts: "40")
  choose(tab, field, typed)
  (times, lines) = (tab.texts(css(".edge")), tab.texts(css(".said")))
  expect "{times[2..].join(" ")} {lines[1..].join(" / ")}" == second_row
}

const sliders = [
  "Reading speed",
  "Longest line",
  "Shortest subtitle",
  "Farthest snap to a cut",
  "Gap between subtitles",
]

test "each slider goes to both ends of its range, and a reload keeps it there" {
  set_time_limit(120s)
  (key, shown): (Str, List<Text>) = each(
    ("home", ["5 characters a second", "16 characters", "1 frame", "0 frames", "0 frames"]),
    ("end", ["30 characters a second", "60 characters", "60 frames", "30 frames", "12 frames"]),
  )
  amounts = css(".limit:has([type=range]) small")
  tab = open_scene("Hello.")
  tab.click("House style")
  for slider in sliders { tab.press_in(slider, key) }
  expect tab.texts(amounts) == shown

  tab.reload()
  tab.click("House style")
  expect tab.texts(amounts) == shown
  for index, slider in sliders { expect tab.value(slider) == shown[index].cut(' ').0 }
}
