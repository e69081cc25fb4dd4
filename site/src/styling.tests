import test_tabs { css }
import ./helpers { choose, open_scene }

with test_tabs

test "the reading speed is applied and saved" {
  tab = open_scene("[0] Twenty letters, yes. [1s]")

  // The slider isn't left, since the subtitles have to follow it as it moves.
  tab.click("House style")
  tab.type("Reading speed", "12")
  expect tab.texts(css(".trim")) == ["trim 8"]
  tab.reload()
  expect tab.is_visible("24 fps · 12 chars/s")
}

test "each of the other limits changes the subtitles" {
  (field, typed, second_row) = each(
    ("Longest line", "42", "00:00:01:16 00:00:04:00 Seventeen letters"),
    ("Longest line", "16", "00:00:01:16 00:00:04:00 Seventeen / letters"),
    ("Shortest subtitle", "8", "00:00:01:00 00:00:04:00 Seventeen letters"),
    ("Farthest snap to a cut", "3", "00:00:01:20 00:00:04:00 Seventeen letters"),
    ("Frames a second", "25", "00:00:01:15 00:00:03:21 Seventeen letters"),
  )
  tab = open_scene("[0] Oh. | Seventeen letters [96]", cuts: "40")
  choose(tab, field, typed)
  (times, lines) = (tab.texts(css(".edge")), tab.texts(css(".said")))
  expect "{times[2..].join(" ")} {lines[1..].join(" / ")}" == second_row
}
