import test_tabs { BrowserTab, css }
import ./helpers { choose, open_scene }
import ./rules/helpers as rule_helpers { pick }

with test_tabs

fn open_lines(lines: [Str], longest: Int) -> BrowserTab {
  tab = open_scene("[0] {lines.join(" ")} [240]")
  choose(tab, "Longest line", "{longest}")
  tab
}

// How many rows of full-sized type each line is as tall as, in percent.
fn heights(tab: BrowserTab, longest: Int) -> List<Int> {
  font = tab.bounding_box(css(".picture")).width * min(0.05, 1.72 / F64(longest))
  tab.bounding_boxes(css(".caption p")).map(line => {
    (100.0 * line.height / (1.3 * font)).round().to_int() else panic("the frame has a width")
  })
}

fn is_inside_frame(tab: BrowserTab) -> Bool {
  frame = tab.bounding_box(css(".picture"))
  not tab.overflows_horizontally(css(".picture, .caption, .caption p"))
    and tab.bounding_boxes(css(".caption p")).all(line => {
      frame.x <= line.x
        and line.x + line.width <= frame.x + frame.width
        and frame.y <= line.y
        and line.y + line.height <= frame.y + frame.height
    })
}

fn expect_whole(tab: BrowserTab, lines: [Str], longest: Int) {
  expect tab.texts(css(".caption p")).join("\n") == lines.join("\n")
  expect heights(tab, longest).all(height => height <= 101)
  expect is_inside_frame(tab)
}

fn all_w(length: Int) -> Text { "{"W".repeat(length / 2)} {"W".repeat(length / 2 - 1)}" }

test "two lines of capitals are previewed as two" {
  (top, bottom, longest): (Text, Text, Int) = each(
    ("WE WERE DOWN BY THE HARBOR WHEN THE WHOLE", "WAREHOUSE WENT UP AND NOBODY CAME HOME.", 42),
    (all_w(42), all_w(42), 42),
    (all_w(60), all_w(60), 60),
  )
  tab = open_lines([top, bottom], longest)
  for width in [390, 1280, 1920] {
    tab.resize(width, 900)
    expect_whole(tab, [top, bottom], longest)
  }
}

test "ordinary dialogue is previewed at full size" {
  lines = ["All these years, with no ships coming", "and nobody paying you for any of the oil."]
  tab = open_lines(lines, 42)
  for width in [390, 1280, 1920] {
    tab.resize(width, 900)
    expect_whole(tab, lines, 42)
    expect heights(tab, 42) == [100, 100]
  }
}

// Each is one character to a reader, and most are far wider than usual.
const characters = ["W", "m", "i", "Щ", "暴", "—", "😀", "ش", "e\u{301}", "‱"]

const windows = [(320, 400), (2560, 1400), (700, 900), (900, 500), (1280, 720)]

test "lines that keep to the longest are whole, whatever their letters and the window" {
  set_time_limit(120s)
  longest = each(16, 17, 35, 42, 60)
  tab = open_lines([], longest)
  for i, top in characters {
    letters = [top, pick(characters, i + longest + 1)]
    lines = letters.map(letter => "{letter.repeat(longest - 8)} {letter.repeat(7)}")
    tab.type("Script", "")
    tab.paste("Script", lines.join(" "))
    expect_whole(tab, lines, longest)

    (width, height) = pick(windows, i + longest)
    tab.resize(width, height)
    expect_whole(tab, lines, longest)
  }
}

test "the type is smaller only while a subtitle needs it" {
  wide = ["- {all_w(40)}", "- No."]
  tab = open_scene("[0] So it goes.\n\nA: {all_w(40)}\nB: No. | So it goes. [240]")
  for _ in 0..2 {
    expect heights(tab, 42) == [100]
    tab.click("Go to subtitle 2")
    expect_whole(tab, wide, 42)
    tab.click("Go to subtitle 1")
  }
}

test "a word that's too long for a line is wrapped, at full size" {
  tab = open_scene("W".repeat(43))
  expect heights(tab, 42) == [200] and is_inside_frame(tab)
}
