import ./timebase { Timebase }

fn laid_out(text: Str, line_length: Int) -> Text? {
  words = script.Script(text, Timebase(:film)).words
  layout = try lay_out(words, 0, words.size, line_length)
  layout.card.lines(words).map(line => line.text).join(" / ")
}

test "words stay on one line until they're too long for it" {
  expect laid_out("aaa bbb ccc ddd", 15) == "aaa bbb ccc ddd"
  expect laid_out("aaa bbb ccc ddd", 14) == "aaa bbb / ccc ddd"
  expect laid_out("aaa bbb ccc ddd", 7) == "aaa bbb / ccc ddd"
  expect laid_out("aaa bbb ccc ddd", 6) is none
  expect laid_out("Llanfairpwllgwyngyll", 6) == "Llanfairpwllgwyngyll"
}

test "a natural break is worth some unevenness" {
  expect laid_out("When it rains, nobody comes here anymore.", 30)
    == "When it rains, / nobody comes here anymore."
  expect laid_out("She walked to the harbor office.", 30) == "She walked / to the harbor office."
}

expect laid_out("aaa bbb ccc", 10) == "aaa / bbb ccc"

test "two speakers have a line each, with room for its dash" {
  expect laid_out("A: Ready?\nB: No.", 8) == "- Ready? / - No."
  expect laid_out("A: Ready?\nB: No.", 7) is none
  expect laid_out("A: Ready?\nB: No.\nA: Oh.", 42) is none
}
