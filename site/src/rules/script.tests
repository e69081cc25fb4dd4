import ./helpers { pick }

fn times(text: Str) -> List<Text> {
  Script(text, Timebase(:pal)).anchors
    .map(anchor => "{anchor.role.name} {anchor.frame} at {anchor.words_before}")
}

expect times("[10] A: one [20] two [30] [40] three [50]")
  == ["start 10 at 0", "both 20 at 1", "end 30 at 2", "start 40 at 2", "end 50 at 3"]

expect times("one\n[1s]\nA: two [30] | three | [40] four")
  == ["start 25 at 1", "end 30 at 2", "start 40 at 3"]

expect times("A: [ 0:02 ] one") == ["start 50 at 0"]

test "each word knows its speaker, and what parts it from the last" {
  script = Script("so\nANN: a b\nc\n// A note\nANN: d | e\nBO: f\n\nANN: g", Timebase(:pal))
  expect script.speakers == ["ANN", "BO"]
  expect script.words.map(word => "{word.join.name} {word.text} {word.speaker else -1}") == [
    "forced so -1", "new_speaker a 0", "space b 0", "new_line c 0", "new_line d 0", "forced e 0",
    "new_speaker f 1", "forced g 0",
  ]
}

test "times that can't be used are reported, and aren't dialogue" {
  text = "[50] one [1:75] two [20] three [90]"
  script = Script(text, Timebase(:pal))
  expect script.words.map(word => word.text) == ["one", "two", "three"]
  expect script.unreadable_times.map(((span, _)) => span.text_in(text)) == ["[1:75]"]
  expect script.set_aside.map(anchor => anchor.span.text_in(text)) == ["[20]"]
}

expect Script("cafe\u{301} né 👍🏽", Timebase(:pal)).words.map(word => word.length) == [4, 2, 1]
expect Script("ANN: a\nANN (whispering): b\nI (note: c)", Timebase(:pal)).speakers == ["ANN"]

test "pasted spaces don't hide a time, a speaker, a note or an empty line" {
  blank = each("\u{a0}", "\u{202f}", "\u{3000}", "\u{200b}", "\u{feff}", "\u{200e}")
  text = "_[_10_]_ANN_:_ one _[20]_\n_// NOTE: no\n_\nANN_(low)_: two".replace("_", blank)
  script = Script(text, Timebase(:pal))
  expect times(text) == ["start 10 at 0", "end 20 at 1"]
  expect script.speakers == ["ANN"]
  expect script.words.map(word => "{word.join.name} {word.text}") == ["forced one", "forced two"]
}

expect Script("DR. VOSS: a\nDR.\u{a0}VOSS: b", Timebase(:pal)).speakers == ["DR. VOSS"]

// The most of these that could be used, found by trying every choice.
fn most_usable(typed: [Anchor], last: Anchor?, word_count: Int) -> Int {
  first = typed.first() else return 0
  without = most_usable(typed[1..], last, word_count)
  if not first.fits(word_count) or last?.can_precede(first) == false { return without }
  max(without, 1 + most_usable(typed[1..], first, word_count))
}

test "no more times are struck out than have to be, of starts and ends alike" (picks: [u8; 14]) {
  parts = ["so", "so", "so", "\n", "|", "[0]", "[1]", "[2]", "[3]", "[4]"]
  script = Script(picks.map(n => pick(parts, n)).join(" "), Timebase(:pal))
  typed = (script.anchors + script.set_aside).sorted_by(anchor => anchor.span.from)
  expect script.anchors.size == most_usable(typed, none, script.words.size)
}
