import ./helpers { pick }

fn tokens_in(text: Str) -> List<Token> { line_spans(text).flat_map(line => scan(text, line)) }

fn pieces(text: Str) -> List<Text> {
  tokens_in(text).map(token => "{word_for(token.kind)} {token.word_in(text)}")
}

table word_for(kind: Kind) -> Str {
  :word       => "word"
  :speaker(_) => "speaker"
  :time       => "time"
  :bar        => "bar"
  :note       => "note"
}

// All that the tokens hold, in the order that it's typed.
fn spans_in(text: Str) -> List<Span> {
  tokens = tokens_in(text)
  spans = tokens.map(token => token.span) + tokens.filter_map(token => token.closing)
  spans.sorted_by(span => span.from)
}

expect pieces("") == []

expect pieces("[0:01] DR. ÉLISE: Go|now.[48]\r\n// A note") == [
  "time [0:01]", "speaker DR. ÉLISE:", "word Go", "bar |", "word now.", "time [48]",
  "note // A note",
]

test "dialogue isn't mistaken for a mark" {
  text = each(
    "Listen: go",
    "AT 10:30 SHARP",
    "He said NO: twice",
    "[door slams]",
    "[3 gunshots]",
    "[...]",
    "[0:01",
    "see http://x",
    "12: noon",
    "# la la #",
  )
  expect pieces(text) == text.words().list().map(word => "word {word}")
}

type Piece = Int where 0 <= it < 12

test "the tokens hold everything but the spaces, in order" (chosen: List<Piece>) {
  parts = ["a", "É", "B", ":", " ", "\n", "[", "]", "1", "|", "//", "😀"]
  text = chosen.map(piece => parts[piece]).join("")
  kept = spans_in(text).map(span => span.text_in(text)).join("")
  expect kept.replace(" ", "") == text.replace(" ", "").replace("\n", "")
}

test "pasted spaces part words as a plain one does" {
  space = each("\t", "\u{b}", "\u{c}", "\u{85}", "\u{2003}", "\u{2009}", "\u{2028}", "\u{3000}")
  expect pieces("one{space}two") == ["word one", "word two"]
}

test "a space that doesn't break stays only inside a word" {
  tie = each("\u{a0}", "\u{2007}", "\u{202f}", "\u{200b}", "\u{feff}")
  expect pieces("{tie}Dr.{tie}Voss{tie} {tie}is{tie}|{tie}in{tie}[9]")
    == ["word Dr.{tie}Voss", "word is", "bar |", "word in", "time [9]"]
}

test "a word keeps the invisible marks that shape it" {
  word = each("❤\u{fe0f}", "\u{200f}שלום!\u{200f}", "👩\u{200d}🚀", "light\u{ad}house")
  expect pieces(word) == ["word {word}"]
}

test "the tokens hold all that can be seen in pasted text, and none is blank" (
  chosen: List<Piece>,
) {
  blanks = [" ", "\n", "\u{a0}", "\u{3000}", "\u{200b}", "\u{200e}"]
  parts = blanks[..] + ["é", "B:", "[", "]", "1", "|"]
  text = chosen.map(piece => parts[piece]).join("")
  seen = spans_in(text).map(span => {
    span.text_in(text).char_list().map(c => "{c}").filter(c => not blanks.has(c)).join("")
  })

  expect not seen.has("")
  expect seen.join("")
    == chosen.filter(piece => piece >= blanks.size).map(piece => parts[piece]).join("")
}

const capitals = ["I", "FBI", "DR. ÉLISE", "ЯНА", "GUARD 2", "KAʻIU"]
const directions = ["(V.O.)", "(low)", "(to Bo (left))"]
const speech = ["said it", "Né", "да", "אמרתי", "他说", "قال", "말했다"]

type Picks = List<u8> where it.size <= 2

// These words, each with a space after it.
fn phrase(words: [Str], picks: [u8]) -> Text { picks.map(n => "{pick(words, n)} ").join("") }

test "speech is never hidden in a speaker's mark, whatever is around it" (
  before: Picks,
  said: u8,
  after: Picks,
) {
  around = capitals[..] + directions
  text = "{phrase(around, before)}{pick(speech, said)} {phrase(around, after)}: no"
  expect pieces(text) == text.words().list().map(word => "word {word}")
}

test "a name is a speaker, whatever its directions say" (named: u8, asides: List<List<u8>>) {
  name = pick(capitals, named)
  inside = capitals[..] + directions + speech + ["at 3:00", "aside:"]
  mark = "{name}{asides.map(aside => " ({phrase(inside, aside)})").join("")}:"
  expect pieces("{mark} no") == ["speaker {mark}", "word no"]
  expect tokens_in(mark)[0].kind == :speaker(Name { full: name, bare: name })
}

test "a name is read with and without the directions that come before its end" {
  (mark, full, bare) = each(
    ("(O.S.)  MARA (low):", "(O.S.) MARA", "MARA"),
    ("\u{200e} DR. (1 (2)) VOSS\u{200e}:", "DR. (1 (2)) VOSS", "DR. VOSS"),
    ("A) B:", "A) B", "A) B"),
  )
  expect tokens_in(mark).map(token => token.kind) == [:speaker(Name { full, bare })]
}

test "a name has at most 40 characters, not counting the directions after it" {
  name = "É".repeat(40)
  expect pieces("{name} (low) :") == ["speaker {name} (low) :"]
  expect pieces("{name}É:") == ["word {name}É:"]
}

test "other punctuation beside a time is a word of its own" {
  text = each(
    "so [9] .",
    "so [9]-",
    "so [9]。",
    "so [9](",
    "so [9]'em",
    "so [9].[10]",
    "so [9]«\u{a0}Non",
    "so [9] [10].",
    "so | [9].",
    "ANN: [9].",
    "so\n[9].",
    "so [9]\n.",
  )
  expect pieces(text) == pieces(text.replace("]", "] "))
}

test "a word's punctuation keeps its invisible marks and no-break spaces" {
  closing = each(".\u{200f}", "\u{200f}!", ".\u{a0}»")
  expect pieces("so [9]{closing}\r") == ["word so{closing}", "time [9]"]
}

test "words and their punctuation come out once, in order, wherever the times are" (
  chosen: List<Piece>,
) {
  parts = ["a", "é ", " ", "\n", "|", "[9]", "[9]", "[9].", ".", "”", ")", "-"]
  text = chosen.map(piece => parts[piece]).join("")
  words = pieces(text).filter_map(piece => piece.strip_prefix("word ").map(word => "{word}"))
  expect words.join("") == text.replace("[9]", " ").replace("|", " ").words().list().join("")
}

test "a speaker needs no space after its colon, unless there's a digit on each side of that" (
  named: u8,
  asides: Picks,
  is_tight: Bool,
) {
  spaced = "{pick(capitals, named)} {phrase(directions, asides)}"
  name = if is_tight { spaced.trim() } else { spaced[..] }
  said = each("0", "10 minutes.", "9:30, then.", "Ten", "né", "$5", "...", "(low)", "[9] So", "/")
  if name.ends_with("2") and said[0].is_digit() {
    expect pieces("{name}:{said}") == "{name}:{said}".words().list().map(word => "word {word}")
  } else {
    expect pieces("{name}:{said}") == ["speaker {name}:"] + pieces(said)
  }
}
