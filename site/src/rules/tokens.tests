fn pieces(text: Str) -> List<Text> {
  tokens = line_spans(text).flat_map(line => scan(text, line))
  tokens.map(token => "{token.kind.name} {token.span.text_in(text)}")
}

expect pieces("") == []

expect pieces("[0:01] DR. ÉLISE: Go|now.[48]\r\n// A note") == [
  "time [0:01]", "speaker DR. ÉLISE:", "word Go", "bar |", "word now.", "time [48]",
  "note // A note",
]

test "dialogue isn't mistaken for a mark" {
  text = each(
    "Listen: go",
    "AT 10:30 SHARP",
    "He said NO: twice",
    "[door slams]",
    "[3 gunshots]",
    "[...]",
    "[0:01",
    "see http://x",
    "12: noon",
    "# la la #",
  )
  expect pieces(text) == text.words().list().map(word => "word {word}")
}

type Piece = Int where 0 <= it < 12

test "the tokens hold everything but the spaces, in order" (chosen: List<Piece>) {
  parts = ["a", "É", "B", ":", " ", "\n", "[", "]", "1", "|", "//", "😀"]
  text = chosen.map(piece => parts[piece]).join("")
  tokens = line_spans(text).flat_map(line => scan(text, line))
  kept = tokens.map(token => token.span.text_in(text)).join("")
  expect kept.replace(" ", "") == text.replace(" ", "").replace("\n", "")
}
