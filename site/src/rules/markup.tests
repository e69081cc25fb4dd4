import ./style { Style }
import ./track

type Part = Int where 0 <= it < 12

// The drawn text lies under the field that's typed in, so any difference would misplace the caret.
test "each row's pieces spell its line" (chosen: List<Part>) {
  parts = [
    "né", "ANN:", " ", "  ", "\n", "[9]", "[40]", "[1:99]", "|", "//", "😀", "and on, and on. ",
  ]
  text = chosen.map(part => parts[part]).join("")
  read = Script(text, :film)
  timed = track.subtitle(read, [], Style {})
  marked = rows(text, read, timed, pace.rushes(timed, read.words, Style {}))
  drawn = marked.map(row => row.pieces.map(piece => piece.span.text_in(row.text)).join(""))
  expect drawn == text.split('\n').list().map(line => "{line}")
}
