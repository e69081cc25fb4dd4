import ./helpers { Outcome, Step, cuts_for, type_out, written }
import ./style { Style }

type Part = Int where 0 <= it < 13

// The drawn text lies under the field that's typed in, so any difference would misplace the caret.
test "each row's pieces spell its line" (chosen: List<Part>) {
  parts = [
    "né", "ANN:", " ", "  ", "\n", "[9]", "[40]", "[1:99]", "|", "//", "😀", "and on, and on. ",
    "so [20]…",
  ]
  text = chosen.map(part => parts[part]).join("")
  Outcome { script, scene, .. } = Outcome(text)
  marked = rows(text, script, scene)
  drawn = marked.map(row => row.pieces.map(piece => piece.span.text_in(row.text)).join(""))
  expect drawn == text.split('\n').list().map(line => "{line}")
}

test "the underlined words are those between two times that hold a subtitle that's too fast" (
  steps: List<Step>,
  shots: List<u8>,
  style: Style,
) {
  typed = type_out(steps)
  Outcome { script, scene, .. } = Outcome(typed.text, cuts: written(cuts_for(shots)), style)

  // A passage is known by the number of times that are typed before it.
  times = (typed.starts + typed.ends).map(((words_before, _)) => words_before)
  passages = List.filled_by(typed.words.size, word => times.count(at => at <= word))
  var too_fast = Set<Int>()
  for each in scene.subtitles {
    length = typed.words[each.card.from..each.card.to].join(" ").char_count()
    frames = each.end - each.start
    if frames < style.shortest or length * style.rate.per_second > frames * style.reading_speed {
      too_fast.add(passages[each.card.from])
    }
  }

  var underlined = List<Bool>(), labels = 0
  for row in rows(typed.text, script, scene) {
    for piece in row.pieces {
      :speech(speech) = piece.look else continue
      (from, to) = (row.span.from + piece.span.from, row.span.from + piece.span.to)
      underlined.grow_by(
        script.words.count(word => from <= word.span.from and word.span.to <= to),
        speech.is_rushed,
      )
      if speech.label is not none { labels += 1 }
    }
  }

  expect underlined == passages.map(passage => too_fast.has(passage))
  expect labels == too_fast.size
}

test "punctuation after a time is drawn where it's typed, with its word's subtitle" {
  text = "[0] Far too many words [24], so [99]"
  Outcome { script, scene, .. } = Outcome(text)
  pieces = rows(text, script, scene)[0].pieces.filter(piece => piece.look is not :space)
  expect pieces.map(piece => (piece.span.text_in(text), piece.look)) == [
    ("[0]", :time),
    ("Far too many words", :speech(Speech { subtitle: 0, is_rushed: true, label: "trim 2" })),
    ("[24]", :time),
    (",", :speech(Speech { subtitle: 0, is_rushed: true })),
    ("so", :speech(Speech { subtitle: 1 })),
    ("[99]", :time),
  ]
}
