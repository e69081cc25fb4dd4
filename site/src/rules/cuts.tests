import ./clock { Rate }

type Form = Int where 0 <= it < 8

data Listed { seconds: u16, form: Form }

// Each way to write the frame that's half a second after these, at 24 to a second.
fn Listed.typed(self) -> Text {
  frame = Int(@seconds) * 24 + 12
  forms: List<Text> = [
    "{frame}",
    "{frame}f",
    "{@seconds}.5s",
    "{@seconds},5s",
    "{Rate.film.short_clock(frame)},50",
    Rate.film.timestamp(frame, "."),
    Rate.film.timestamp(frame, ","),
    Timebase(:film).timecode(frame),
  ]
  forms[@form]
}

test "a list names just its own frames, however they're written and parted" (list: List<Listed>) {
  between = each(" ", "\n", ", ", ",")
  cuts = read(list.map(cut => cut.typed()).join(between), Timebase(:film))
  expect cuts.frames == Set.of(list.map(cut => Int(cut.seconds) * 24 + 12)).keys().sorted()
  expect cuts.unreadable.is_empty()
}
