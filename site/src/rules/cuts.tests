import ./clock { Rate }

type Form = Int where 0 <= it < 8

data Listed { seconds: u16, form: Form }

// Each way to write the frame that's half a second after these, at 24 to a second.
fn Listed.typed(self) -> Text {
  frame = Int(@seconds) * 24 + 12
  forms: List<Text> = [
    "{frame}",
    "{frame}f",
    "{@seconds}.5s",
    "{@seconds},5s",
    "{Rate.film.short_clock(frame)},50",
    Rate.film.timestamp(frame, "."),
    Rate.film.timestamp(frame, ","),
    Timebase(:film).timecode(frame),
  ]
  forms[@form]
}

test "a list names just its own frames, however they're written and parted" (list: List<Listed>) {
  between = each(" ", "\n", ", ", ",")
  cuts = read(list.map(cut => cut.typed()).join(between), Timebase(:film))
  expect cuts.frames == Set.of(list.map(cut => Int(cut.seconds) * 24 + 12)).keys().sorted()
  expect cuts.unreadable.is_empty()
}

test "each cut is named as it's first written" (list: List<Listed>) {
  // With so few frames, most are written more than once.
  few = list.map(cut => Listed { ..cut, seconds: cut.seconds % 3 })
  cuts = read(few.map(cut => cut.typed()).join(" "), Timebase(:film))
  for frame in cuts.frames {
    expect cuts.name_of(frame) == few.first_where(cut => Int(cut.seconds) == frame / 24)?.typed()
  }
}

test "a cut on frame 0 begins the first shot" {
  cuts = read(each("48 96", "0 48 96"), Timebase(:film))
  expect [0, 47, 48, 95, 96].map(frame => cuts.shot_at(frame)) == [1, 1, 2, 2, 3]
}
