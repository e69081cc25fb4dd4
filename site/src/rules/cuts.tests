import ./clock { Rate }

expect read("", Timebase(:film)) == Cuts { frames: [], names: Map(), unreadable: [] }

test "what can't be read is listed" {
  cuts = read("96,48\n2s 00:00:01:01, x -3 00:00:01;02", Timebase(:film))
  expect cuts.frames == [25, 48, 96] and cuts.doubtful_pair is none
  expect cuts.unreadable == [("x", :malformed), ("-3", :malformed), ("00:00:01;02", :semicolon)]
}

// The last is 1,200 as it's written in French, and mustn't be taken for two cuts.
test "a no-break space doesn't part two cuts" {
  cuts = read("\u{feff}24,\u{a0}48\u{2003}72 \u{a0} 1\u{202f}200", Timebase(:film))
  expect cuts.frames == [24, 48, 72] and cuts.doubtful_pair is none
  expect cuts.unreadable == [("1\u{202f}200", :malformed)]
}

test "a decimal comma doesn't either" {
  cuts = read("00:00:12,500 20,5s", Timebase(:film))
  expect cuts.frames == [300, 492] and cuts.unreadable.is_empty() and cuts.doubtful_pair is none
}

type Form = Int where 0 <= it < 8

data Listed { seconds: u16, form: Form }

// Each way to write the frame that's half a second after these, at 24 to a second.
fn Listed.typed(self) -> Text {
  frame = Int(@seconds) * 24 + 12
  forms: List<Text> = [
    "{frame}",
    "{frame}f",
    "{@seconds}.5s",
    "{@seconds},5s",
    "{Rate.film.short_clock(frame)},50",
    Rate.film.timestamp(frame, "."),
    Rate.film.timestamp(frame, ","),
    Timebase(:film).timecode(frame),
  ]
  forms[@form]
}

test "a list names just its own frames, however they're written and parted" (list: List<Listed>) {
  between = each(" ", "\n", ", ", ",")
  cuts = read(list.map(cut => cut.typed()).join(between), Timebase(:film))
  expect cuts.frames == Set.of(list.map(cut => Int(cut.seconds) * 24 + 12)).keys().sorted()
  expect cuts.unreadable.is_empty()
}

test "each cut is named as it's first written" (list: List<Listed>) {
  // With so few frames, most are written more than once.
  few = list.map(cut => Listed { ..cut, seconds: cut.seconds % 3 })
  cuts = read(few.map(cut => cut.typed()).join(" "), Timebase(:film))
  for frame in cuts.frames {
    expect cuts.name_of(frame) == few.first_where(cut => Int(cut.seconds) == frame / 24)?.typed()
  }
}

test "a cut on frame 0 begins the first shot" {
  cuts = read(each("48 96", "0 48 96"), Timebase(:film))
  expect [0, 47, 48, 95, 96].map(frame => cuts.shot_at(frame)) == [1, 1, 2, 2, 3]
}
