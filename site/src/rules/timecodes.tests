test "drop-frame counts only the labels that it uses" {
  (text, count) = each(
    ("00:00:59;29", 1799),
    ("00:01:00;02", 1800),
    ("00:10:00;00", 17_982),
    ("01:00:00;00", 107_892),
  )
  expect write(count, :ntsc_drop) == text
  expect read(text, :ntsc_drop) == count and read(text.replace(";", ":"), :ntsc_drop) == count
}

expect read("00:01:00;01", :ntsc_drop) fails :skipped
expect read("00:01:00:00", :ntsc_drop) fails :skipped
expect read("00:01:00;02", :ntsc) fails :semicolon
expect read("00:00:01;29", :film) fails :semicolon

test "a semicolon goes between any of the numbers, in drop-frame alone" {
  (first, second, third) = (each(":", ";"), each(":", ";"), each(":", ";"))
  text = "01{first}01{second}02{third}03"
  expect read(text, :ntsc_drop) == 107_892 + 1800 + 2 * 30 + 3 - 2
  expect read("01{first}01{second}00{third}01", :ntsc_drop) fails :skipped
  if not text.has(';') { return }
  for rate in Rate.all {
    if rate is not :ntsc_drop { expect read(text, rate) fails :semicolon }
  }
}

test "a timecode with semicolons still needs four numbers that are in range" {
  text = each(
    "01:00;02",
    "01;00;02",
    "00:00:01:00;02",
    "0;0;1;0;2",
    "00:01:00;",
    "0;;0;0",
    ";0;0;0",
    "0:0:0;30",
    "0;60;0;0",
  )
  expect read(text, :ntsc_drop) fails :malformed
}

// The model ticks through every label, and counts those that aren't skipped.
test "the labels name one frame after another, for eleven minutes" {
  set_time_limit(120s)
  rate = each(Rate.all)
  var count = 0
  for minute in 0..11 {
    for label in 0..60 * rate.per_second {
      (second, frame) = (label / rate.per_second, label % rate.per_second)
      mark = if rate is :ntsc_drop { ";" } else { ":" }
      text = "00:{minute.zero_pad(2)}:{second.zero_pad(2)}{mark}{frame.zero_pad(2)}"
      if rate is :ntsc_drop and label < 2 and minute != 0 and minute != 10 {
        expect read(text, rate) fails :skipped
      } else {
        expect read(text, rate) == count and write(count, rate) == text
        count += 1
      }
    }
  }
}
