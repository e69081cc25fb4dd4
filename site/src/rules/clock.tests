import ./timebase { Timebase }

expect Rate.pal.short_clock(1_574) == "1:02" and Rate.pal.short_clock(91_537) == "1:01:01"
expect Rate.film.timestamp(25, ",") == "00:00:01,042"
expect Rate.ntsc_film.timestamp(86_400, ".") == "01:00:03.600"

test "a timestamp reads back as its frame" (rate: Rate, frame: u16) {
  expect Timebase(rate).read(rate.timestamp(frame, ",")) == Int(frame)
}

type Hours = Int where 0 <= it < 99
type Sixtieths = Int where 0 <= it < 60
type Thousandths = Int where 0 <= it < 1000

test "a real time is exported within half a frame, however it's typed" (
  rate: Rate,
  hours: Hours,
  minutes: Sixtieths,
  seconds: Sixtieths,
  thousandths: Thousandths,
) {
  (whole, fraction) = ((hours * 60 + minutes) * 60 + seconds, thousandths.zero_pad(3))
  forms: List<Text> = [
    "{whole}.{fraction}s",
    "{hours * 60 + minutes}:{seconds.zero_pad(2)}.{fraction}",
    "{hours}:{minutes.zero_pad(2)}:{seconds.zero_pad(2)},{fraction}",
  ]

  for typed in forms {
    frame = Timebase(rate).read(typed)
    fields = rate.timestamp(frame, ":").split(':').list().filter_map(field => field.to_int())
    exported = ((fields[0] * 60 + fields[1]) * 60 + fields[2]) * 1000 + fields[3]
    half_frame = F64(rate.second_ms) / F64(rate.per_second) / 2.0
    expect F64(exported - whole * 1000 - thousandths).abs() <= half_frame + 0.5
  }
}

test "a second's label begins on the very frame that it's read as" (
  rate: Rate,
  minutes: Sixtieths,
) {
  for seconds in 1..60 {
    typed = "{minutes}:{seconds.zero_pad(2)}"
    frame = Timebase(rate).read(typed)
    expect rate.short_clock(frame) == typed
    expect rate.short_clock(frame - 1) == "{minutes}:{(seconds - 1).zero_pad(2)}"
  }
}
