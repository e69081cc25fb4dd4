import ./timebase { Timebase }

test "each way to write a time names the same frame" {
  text = each("300", "300f", "12.5s", "0:12.5", "00:00:12,500", "00:00:12:12")
  expect Timebase(:film).read(text) == 300
}

test "what isn't a time is refused" {
  text = each(
    "",
    "s",
    "-5",
    "+5",
    "1.5",
    "1:",
    ":30",
    "1:75",
    "0:01.",
    "0:01.2345",
    "00:00:01:24",
    "1:2:3:4:5",
    "100:00:00",
    "99999999999999999999",
    "4294967295:00:00",
  )
  expect Timebase(:film).read(text) fails :malformed
}

expect Timebase(:film).read("00:00:01;02") fails :semicolon

expect Timebase(:pal).read("90:00") == 135_000
expect Timebase(:pal).read("1:00:00") == 90_000
expect Timebase(:pal).read("0.01s") == 0 and Timebase(:pal).read("0.03s") == 1
expect Timebase(:pal).read("0.02s") == 1 and Timebase(:video).read("0:00.05") == 2

expect Timebase(:ntsc_film).read("1:00:00") == 86_314
  and Timebase(:ntsc_film).read("1:00:02") == 86_362

expect Timebase(:ntsc_film).read("01:00:00:00") == 86_400
  and Timebase(:ntsc_film).read("86400") == 86_400

expect Timebase(:ntsc).read("20:00") == 35_964 and Timebase(:ntsc).read("1202s") == 36_024

expect Timebase(:pal).timecode(91_537) == "01:01:01:12"
expect Rate.pal.short_clock(1_574) == "1:02" and Rate.pal.short_clock(91_537) == "1:01:01"
expect Rate.film.timestamp(25, ",") == "00:00:01,042"
expect Rate.ntsc_film.timestamp(86_400, ".") == "01:00:03.600"

test "a timecode reads back as its frame" (rate: Rate, seconds: u16, frames: u8) {
  frame = Int(seconds) * 30 + frames
  expect Timebase(rate).read(Timebase(rate).timecode(frame)) == frame
}

test "a timestamp reads back as its frame" (rate: Rate, frame: u16) {
  expect Timebase(rate).read(rate.timestamp(frame, ",")) == Int(frame)
}

type Hours = Int where 0 <= it < 99
type Sixtieths = Int where 0 <= it < 60
type Thousandths = Int where 0 <= it < 1000

test "a real time is exported within half a frame, however it's typed" (
  rate: Rate,
  hours: Hours,
  minutes: Sixtieths,
  seconds: Sixtieths,
  thousandths: Thousandths,
) {
  (whole, fraction) = ((hours * 60 + minutes) * 60 + seconds, thousandths.zero_pad(3))
  forms: List<Text> = [
    "{whole}.{fraction}s",
    "{hours * 60 + minutes}:{seconds.zero_pad(2)}.{fraction}",
    "{hours}:{minutes.zero_pad(2)}:{seconds.zero_pad(2)},{fraction}",
  ]

  for typed in forms {
    frame = Timebase(rate).read(typed)
    fields = rate.timestamp(frame, ":").split(':').list().filter_map(field => field.to_int())
    exported = ((fields[0] * 60 + fields[1]) * 60 + fields[2]) * 1000 + fields[3]
    half_frame = F64(rate.second_ms) / F64(rate.per_second) / 2.0
    expect F64(exported - whole * 1000 - thousandths).abs() <= half_frame + 0.5
  }
}

test "a second's label begins on the very frame that it's read as" (
  rate: Rate,
  minutes: Sixtieths,
) {
  for seconds in 1..60 {
    typed = "{minutes}:{seconds.zero_pad(2)}"
    frame = Timebase(rate).read(typed)
    expect rate.short_clock(frame) == typed
    expect rate.short_clock(frame - 1) == "{minutes}:{(seconds - 1).zero_pad(2)}"
  }
}
