test "each way to write a time names the same frame" {
  text = each("300", "300f", "12.5s", "0:12.5", "00:00:12,500", "00:00:12:12")
  expect Rate.film.read(text) == 300
}

test "what isn't a time is refused" {
  text = each(
    "",
    "s",
    "-5",
    "+5",
    "1.5",
    "1:",
    ":30",
    "1:75",
    "0:01.",
    "0:01.2345",
    "00:00:01:24",
    "00:00:01;02",
    "1:2:3:4:5",
    "100:00:00",
    "99999999999999999999",
    "4294967295:00:00",
  )
  expect Rate.film.read(text) is none
}

expect Rate.pal.read("90:00") == 135_000
expect Rate.pal.read("1:00:00") == 90_000
expect Rate.pal.read("0.01s") == 0 and Rate.pal.read("0.03s") == 1

expect Rate.pal.timecode(91_537) == "01:01:01:12"
expect Rate.pal.short_clock(1_574) == "1:02" and Rate.pal.short_clock(91_537) == "1:01:01"
expect Rate.film.timestamp(25, ",") == "00:00:01,042"
expect Rate.ntsc_film.timestamp(86_400, ".") == "01:00:03.600"

test "a timecode reads back as its frame" (rate: Rate, seconds: u16, frames: u8) {
  frame = Int(seconds) * 30 + frames
  expect rate.read(rate.timecode(frame)) == frame
}

test "a timestamp reads back as its frame at a whole rate" (frame: u16) {
  rate = each(Rate.film, Rate.pal, Rate.video)
  expect rate.read(rate.timestamp(frame, ",")) == Int(frame)
}
