import ./formats { Format }
import ./helpers { Outcome, Step, cuts_for, type_out }
import ./scene { Scene }
import ./style { Style }

test "each way to write a time names the same frame" {
  text = each("300", "300f", "12.5s", "0:12.5", "00:00:12,500", "00:00:12:12")
  expect Timebase(:film).read(text) == 300
}

test "what isn't a time is refused" {
  text = each(
    "",
    "s",
    "-5",
    "+5",
    "1.5",
    "1:",
    ":30",
    "1:75",
    "0:01.",
    "0:01.2345",
    "00:00:01:24",
    "1:2:3:4:5",
    "100:00:00",
    "99999999999999999999",
    "4294967295:00:00",
  )
  expect Timebase(:film).read(text) fails :malformed
}

expect Timebase(:film).read("00:00:01;02") fails :semicolon

expect Timebase(:pal).read("90:00") == 135_000
expect Timebase(:pal).read("1:00:00") == 90_000
expect Timebase(:pal).read("0.01s") == 0 and Timebase(:pal).read("0.03s") == 1
expect Timebase(:pal).read("0.02s") == 1 and Timebase(:video).read("0:00.05") == 2

expect Timebase(:ntsc_film).read("1:00:00") == 86_314
  and Timebase(:ntsc_film).read("1:00:02") == 86_362

expect Timebase(:ntsc_film).read("01:00:00:00") == 86_400
  and Timebase(:ntsc_film).read("86400") == 86_400

expect Timebase(:ntsc).read("20:00") == 35_964 and Timebase(:ntsc).read("1202s") == 36_024

expect Timebase(:pal).timecode(91_537) == "01:01:01:12"

test "a timecode reads back as its frame" (rate: Rate, seconds: u16, frames: u8) {
  frame = Int(seconds) * 30 + frames
  expect Timebase(rate).read(Timebase(rate).timecode(frame)) == frame
}

const reel_one = Timebase(:film, start: "01:00:00:00")

test "only a timecode counts from the start" {
  text = each("300", "300f", "12.5s", "0:12.5", "00:00:12,500", "01:00:12:12")
  expect reel_one.read(text) == 300
}

expect reel_one.read("01:00:00:00") == 0
expect reel_one.read("00:59:59:23") fails :before_start

test "a start that isn't a timecode under 24 hours is taken as zero" {
  (rate, start, fault): (Rate, Str, Fault?) = each(
    (:film, "", none),
    (:film, " \u{a0}", none),
    (:film, "01:00:00:24", :malformed),
    (:film, "24:00:00:00", :malformed),
    (:film, "1:00:00", :malformed),
    (:film, "86400", :malformed),
    (:ntsc, "01:00:00;00", :semicolon),
    (:ntsc_drop, "01:01:00;00", :skipped),
    (:ntsc_drop, "24:00:00;00", :malformed),
  )
  expect Timebase(rate, start: start) == Timebase { rate, start: 0, start_fault: fault }
}

test "hours count on past 24, for 100 hours from the start" {
  (rate, start, second, last) = each(
    (Rate.film, "23:59:59:23", "24:00:00:00", "123:59:59:22"),
    (Rate.ntsc_drop, " 23:59:59:29 ", "24:00:00;00", "124:00:00;00"),
  )
  late = Timebase(rate, start: start)
  expect late.timecode(1) == second and late.read(second) == 1
  expect late.timecode(late.read(last)) == last
  expect late.read("125:00:00:00") fails :malformed
}

// A count of frames that's under 24 hours at any rate.
type Start = Int where 0 <= it < 24 * 3600 * 24

fn starting(rate: Rate, count: Start) -> Timebase {
  Timebase(rate, start: timecodes.write(count, rate))
}

test "a frame's timecode reads back as it, from any start" (
  rate: Rate,
  start: Start,
  frame: Start,
) {
  timebase = starting(rate, start)
  expect timebase.timecode(0) == timecodes.write(start, rate)
  expect timebase.read(timebase.timecode(frame)) == frame
}

// Types the script's times, and every other cut, as timecodes that many frames on from zero.
fn exported(steps: [Step], shots: [u8], style: Style, start: Start) -> (Scene, List<Text>) {
  typed = type_out(steps)
  var text = typed.text
  for (_, frame) in typed.starts + typed.ends {
    text = text.replace("[{frame}]", "[{timecodes.write(start + frame, style.rate)}]")
  }

  listed = cuts_for(shots).map(cut => {
    if cut % 2 == 0 { "{cut}" } else { timecodes.write(start + cut, style.rate) }
  })

  from_start = Style { ..style, start: timecodes.write(start, style.rate) }
  scene = Outcome(text, cuts: listed.join(","), style: from_start).scene
  timebase = starting(style.rate, start)
  (scene, [Format.srt, :vtt].map(format => format.write(scene.entries, timebase)))
}

test "moving the start and every timecode together changes no subtitle, SRT or WebVTT" (
  steps: List<Step>,
  shots: List<u8>,
  style: Style,
  start: Start,
) {
  expect exported(steps, shots, style, start) == exported(steps, shots, style, 0)
}
