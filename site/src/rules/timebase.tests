import ./formats { Format }
import ./helpers { Outcome, Step, cuts_for, type_out }
import ./scene { Scene }
import ./style { Style }

const reel_one = Timebase(:film, start: "01:00:00:00")

test "only a timecode counts from the start" {
  text = each("300", "300f", "12.5s", "0:12.5", "00:00:12,500", "01:00:12:12")
  expect reel_one.read(text) == 300
}

expect reel_one.read("01:00:00:00") == 0
expect reel_one.read("00:59:59:23") fails :before_start

test "a start that isn't a timecode under 24 hours is taken as zero" {
  (rate, start, fault): (Rate, Str, Fault?) = each(
    (:film, "", none),
    (:film, " \u{a0}", none),
    (:film, "01:00:00:24", :malformed),
    (:film, "24:00:00:00", :malformed),
    (:film, "1:00:00", :malformed),
    (:film, "86400", :malformed),
    (:ntsc, "01:00:00;00", :semicolon),
    (:ntsc_drop, "01:01:00;00", :skipped),
    (:ntsc_drop, "24:00:00;00", :malformed),
  )
  expect Timebase(rate, start: start) == Timebase { rate, start: 0, start_fault: fault }
}

test "hours count on past 24, for 100 hours from the start" {
  (rate, start, second, last) = each(
    (Rate.film, "23:59:59:23", "24:00:00:00", "123:59:59:22"),
    (Rate.ntsc_drop, " 23:59:59:29 ", "24:00:00;00", "124:00:00;00"),
  )
  late = Timebase(rate, start: start)
  expect late.timecode(1) == second and late.read(second) == 1
  expect late.timecode(late.read(last)) == last
  expect late.read("125:00:00:00") fails :malformed
}

// A count of frames that's under 24 hours at any rate.
type Start = Int where 0 <= it < 24 * 3600 * 24

fn starting(rate: Rate, count: Start) -> Timebase {
  Timebase(rate, start: timecodes.write(count, rate))
}

test "a frame's timecode reads back as it, from any start" (
  rate: Rate,
  start: Start,
  frame: Start,
) {
  timebase = starting(rate, start)
  expect timebase.timecode(0) == timecodes.write(start, rate)
  expect timebase.read(timebase.timecode(frame)) == frame
}

// Types the script's times, and every other cut, as timecodes that many frames on from zero.
fn exported(steps: [Step], shots: [u8], style: Style, start: Start) -> (Scene, List<Text>) {
  typed = type_out(steps)
  var text = typed.text
  for (_, frame) in typed.starts + typed.ends {
    text = text.replace("[{frame}]", "[{timecodes.write(start + frame, style.rate)}]")
  }

  listed = cuts_for(shots).map(cut => {
    if cut % 2 == 0 { "{cut}" } else { timecodes.write(start + cut, style.rate) }
  })

  from_start = Style { ..style, start: timecodes.write(start, style.rate) }
  scene = Outcome(text, cuts: listed.join(","), style: from_start).scene
  timebase = starting(style.rate, start)
  (scene, [Format.srt, :vtt].map(format => format.write(scene.entries, timebase)))
}

test "moving the start and every timecode together changes no subtitle, SRT or WebVTT" (
  steps: List<Step>,
  shots: List<u8>,
  style: Style,
  start: Start,
) {
  expect exported(steps, shots, style, start) == exported(steps, shots, style, 0)
}
