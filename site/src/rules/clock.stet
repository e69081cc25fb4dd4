// Every time on the page is a whole number of frames. This file reads and writes those times, apart
// from timecodes.
import json { Json }

// The NTSC rates run slower than the frames that their timecode counts, by one part in 1,000.
pub table Rate | label: Str         | per_second: FramesPerSecond | second_ms: Int | is_drop_frame: Bool {
  ntsc_film    | "23.976"           | 24                          | 1001           | false
  film         | "24"               | 24                          | 1000           | false
  pal          | "25"               | 25                          | 1000           | false
  ntsc         | "29.97"            | 30                          | 1001           | false
  ntsc_drop    | "29.97 drop-frame" | 30                          | 1001           | true
  video        | "30"               | 30                          | 1000           | false
}

pub Rate is Json

pub type FramesPerSecond = Int where 24 <= it <= 30

const decimal_marks = ascii_set(".,")

// Reads a frame number (300 or 300f), seconds (12.5s) or a clock time (0:12.5 or 1:00:12). Seconds
// and clock times are real time.
pub fn Rate.read_elapsed(self, text: Str) -> Int? {
  if text.has(':') { return @read_clock(text) }
  if text.ends_with("s") { return @read_clock(text.trim_suffix("s")) }
  read_digits(text.trim_suffix("f"))
}

fn Rate.read_clock(self, text: Str) -> Int? {
  (clock, fraction) = text.cut_in(decimal_marks)
  digits = fraction else "0"
  if not 1 <= digits.size <= 3 { return none }
  thousandths = try read_digits(digits.pad_end(3, fill: '0'))
  @frame_at((try read_seconds(clock)) * 1000 + thousandths)
}

// The frame that's nearest to this much real time. A tie goes to the later one.
pub fn Rate.frame_at(self, ms: Int) -> Int {
  require ms >= 0
  claim -@second_ms < 2 * (result * @second_ms - ms * @per_second) <= @second_ms

  (2 * ms * @per_second + @second_ms) / (2 * @second_ms)
}

// The real second that a frame is in. Each begins on its nearest frame, which may be a little
// early.
pub fn Rate.second_at(self, frame: Int) -> Int {
  require frame >= 0
  claim @frame_at(result * 1000) <= frame < @frame_at((result + 1) * 1000)

  ((2 * frame + 1) * @second_ms - 1) / (2000 * @per_second)
}

// The real time that has passed when a frame shows.
fn Rate.ms_at(self, frame: Int) -> Int { (frame * @second_ms + @per_second / 2) / @per_second }

// A time comes back out within half a frame and half a millisecond.
pub proof fn keeps_real_time(rate: Rate, ms: Int) {
  require ms >= 0
  claim 2 * (rate.ms_at(rate.frame_at(ms)) - ms).abs() * rate.per_second
    <= rate.second_ms + rate.per_second
}

// Only the first field may be 60 or more, as in 90:00.
fn read_seconds(text: Str) -> Int? {
  var seconds = 0
  for index, field in text.split(':').list() {
    number = try read_digits(field)
    if index > 0 and number >= 60 { return none }
    seconds = seconds * 60 + number
  }

  seconds
}

pub fn read_digits(text: Str) -> Int? { Int(try u32.of(try text.parse_digits(10))) }

// What a player's clock says on a frame, as in 1:02.
pub fn Rate.short_clock(self, frame: Int) -> Text {
  seconds = @second_at(frame)
  if seconds >= 3600 { return full_clock(seconds).trim_prefix("0") }
  "{seconds / 60}:{(seconds % 60).zero_pad(2)}"
}

// The real time at which a frame shows, as in 00:01:02,500.
pub fn Rate.timestamp(self, frame: Int, decimal_mark: Str) -> Text {
  ms = @ms_at(frame)
  "{full_clock(ms / 1000)}{decimal_mark}{(ms % 1000).zero_pad(3)}"
}

fn full_clock(seconds: Int) -> Text {
  [seconds / 3600, seconds / 60 % 60, seconds % 60].map(field => field.zero_pad(2)).join(":")
}
