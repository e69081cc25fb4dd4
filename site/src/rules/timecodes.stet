// A timecode is a label on a frame. This file turns one into a count of frames from 00:00:00:00,
// and back.
import ./clock { Rate, read_digits }

// Why a time can't be used.
pub type Fault = malformed | skipped | semicolon | before_start

data Timecode { hours: Int, minutes: Int, seconds: Int, frames: Int }

// Drop-frame leaves out two labels in each of nine minutes out of ten.
const frames_in_short_minute = 60 * 30 - 2
const frames_in_ten_minutes = 10 * 60 * 30 - 9 * 2

const separators = ascii_set(":;")

// Whether it's meant as a timecode, and not as a clock time.
pub fn looks_like_one(text: Str) -> Bool { text.has(';') or text.count(":") > 2 }

// Reads 01:00:12:12, or in drop-frame the same with a semicolon for any of the colons.
pub fn read(text: Str, rate: Rate) -> Int {
  claim if succeeds { result >= 0 }

  typed = fields_of(text) else fail Fault.malformed
  if text.has(';') and not rate.is_drop_frame { fail Fault.semicolon }
  if not typed.is_in_range(rate) { fail Fault.malformed }
  if typed.is_skipped(rate) { fail Fault.skipped }
  typed.count(rate)
}

pub fn write(count: Int, rate: Rate) -> Text {
  require count >= 0

  Timecode { hours, minutes, seconds, frames } = label_of(count, rate)
  mark = if rate.is_drop_frame { ";" } else { ":" }
  "{hours.zero_pad(2)}:{minutes.zero_pad(2)}:{seconds.zero_pad(2)}{mark}{frames.zero_pad(2)}"
}

pub fn frames_in_day(rate: Rate) -> Int {
  Timecode { hours: 24, minutes: 0, seconds: 0, frames: 0 }.count(rate)
}

fn fields_of(text: Str) -> Timecode? {
  (hours, some(after_hours)) = text.cut_in(separators) else return none
  (minutes, some(rest)) = after_hours.cut_in(separators) else return none
  (seconds, some(frames)) = rest.cut_in(separators) else return none
  Timecode {
    hours: try read_digits(hours),
    minutes: try read_digits(minutes),
    seconds: try read_digits(seconds),
    frames: try read_digits(frames),
  }
}

fn Timecode.is_in_range(self, rate: Rate) -> Bool {
  @hours >= 0 and 0 <= @minutes < 60 and 0 <= @seconds < 60 and 0 <= @frames < rate.per_second
}

fn Timecode.is_skipped(self, rate: Rate) -> Bool {
  rate.is_drop_frame and @minutes % 10 != 0 and @seconds == 0 and @frames < 2
}

spec fn Timecode.is_used(self, rate: Rate) -> Bool { @is_in_range(rate) and not @is_skipped(rate) }

fn Timecode.count(self, rate: Rate) -> Int {
  minutes = @hours * 60 + @minutes
  skipped = if rate.is_drop_frame { 2 * (minutes - minutes / 10) } else { 0 }
  (minutes * 60 + @seconds) * rate.per_second + @frames - skipped
}

fn label_of(count: Int, rate: Rate) -> Timecode {
  require count >= 0
  claim result.is_used(rate) and result.count(rate) == count

  labels = count + if rate.is_drop_frame { skipped_before(count) } else { 0 }
  seconds = labels / rate.per_second
  Timecode {
    hours: seconds / 3600,
    minutes: seconds / 60 % 60,
    seconds: seconds % 60,
    frames: labels % rate.per_second,
  }
}

fn skipped_before(count: Int) -> Int {
  (tens, rest) = (count / frames_in_ten_minutes, count % frames_in_ten_minutes)
  2 * (9 * tens + max(rest - 2, 0) / frames_in_short_minute)
}

// No two labels name the same frame.
pub proof fn has_one_label(typed: Timecode, rate: Rate) {
  require typed.is_used(rate)
  claim typed.count(rate) >= 0 and label_of(typed.count(rate), rate) == typed
}

// A later label names a later frame.
pub proof fn labels_rise(earlier: Timecode, later: Timecode, rate: Rate) {
  require earlier.is_used(rate) and later.is_used(rate)
  require (earlier.hours, earlier.minutes, earlier.seconds, earlier.frames)
    < (later.hours, later.minutes, later.seconds, later.frames)
  claim earlier.count(rate) < later.count(rate)
}

// What's written is read as the same count. The bound is over a year of frames.
pub proof fn reads_back(count: Int, rate: Rate) {
  require 0 <= count < 1_000_000_000
  claim read(write(count, rate), rate) returns found and found == count
  claim looks_like_one(write(count, rate))

  label = label_of(count, rate)
  proof fields_read_back(label, if rate.is_drop_frame { ';' } else { ':' }, write(count, rate))
}

proof fn fields_read_back(label: Timecode, mark: u8, text: Str) {
  require mark == ':' or mark == ';'
  require 0 <= label.hours < 1_000_000
    and 0 <= label.minutes < 60
    and 0 <= label.seconds < 60
    and 0 <= label.frames < 30
  require text
    == zero_padded(label.hours, 2)
      + ":"
      + zero_padded(label.minutes, 2)
      + ":"
      + zero_padded(label.seconds, 2)
      + [mark]
      + zero_padded(label.frames, 2)
  claim fields_of(text) == label and text.has(';') == (mark == ';') and looks_like_one(text)

  proof number_reads_back(label.hours, 2)
  proof number_reads_back(label.minutes, 2)
  proof number_reads_back(label.seconds, 2)
  proof number_reads_back(label.frames, 2)

  rest = zero_padded(label.seconds, 2) + [mark] + zero_padded(label.frames, 2)
  after_hours = zero_padded(label.minutes, 2) + ":" + rest
  proof cut_join(zero_padded(label.hours, 2), ':', after_hours)
  proof cut_join(zero_padded(label.minutes, 2), ':', rest)
  proof cut_join(zero_padded(label.seconds, 2), mark, zero_padded(label.frames, 2))
}

// A timecode that's read is written with the four numbers that were typed.
pub proof fn keeps_digits(text: Str, rate: Rate) {
  claim if read(text, rate) returns count { fields_of(text) == label_of(count, rate) }
}
