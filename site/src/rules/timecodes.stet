// A timecode is a label on a frame. This file turns one into a count of frames from 00:00:00:00,
// and back.
import ./clock { Rate, read_digits }

// Why a time can't be used.
pub type Fault = malformed | skipped | semicolon | before_start

data Timecode { hours: Int, minutes: Int, seconds: Int, frames: Int }

// Drop-frame leaves out two labels in each of nine minutes out of ten.
const frames_in_short_minute = 60 * 30 - 2
const frames_in_ten_minutes = 10 * 60 * 30 - 9 * 2

// Reads 01:00:12:12, or in drop-frame 01:00:12;12 too.
pub fn read(text: Str, rate: Rate) -> Int {
  typed = fields_of(text) else fail Fault.malformed
  if text.has(';') and not rate.is_drop_frame { fail Fault.semicolon }
  if not typed.is_in_range(rate) { fail Fault.malformed }
  if typed.is_skipped(rate) { fail Fault.skipped }
  typed.count(rate)
}

pub fn write(count: Int, rate: Rate) -> Text {
  Timecode { hours, minutes, seconds, frames } = label_of(count, rate)
  mark = if rate.is_drop_frame { ";" } else { ":" }
  "{hours.zero_pad(2)}:{minutes.zero_pad(2)}:{seconds.zero_pad(2)}{mark}{frames.zero_pad(2)}"
}

pub fn frames_in_day(rate: Rate) -> Int {
  Timecode { hours: 24, minutes: 0, seconds: 0, frames: 0 }.count(rate)
}

fn fields_of(text: Str) -> Timecode? {
  (hours, some(after_hours)) = text.cut(':') else return none
  (minutes, some(rest)) = after_hours.cut(':') else return none
  (seconds, some(frames)) = rest.cut(if rest.has(';') { ';' } else { ':' }) else return none
  Timecode {
    hours: try read_digits(hours),
    minutes: try read_digits(minutes),
    seconds: try read_digits(seconds),
    frames: try read_digits(frames),
  }
}

fn Timecode.is_in_range(self, rate: Rate) -> Bool {
  @hours >= 0 and 0 <= @minutes < 60 and 0 <= @seconds < 60 and 0 <= @frames < rate.per_second
}

fn Timecode.is_skipped(self, rate: Rate) -> Bool {
  rate.is_drop_frame and @minutes % 10 != 0 and @seconds == 0 and @frames < 2
}

fn Timecode.count(self, rate: Rate) -> Int {
  minutes = @hours * 60 + @minutes
  skipped = if rate.is_drop_frame { 2 * (minutes - minutes / 10) } else { 0 }
  (minutes * 60 + @seconds) * rate.per_second + @frames - skipped
}

fn label_of(count: Int, rate: Rate) -> Timecode {
  require count >= 0

  labels = count + if rate.is_drop_frame { skipped_before(count) } else { 0 }
  seconds = labels / rate.per_second
  Timecode {
    hours: seconds / 3600,
    minutes: seconds / 60 % 60,
    seconds: seconds % 60,
    frames: labels % rate.per_second,
  }
}

fn skipped_before(count: Int) -> Int {
  (tens, rest) = (count / frames_in_ten_minutes, count % frames_in_ten_minutes)
  2 * (9 * tens + max(rest - 2, 0) / frames_in_short_minute)
}
