// The reel's rate and start, by which typed times are read as frames and frames are shown.
import ./clock { Rate }
import ./spaces
import ./timecodes { Fault }

// No time is read that's this long after frame 0.
const longest_seconds = 100 * 3600

pub type Timebase {
  pub readonly rate: Rate,
  // The timecode of frame 0, in frames from 00:00:00:00.
  start: Int = 0,
  // Why the start that was typed isn't used.
  pub readonly start_fault: Fault? = none,
}
  claim 0 <= @start < timecodes.frames_in_day(@rate)

pub fn Timebase.new(rate: Rate, start: Str = "") -> Timebase {
  typed = spaces.trim(start)
  if typed.is_empty() { return Timebase { rate } }
  count = timecodes.read(typed, rate) catch fault { return Timebase { rate, start_fault: fault } }
  if count >= timecodes.frames_in_day(rate) { return Timebase { rate, start_fault: :malformed } }
  Timebase { rate, start: count }
}

// Reads a timecode, which is the reel's, or any other time, which counts from frame 0.
pub fn Timebase.read(self, text: Str) -> Int {
  claim if succeeds { result >= 0 }

  frame = if timecodes.looks_like_one(text) {
    timecodes.read(text, @rate) - @start
  } else {
    @rate.read_elapsed(text) else fail Fault.malformed
  }

  if frame < 0 { fail Fault.before_start }
  if frame >= longest_seconds * @rate.per_second { fail Fault.malformed }
  frame
}

pub fn Timebase.timecode(self, frame: Int) -> Text {
  require frame >= 0

  timecodes.write(@start + frame, @rate)
}

// Whatever the start is, a frame's timecode is read as that frame. So moving the start and a
// timecode together changes nothing that's worked out from it.
pub proof fn reads_back(timebase: Timebase, frame: Int) {
  require 0 <= frame < longest_seconds * timebase.rate.per_second
  claim timebase.read(timebase.timecode(frame)) returns found and found == frame

  proof timecodes.reads_back(timebase.start + frame, timebase.rate)
}

// A timecode that's used is shown as itself, whatever the start is.
pub proof fn shows_what_was_typed(timebase: Timebase, text: Str) {
  require timecodes.looks_like_one(text)
  claim if timebase.read(text) returns frame {
    timebase.timecode(frame) == timecodes.write(timecodes.read(text, timebase.rate), timebase.rate)
  }
}

// What's wrong with a time that has the form of a timecode.
pub fn Timebase.reason_for(self, fault: Fault) -> Text? {
  match fault {
    :malformed => none
    :skipped => "drop-frame skips it: only every tenth minute begins with frames 00 and 01"
    :semicolon => "a semicolon is read only at the rate 29.97 drop-frame"
    :before_start => "it's before the start, {@timecode(0)}"
  }
}
