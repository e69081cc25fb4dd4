// The house style: the limits that the subtitles are made to.
import json { Json }
import ./clock { Rate }

pub type LineLength = Int where 16 <= it <= 60, "Choose from 16 to 60."
pub type ReadingSpeed = Int where 5 <= it <= 30, "Choose from 5 to 30."
pub type Shortest = Int where 1 <= it <= 60, "Choose from 1 to 60."
pub type Reach = Int where 0 <= it <= 30, "Choose from 0 to 30."
pub type Gap = Int where 0 <= it <= 12, "Choose from 0 to 12."

pub data Style {
  rate: Rate = :film,
  // The timecode of frame 0, as it was typed.
  start: Text = "",
  // In characters.
  line_length: LineLength = 42,
  // In characters a second.
  reading_speed: ReadingSpeed = 17,
  // The fewest frames in which any subtitle can be read.
  shortest: Shortest = 20,
  // How many frames a boundary may move to meet a cut.
  reach: Reach = 12,
  // How many empty frames to leave between subtitles.
  gap: Gap = 0,
}

pub Style is Json

// What "long enough to read" means, for a subtitle of `length` characters.
pub spec fn is_readable(style: Style, length: Int, frames: Int) -> Bool {
  frames >= style.shortest and length * style.rate.per_second <= frames * style.reading_speed
}

// The fewest frames that are long enough to read this many characters.
pub spec fn Style.need(self, length: Int) -> Int {
  opaque

  claim result >= 1
    and is_readable(self, length, result)
    and not is_readable(self, length, result - 1)

  max(@shortest, (length * @rate.per_second + @reading_speed - 1) / @reading_speed)
}

pub fn Style.frames_to_read(self, length: Int) -> Int {
  claim result == @need(length)
  claim result >= 1
  claim every frames: Int { is_readable(self, length, frames) == (frames >= result) }

  max(@shortest, (length * @rate.per_second).ceil_div(@reading_speed))
}

expect Style {}.frames_to_read(34) == 48 and Style {}.frames_to_read(35) == 50
expect Style {}.frames_to_read(3) == 20
