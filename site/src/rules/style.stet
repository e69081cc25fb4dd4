// The house style: the limits that the subtitles are made to.
import json { Json }
import ./clock { Rate }

// What a limit may be set to. Its type and its slider both go by this.
pub data Range { least: Int, most: Int }

pub const line_lengths = Range { least: 16, most: 60 }
pub const reading_speeds = Range { least: 5, most: 30 }
pub const shortest_times = Range { least: 1, most: 60 }
pub const reaches = Range { least: 0, most: 30 }
pub const gap_sizes = Range { least: 0, most: 12 }

pub type LineLength = Int where line_lengths.least <= it <= line_lengths.most
pub type ReadingSpeed = Int where reading_speeds.least <= it <= reading_speeds.most
pub type Shortest = Int where shortest_times.least <= it <= shortest_times.most
pub type Reach = Int where reaches.least <= it <= reaches.most
pub type Gap = Int where gap_sizes.least <= it <= gap_sizes.most

pub data Style {
  rate: Rate = :film,
  // The timecode of frame 0, as it was typed.
  start: Text = "",
  // In characters.
  line_length: LineLength = 42,
  // In characters a second.
  reading_speed: ReadingSpeed = 17,
  // The fewest frames in which any subtitle can be read.
  shortest: Shortest = 20,
  // How many frames a boundary may move to meet a cut.
  reach: Reach = 12,
  // How many empty frames to leave between subtitles.
  gap: Gap = 0,
}

pub Style is Json

// What "long enough to read" means, for a subtitle of `length` characters.
pub spec fn is_readable(style: Style, length: Int, frames: Int) -> Bool {
  frames >= style.shortest and length * style.rate.per_second <= frames * style.reading_speed
}

// The fewest frames that are long enough to read this many characters.
pub spec fn Style.need(self, length: Int) -> Int {
  opaque

  claim result >= 1
    and is_readable(self, length, result)
    and not is_readable(self, length, result - 1)

  max(@shortest, (length * @rate.per_second + @reading_speed - 1) / @reading_speed)
}

pub fn Style.frames_to_read(self, length: Int) -> Int {
  claim result == @need(length)
  claim result >= 1
  claim every frames: Int { is_readable(self, length, frames) == (frames >= result) }

  max(@shortest, (length * @rate.per_second).ceil_div(@reading_speed))
}

expect Style {}.frames_to_read(34) == 48 and Style {}.frames_to_read(35) == 50
expect Style {}.frames_to_read(3) == 20
