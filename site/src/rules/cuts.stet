// Reads the list of frames where the picture cuts.
import ./clock { Rate }

// The frames are in order, and each is there once.
pub data Cuts { frames: List<Int>, unreadable: List<Text> }

// A semicolon isn't one of these, or a drop-frame timecode would be misread as two cuts.
const separators = ascii_set(", \t\r\n")

pub fn read(text: Str, rate: Rate) -> Cuts {
  typed = entries(text)
  frames = Set.of(typed.filter_map(entry => rate.read(entry))).keys().sorted()
  Cuts { frames, unreadable: typed.filter(entry => rate.read(entry) is none) }
}

fn entries(text: Str) -> List<Text> {
  text.split_in(separators).filter(entry => not entry.is_empty()).map(entry => "{entry}")
}

expect read("", :film) == Cuts { frames: [], unreadable: [] }

expect read("96,48\n2s 00:00:01:01, x -3 00:00:01;02", :film)
  == Cuts { frames: [25, 48, 96], unreadable: ["x", "-3", "00:00:01;02"] }
