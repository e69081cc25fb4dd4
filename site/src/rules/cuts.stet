// Reads the list of frames where the picture cuts.
import unicode
import ./spaces
import ./timebase { Timebase }
import ./timecodes { Fault }

const digits = ascii_set("0123456789")

// The frames are in order, and each is there once.
pub type Cuts {
  pub readonly frames: List<Int>,
  // How each frame was first written.
  names: Map<Int, Text>,
  pub readonly unreadable: List<(Text, Fault)>,
  // The first two that may have been meant as one number, such as 1,200.
  pub readonly doubtful_pair: Text? = none,
}
  claim are_in_order(@frames)

pub spec fn are_in_order(frames: [Int]) -> Bool {
  every i in 0..frames.size {
    every j in 0..i { frames[j] <= frames[i] }
  }
}

pub fn read(text: Str, timebase: Timebase) -> Cuts {
  // A semicolon doesn't part them, or a drop-frame timecode would be misread as two cuts.
  runs = unicode.split_where(text, spaces.parts_words).map(run => split_at_commas(run, timebase))
  var names = Map<Int, Text>(), unreadable = List<(Text, Fault)>()
  for entry in runs.flat_map(entries) {
    frame = timebase.read(entry) catch fault {
      unreadable.push((entry, fault))
      continue
    }

    if not names.has(frame) { names[frame] = entry }
  }

  Cuts {
    frames: names.keys().sorted(),
    names,
    unreadable,
    doubtful_pair: runs.filter_map(doubtful_pair_in).first(),
  }
}

pub fn Cuts.name_of(self, frame: Int) -> Text {
  @names.get(frame) else panic("each cut was written somehow")
}

// The first shot is 1, whether or not its first frame is listed.
pub fn Cuts.shot_at(self, frame: Int) -> Int {
  1 + @frames.partition_point(cut => cut <= frame) - if @frames.first() == 0 { 1 } else { 0 }
}

fn entries(parts: [Text]) -> List<Text> {
  parts.map(part => "{spaces.trim(part)}").filter(entry => not entry.is_empty())
}

// A comma parts two cuts, unless it's the decimal mark of one, as in 00:00:12,500.
fn split_at_commas(run: Str, timebase: Timebase) -> List<Text> {
  var parts = List<Text>()
  for part in run.split(',') {
    if edit parts.last() is some(last) and is_a_time("{last},{part}", timebase) {
      last.add(",{part}")
    } else {
      parts.push(part)
    }
  }

  parts
}

fn is_a_time(text: Str, timebase: Timebase) -> Bool {
  _ = timebase.read(spaces.trim(text)) catch _ { return false }
  true
}

fn doubtful_pair_in(parts: [Text]) -> Text? {
  for i in 1..parts.size {
    (before, after) = (parts[i - 1], parts[i])
    if before.bytes.last()?.is_digit() == true and after.bytes.skip(0, digits) == 3 {
      return "{before},{after}"
    }
  }

  none
}
