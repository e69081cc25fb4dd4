import ./timebase { Timebase }
import ./track

fn rushes_of(text: Str, style: Style = Style {}) -> List<Rush> {
  read = script.Script(text, Timebase(style.rate))
  rushes(track.subtitle(read, [], style), read, style)
}

fn advice_for(text: Str) -> List<Text> { rushes_of(text).map(rush => rush.advice()) }

// Two seconds hold 34 characters.
expect advice_for("[0] {"x".repeat(34)} [48]") == []

expect advice_for("[0] {"x".repeat(35)} [48]")
  == ["Too fast to read. Trim 1 character, or give it 2 more frames."]

// "No." takes its 20 frames, and leaves the same two seconds.
expect advice_for("[0] {"x".repeat(40)} | No. [68]")
  == ["Too fast to read. Trim 6 characters, or give it 9 more frames."]

expect advice_for("[0] No. | Yes. [39]") == ["Too brief to read. Give it 1 more frame."]
expect advice_for("[0] {"x".repeat(34)} [10]") == ["Too brief to read. Give it 38 more frames."]

test "spare time on the far side of an anchor doesn't hide a rush" {
  found = rushes_of("[0] slow\n[200] much too quick to be read [224] slow again [500]")
  expect found == [Rush { from: 1, to: 7, start: 200, end: 224, frames_short: 12, trim: 8 }]
}

test "the advice is just enough" (style: Style, length: u8, frames: u8) {
  (size, end) = (Int(length) + 1, Int(frames) + 1)
  rush = rushes_of("[0] {"x".repeat(size)} [{end}]", style).first() else return
  expect rushes_of("[0] {"x".repeat(size)} [{end + rush.frames_short}]", style).is_empty()
  expect rushes_of("[0] {"x".repeat(size)} [{end + rush.frames_short - 1}]", style).size == 1

  trim = rush.trim else return
  expect rushes_of("[0] {"x".repeat(size - trim)} [{end}]", style).is_empty()
  expect rushes_of("[0] {"x".repeat(size - trim + 1)} [{end}]", style).size == 1
}
