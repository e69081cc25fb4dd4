import ./helpers { Outcome }

fn advice_for(text: Str) -> List<Text> { Outcome(text).scene.rushes.map(rush => rush.advice()) }

// Two seconds hold 34 characters.
expect advice_for("[0] {"x".repeat(34)} [48]") == []

expect advice_for("[0] {"x".repeat(35)} [48]")
  == ["Too fast to read. Trim 1 character, or give it 2 more frames."]

// "No." takes its 20 frames, and leaves the same two seconds.
expect advice_for("[0] {"x".repeat(40)} | No. [68]")
  == ["Too fast to read. Trim 6 characters, or give it 9 more frames."]

expect advice_for("[0] No. | Yes. [39]") == ["Too brief to read. Give it 1 more frame."]
expect advice_for("[0] {"x".repeat(34)} [10]") == ["Too brief to read. Give it 38 more frames."]

test "spare time on the far side of an anchor doesn't hide a rush" {
  found = Outcome("[0] slow\n[200] much too quick to be read [224] slow again [500]").scene.rushes
  expect found == [Rush { from: 1, to: 7, start: 200, end: 224, frames_short: 12, trim: 8 }]
}

// The rushes in a word of this size that's given this many frames.
fn rushes_for(size: Int, frames: Int, style: Style) -> List<Rush> {
  Outcome("[0] {"x".repeat(size)} [{frames}]", style: style).scene.rushes
}

test "the advice is just enough" (style: Style, length: u8, frames: u8) {
  (size, end) = (Int(length) + 1, Int(frames) + 1)
  rush = rushes_for(size, end, style).first() else return
  expect rushes_for(size, end + rush.frames_short, style).is_empty()
  expect rushes_for(size, end + rush.frames_short - 1, style).size == 1

  trim = rush.trim else return
  expect rushes_for(size - trim, end, style).is_empty()
  expect rushes_for(size - trim + 1, end, style).size == 1
}
