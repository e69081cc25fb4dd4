import ./helpers { Outcome }

const track = Outcome("[10] A: one two [90]\n[100] B: six [150]").scene.subtitles

expect whole([], [], :film) == Stretch { first: 0, last: 24 }
expect whole(track, [], :film) == Stretch { first: 0, last: 174 }
expect whole([], [86_400, 86_500], :film) == Stretch { first: 86_376, last: 86_524 }

expect Stretch { first: 50, last: 144 }.marks(2, :film) == [48, 96, 144]
expect Stretch { first: 35_964, last: 36_083 }.marks(2, :ntsc) == [35_964, 36_024]

test "a label is left off if it would run into the last one drawn, or off the edge" {
  // Each character takes two frames.
  labels = [99, 100, 119, 120, 140, 180, 181].map(frame => Label { frame, width: 10 })
  shown = Stretch { first: 100, last: 200 }
  expect shown.with_room(labels, 50).map(label => label.frame) == [100, 120, 140, 180]
  expect shown.with_room(labels[6..], 50).is_empty() and shown.with_room(labels, 0).is_empty()
}
