// One word follows each of the times.
fn kept_starts(frames: [Int]) -> List<Int> {
  typed =
    List.filled_by(frames.size, i => Anchor { words_before: i, role: :start, frame: frames[i] })
  consistent(typed, frames.size).map(anchor => anchor.frame)
}

expect kept_starts([]) == []
expect kept_starts([0, 1, 50]) == [0, 1, 50]
expect kept_starts([10, 14_400, 30, 40]) == [10, 30, 40]
expect kept_starts([10, 20, 3, 40]) == [10, 20, 40]
expect kept_starts([20, 10]) == [20]
expect kept_starts([20, 20, 30]) == [20, 30]

test "a silence may be empty, but can't run backward" {
  end = Anchor { words_before: 1, role: :end, frame: 50 }
  expect consistent([end, Anchor { words_before: 1, role: :start, frame: 50 }], 2).size == 2
  expect consistent([end, Anchor { words_before: 1, role: :start, frame: 49 }], 2) == [end]
}

test "an anchor needs its word, and time for the words before it" {
  anchor = each(
    Anchor { words_before: 0, role: :end, frame: 9 },
    Anchor { words_before: 2, role: :start, frame: 9 },
    Anchor { words_before: 1, role: :start, frame: 0 },
  )
  expect consistent([anchor], 2).is_empty()
}

fn most_rising(frames: [Int], above: Int) -> Int {
  first = frames.first() else return 0
  without = most_rising(frames[1..], above)
  if first > above { max(without, 1 + most_rising(frames[1..], first)) } else { without }
}

test "no more are set aside than have to be" (numbers: [u8; 8]) {
  frames = numbers.map(number => Int(number % 10) + 1)
  expect kept_starts(frames).size == most_rising(frames, 0)
}
