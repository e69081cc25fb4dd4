const held = Passage {
  from: 0,
  to: 3,
  earliest: 0,
  latest: 100,
  is_start_typed: true,
  is_end_typed: true,
}

fn middle(needs: [Int], cuts: [Int]) -> Int { snap([0, 50, 100], needs, held, Set.of(cuts), 12)[1] }

test "a boundary goes to the nearest cut within reach" {
  expect middle([20, 20], [62]) == 62 and middle([20, 20], [38]) == 38
  expect middle([20, 20], [37, 63]) == 50
  expect middle([20, 20], [44, 53]) == 53
  expect middle([20, 20], [47, 53]) == 47
  expect middle([20, 20], [49, 50]) == 50
}

test "it stays unless both neighbors would be long enough to read" {
  expect middle([20, 45], [55]) == 55 and middle([20, 46], [55]) == 50
  expect middle([45, 20], [45]) == 45 and middle([46, 20], [45]) == 50
  expect middle([56, 20], [55]) == 50
  expect middle([20, 49], [42, 53]) == 42
}

test "a typed edge stays, and a free one keeps within its passage's time" {
  expect snap([0, 100], [20], held, Set.of([2, 98]), 12) == [0, 100]
  free = Passage { ..held, earliest: 8, latest: 105, is_start_typed: false, is_end_typed: false }
  expect snap([10, 100], [20], free, Set.of([8, 105]), 12) == [8, 105]
  expect snap([10, 100], [20], free, Set.of([7, 106]), 12) == [10, 100]
}

test "a later snap can make room for an earlier one" {
  expect snap([0, 30, 60, 100], [20, 30, 20], held, Set.of([35, 66]), 12) == [0, 35, 66, 100]
}
