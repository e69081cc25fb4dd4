// Shares out a stretch of time among subtitles. Subtitle i runs from edge i up to edge i + 1.

pub spec fn rise(edges: [Int]) -> Bool {
  every i in 0..edges.size {
    every j in 0..i { edges[j] < edges[i] }
  }
}

// Each subtitle in turn gets its part of the time that's left, in proportion to its need and to the
// nearest frame. But it gets at least one, and leaves one for each that follows.
pub spec fn fair_edge(start: Int, end: Int, needs: [Int], i: Int) -> Int {
  if not 0 < i <= needs.size { return start }
  before = fair_edge(start, end, needs, i - 1)
  before + fair_share(end - before, needs[i - 1], needs[i - 1..].sum(), needs.size - i)
}

spec fn fair_share(left: Int, need: Int, total: Int, following: Int) -> Int {
  opaque

  if total <= 0 { return 0 }
  min(max((left * need + total / 2) / total, 1), left - following)
}

// `needs` has the frames that it takes to read each subtitle, and the shares are in proportion.
pub fn share(start: Int, end: Int, needs: [Int]) -> List<Int> {
  require 1 <= needs.size <= end - start
  require needs.all(need => need >= 1)
  claim result.size == needs.size + 1 and result[0] == start and result[needs.size] == end
  claim rise(result)
  claim every i in 0..=needs.size { result[i] == fair_edge(start, end, needs, i) }

  // No subtitle is hurried while there's time for them all.
  claim if needs.sum() <= end - start {
    every i in 0..needs.size { result[i + 1] - result[i] >= needs[i] }
  }

  var edges: List<Int> = [start]
  var at = start, still_needed = needs.sum()
  for index, need in needs {
    invariant still_needed == needs[index..].sum() and at == edges[index]
    invariant if needs.sum() <= end - start {
      still_needed <= end - at and every i in 0..index { edges[i + 1] - edges[i] >= needs[i] }
    }

    at += next_share(end - at, need, still_needed, needs.size - index - 1)
    still_needed -= need
    edges.push(at)
  }

  edges
}

// The nearest whole share of `frames` that's at least one, and leaves one for each of the others.
fn next_share(frames: Int, need: Int, total: Int, others: Int) -> Int {
  require 0 <= others < frames and 1 <= need and need + others <= total
  claim result == fair_share(frames, need, total, others)
  claim 1 <= result <= frames - others
  claim if need == total { result == frames }
  claim if total <= frames { need <= result and total - need <= frames - result }

  ((frames * need + total / 2) / total).clamp(1, frames - others)
}

expect share(100, 220, [20, 30, 10]) == [100, 140, 200, 220]
expect share(0, 100, [20, 20, 20]) == [0, 33, 67, 100]
expect share(0, 3, [500, 1, 1]) == [0, 1, 2, 3]

test "each share is close to its exact proportion" (lengths: [u8; 6], spare: u16) {
  needs = lengths.map(length => Int(length) + 20)
  frames = 100 + Int(spare)
  edges = share(0, frames, needs)
  for i, need in needs {
    expect ((edges[i + 1] - edges[i]) * needs.sum() - frames * need).abs() <= 3 * needs.sum()
  }
}
