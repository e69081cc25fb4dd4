// Moves the edges of subtitles onto the cuts that are near them.
import ./sharing { rise }

// The time that a run of subtitles has to stay within, and whether its outer edges are held.
pub data Bounds { earliest: Int, latest: Int, is_start_fixed: Bool, is_end_fixed: Bool }

// Subtitle i runs from edge i up to edge i + 1, and takes needs[i] frames to read.
pub fn snap(edges: [Int], needs: [Int], bounds: Bounds, cuts: Set<Int>, reach: Int) -> List<Int> {
  proved require needs.size >= 1 and edges.size == needs.size + 1 and rise(edges)
  proved require every need in needs { need >= 1 }
  claim result.size == edges.size and rise(result)

  // An edge moves only to a cut that's near it, and only if it's allowed there once all have moved.
  claim every i in 0..edges.size {
    result[i] == edges[i]
      or (cuts.has(result[i])
        and (result[i] - edges[i]).abs() <= reach
        and is_allowed(result, needs, bounds, i, result[i]))
  }

  // Snapping never harms a reader: a subtitle that it has changed at all is long enough to read.
  claim every i in 0..needs.size {
    (result[i] == edges[i] and result[i + 1] == edges[i + 1])
      or result[i + 1] - result[i] >= needs[i]
  }

  // No edge is left that could have snapped.
  claim every i in 0..edges.size { is_settled(result, needs, bounds, cuts, reach, i) }

  // One move can make room for another. An edge on a cut stays there, so this comes to an end.
  var snapped: List<Int> = edges
  loop {
    var has_moved = false
    for i in 0..edges.size {
      snapped[i] = landing(snapped, needs, bounds, cuts, reach, i) else continue
      has_moved = true
    }

    if not has_moved { return snapped }
  }
}

// Whether edge i may go to `frame`. It mustn't be fixed, and the subtitles on both sides have to
// be long enough to read.
pub fn is_allowed(edges: [Int], needs: [Int], bounds: Bounds, i: Int, frame: Int) -> Bool {
  suits_earlier = if i == 0 {
    not bounds.is_start_fixed and frame >= bounds.earliest
  } else {
    frame - edges[i - 1] >= needs[i - 1]
  }

  suits_later = if i == needs.size {
    not bounds.is_end_fixed and frame <= bounds.latest
  } else {
    edges[i + 1] - frame >= needs[i]
  }

  suits_earlier and suits_later
}

pub spec fn is_settled(
  edges: [Int],
  needs: [Int],
  bounds: Bounds,
  cuts: Set<Int>,
  reach: Int,
  i: Int,
) -> Bool {
  cuts.has(edges[i]) or every frame in edges[i] - reach..=edges[i] + reach {
    not (cuts.has(frame) and is_allowed(edges, needs, bounds, i, frame))
  }
}

// The nearest cut that edge i may move to, if it isn't on one already.
fn landing(edges: [Int], needs: [Int], bounds: Bounds, cuts: Set<Int>, reach: Int, i: Int) -> Int? {
  proved require needs.size >= 1 and edges.size == needs.size + 1 and 0 <= i < edges.size
  claim match result {
    some(frame) => cuts.has(frame)
      and (frame - edges[i]).abs() <= reach
      and is_allowed(edges, needs, bounds, i, frame)
    none => is_settled(edges, needs, bounds, cuts, reach, i)
  }

  if cuts.has(edges[i]) { return none }
  for distance in 1..reach + 1 {
    for frame in [edges[i] - distance, edges[i] + distance] {
      if cuts.has(frame) and is_allowed(edges, needs, bounds, i, frame) { return frame }
    }
  }

  none
}
