// Moves the edges of a passage's subtitles onto the cuts that are near them.
import ./passages { Passage }
import ./sharing { rise }

// Subtitle i runs from edge i up to edge i + 1, and takes needs[i] frames to read.
pub fn snap(edges: [Int], needs: [Int], passage: Passage, cuts: Set<Int>, reach: Int) -> List<Int> {
  proved require needs.size >= 1 and edges.size == needs.size + 1 and rise(edges)
  proved require every need in needs { need >= 1 }
  claim result.size == edges.size and rise(result)

  // An edge moves only to a cut that's near it, and only if it's allowed there once all have moved.
  claim every i in 0..edges.size {
    result[i] == edges[i]
      or (cuts.has(result[i])
        and (result[i] - edges[i]).abs() <= reach
        and is_allowed(result, needs, passage, i, result[i]))
  }

  // Snapping never harms a reader: a subtitle that it has changed at all is long enough to read.
  claim every i in 0..needs.size {
    (result[i] == edges[i] and result[i + 1] == edges[i + 1])
      or result[i + 1] - result[i] >= needs[i]
  }

  // No edge is left that could have snapped.
  claim every i in 0..edges.size { is_settled(result, needs, passage, cuts, reach, i) }

  // One move can make room for another. An edge on a cut stays there, so this comes to an end.
  var snapped: List<Int> = edges
  loop {
    var has_moved = false
    for i in 0..edges.size {
      invariant has_moved or every j in 0..i { is_settled(snapped, needs, passage, cuts, reach, j) }

      snapped[i] = landing(snapped, needs, passage, cuts, reach, i) else continue
      has_moved = true
    }

    if not has_moved { return snapped }
  }
}

// Whether edge i may go to `frame`. It mustn't be typed, and the subtitles on both sides have to
// be long enough to read.
pub fn is_allowed(edges: [Int], needs: [Int], passage: Passage, i: Int, frame: Int) -> Bool {
  suits_earlier = if i == 0 {
    not passage.is_start_typed and frame >= passage.earliest
  } else {
    frame - edges[i - 1] >= needs[i - 1]
  }

  suits_later = if i == needs.size {
    not passage.is_end_typed and frame <= passage.latest
  } else {
    edges[i + 1] - frame >= needs[i]
  }

  suits_earlier and suits_later
}

pub spec fn is_settled(
  edges: [Int],
  needs: [Int],
  passage: Passage,
  cuts: Set<Int>,
  reach: Int,
  i: Int,
) -> Bool {
  cuts.has(edges[i]) or every frame in edges[i] - reach..=edges[i] + reach {
    not (cuts.has(frame) and is_allowed(edges, needs, passage, i, frame))
  }
}

// The nearest cut that edge i may move to, if it isn't on one already.
fn landing(
  edges: [Int],
  needs: [Int],
  passage: Passage,
  cuts: Set<Int>,
  reach: Int,
  i: Int,
) -> Int? {
  proved require needs.size >= 1 and edges.size == needs.size + 1 and 0 <= i < edges.size
  claim match result {
    some(frame) => cuts.has(frame)
      and (frame - edges[i]).abs() <= reach
      and is_allowed(edges, needs, passage, i, frame)
    none => is_settled(edges, needs, passage, cuts, reach, i)
  }

  if cuts.has(edges[i]) { return none }
  for distance in 1..reach + 1 {
    for frame in [edges[i] - distance, edges[i] + distance] {
      if cuts.has(frame) and is_allowed(edges, needs, passage, i, frame) { return frame }
    }
  }

  none
}
