// The rules for timing a passage, as the claims state them. Nothing here runs, and it shares no
// code with what it judges.
import ./passages { Passage }
import ./script { Word }
import ./sharing
import ./style { Style, is_readable }
import ./subtitles { Subtitle }

// A track is all of a script's subtitles, and a passage's part is those that have its words.
pub spec fn part_of(track: [Subtitle], passage: Passage) -> [Subtitle] {
  track.filter(each => passage.from <= each.card.from < passage.to)
}

pub spec fn needs_of(part: [Subtitle], words: [Word], style: Style) -> [Int] {
  part.map(each => style.need(each.characters(words)))
}

// No subtitle is too fast to read while the passage has time for them all.
pub spec fn meets_needs(passage: Passage, part: [Subtitle], words: [Word], style: Style) -> Bool {
  opaque

  if needs_of(part, words, style).sum() <= passage.latest - passage.earliest {
    every each in part { each.can_be_read(words, style) }
  }
}

// Subtitle i runs from boundary i up to boundary i + 1. Each boundary is where the shares put it,
// unless it has gone to a near cut that it may go to. None is left off a cut if it could be on one.
pub spec fn keeps_snap_rule(
  passage: Passage,
  part: [Subtitle],
  words: [Word],
  cuts: [Int],
  style: Style,
) -> Bool {
  opaque

  part.size > 0
    and (every i in 1..part.size { part[i - 1].end == part[i].start })
    and every i in 0..=part.size { is_placed_well(passage, part, i, words, cuts, style) }
}

pub spec fn is_placed_well(
  passage: Passage,
  part: [Subtitle],
  i: Int,
  words: [Word],
  cuts: [Int],
  style: Style,
) -> Bool {
  require part.size > 0 and 0 <= i <= part.size

  frame = if i < part.size { part[i].start } else { part[i - 1].end }
  shared = unsnapped(passage, needs_of(part, words, style), i)
  has_snapped = cuts.has(frame)
    and (frame - shared).abs() <= style.reach
    and may_go_to(frame, passage, part, i, words, style)
  is_settled = cuts.has(frame) or every cut in cuts {
    (cut - frame).abs() > style.reach or not may_go_to(cut, passage, part, i, words, style)
  }

  (frame == shared or has_snapped) and is_settled
}

// Boundary i is free, and at `frame` both of its neighbors are long enough to read.
pub spec fn may_go_to(
  frame: Int,
  passage: Passage,
  part: [Subtitle],
  i: Int,
  words: [Word],
  style: Style,
) -> Bool {
  require 0 <= i <= part.size

  is_free(passage, part.size, i)
    and passage.earliest <= frame <= passage.latest
    and (i == 0 or is_readable(style, part[i - 1].characters(words), frame - part[i - 1].start))
    and (i == part.size or is_readable(style, part[i].characters(words), part[i].end - frame))
}

// Nobody typed boundary i of these `count` subtitles. A neighbor's time doesn't hold it.
pub spec fn is_free(passage: Passage, count: Int, i: Int) -> Bool {
  not (i == 0 and passage.is_start_typed) and not (i == count and passage.is_end_typed)
}

// Where boundary i would be if nothing snapped. A passage fills its room, unless an end is open and
// it needs under half of that. Then it takes a quarter more than it needs.
pub spec fn unsnapped(passage: Passage, needs: [Int], i: Int) -> Int {
  (room, need) = (passage.latest - passage.earliest, needs.sum())
  is_open = not (passage.is_start_typed and passage.is_end_typed)
  frames = if is_open and 2 * need < room { need + need / 4 } else { room }
  start = if passage.is_end_typed { passage.latest - frames } else { passage.earliest }
  sharing.fair_edge(start, start + frames, needs, i)
}
