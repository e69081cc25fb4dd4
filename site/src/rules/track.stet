// Turns a whole script into subtitles. promises.stet has what's promised of them.
import ./cuts { are_in_order }
import ./gaps
import ./passages { Passage }
import ./promises
import ./script { Script }
import ./style { Style }
import ./subtitles { Subtitle, cover, never_overlap }
import ./timing { keeps_snap_rule, meets_needs, part_of }

// The room for words that no anchor follows, which is over a year of frames.
const open_end = 1_000_000_000

// The script's subtitles, with the house style's gap between them.
pub fn subtitle(script: Script, cuts: [Int], style: Style) -> List<Subtitle> {
  proved require are_in_order(cuts)
  claim promises.are_kept(result, script, style)

  // The lines and the starts are those with no gap, and so is which subtitles can be read. So both
  // neighbors of a snap are still long enough to read.
  claim gaps.does_no_harm(result, without_gaps(script, cuts, style), script.words, style)
  claim gaps.takes_no_more(result, without_gaps(script, cuts, style), style.gap)
  claim gaps.makes_what_it_can(result, script.words, style)
  claim if style.gap == 0 { result == without_gaps(script, cuts, style) }

  track = without_gaps(script, cuts, style)
  spaced = gaps.leave(track, script.words, style)
  proof promises.gaps_leave_time_to_read(spaced, track, script, style)
  spaced
}

// The subtitles as they're divided, timed and snapped, before the gap comes off any of them.
pub fn without_gaps(script: Script, cuts: [Int], style: Style) -> List<Subtitle> {
  proved require are_in_order(cuts)
  claim promises.are_kept(result, script, style)

  // An untimed boundary near a cut snaps to it only if both neighbors remain long enough to read.
  claim every index in 0..=script.anchors.size {
    if passage_before(script, index) is some(passage) {
      keeps_snap_rule(passage, part_of(result, passage), script.words, cuts, style)
    }
  }

  var track = List<Subtitle>()
  for index in 0..script.anchors.size + 1 {
    invariant cover(track, 0, words_done(script, index)) and never_overlap(track)
    invariant promises.keeps_anchors(track, script)
    invariant promises.keeps_lines(track, script.words, style)
    invariant if 0 < index <= script.anchors.size {
      every each in track { each.end <= script.anchors[index - 1].frame }
    }

    invariant every done in 0..index {
      if passage_before(script, done) is some(earlier) {
        earlier.is_filled_by(part_of(track, earlier))
          and meets_needs(earlier, part_of(track, earlier), script.words, style)
          and keeps_snap_rule(earlier, part_of(track, earlier), script.words, cuts, style)
      }
    }

    passage = passage_before(script, index) else continue
    part = passage.subtitle(script.words, cuts, style)
    proof parts_stay_apart(track, part, passage)
    track.extend(part)
  }

  track
}

proof fn parts_stay_apart(track: [Subtitle], part: [Subtitle], passage: Passage) {
  require cover(track, 0, passage.from) and cover(part, passage.from, passage.to)
  claim part_of(track + part, passage) == part
  claim every earlier: Passage {
    if earlier.to <= passage.from { part_of(track + part, earlier) == part_of(track, earlier) }
  }
}

pub spec fn words_done(script: Script, index: Int) -> Int {
  if index == 0 {
    0
  } else {
    script.anchors.get(index - 1)?.words_before else script.words.size
  }
}

// The words between an anchor and the one before it, if there are any. An index past the last
// anchor stands for the script's end.
pub fn passage_before(script: Script, index: Int) -> Passage? {
  require 0 <= index <= script.anchors.size
  claim (result is none) == (words_done(script, index) == words_done(script, index + 1))
  claim if result is some(passage) {
    passage.from == words_done(script, index) and passage.to == words_done(script, index + 1)
  }

  // It has all the time between its anchors.
  claim if result is some(passage) {
    passage.earliest == (script.anchors.get(index - 1)?.frame else 0)
      and (index == script.anchors.size or passage.latest == script.anchors[index].frame)
  }

  // An edge is held only by a time that was typed for these very words.
  claim if result is some(passage) {
    passage.is_start_typed == (index > 0 and script.anchors[index - 1].role.starts)
      and passage.is_end_typed == (index < script.anchors.size and script.anchors[index].role.ends)
  }

  (previous, next) = (script.anchors.get(index - 1), script.anchors.get(index))
  (from, to) = (previous?.words_before else 0, next?.words_before else script.words.size)
  if from == to { return none }
  earliest = previous?.frame else 0
  Passage {
    from,
    to,
    earliest,
    latest: next?.frame else (earliest + open_end),
    is_start_typed: previous?.role.starts else false,
    is_end_typed: next?.role.ends else false,
  }
}
