// The page's main promises about a script's subtitles. Nothing here runs.
import ./anchors { Anchor }
import ./gaps
import ./passages { Passage }
import ./script { Script, Word }
import ./style { Style }
import ./subtitles { Subtitle, cover, never_overlap }
import ./timing { meets_needs, part_of }
import ./track { passage_before }

// These hold both before and after the gap is taken.
pub spec fn are_kept(track: [Subtitle], script: Script, style: Style) -> Bool {
  cover(track, 0, script.words.size)
    and never_overlap(track)
    and keeps_anchors(track, script)
    and keeps_lines(track, script.words, style)
    and gives_time_to_read(track, script, style)
}

// Typed anchors never move, and each subtitle knows whether its end is one.
pub spec fn keeps_anchors(track: [Subtitle], script: Script) -> Bool {
  every each in track {
    each.is_end_typed == is_ended_by_hand(each, script)
      and every anchor in script.anchors { keeps(each, anchor) }
  }
}

// No subtitle runs through the anchor, and those that it starts or ends do so on its very frame.
spec fn keeps(subtitle: Subtitle, anchor: Anchor) -> Bool {
  not subtitle.card.from < anchor.words_before < subtitle.card.to
    and (not anchor.role.starts
      or subtitle.card.from != anchor.words_before
      or subtitle.start == anchor.frame)
    and (not anchor.role.ends
      or subtitle.card.to != anchor.words_before
      or subtitle.end == anchor.frame)
}

spec fn is_ended_by_hand(subtitle: Subtitle, script: Script) -> Bool {
  any anchor in script.anchors { anchor.role.ends and anchor.words_before == subtitle.card.to }
}

// Lines keep to the longest line, a bar or an empty line starts a subtitle, and two speakers never
// share a line. These give way only if there isn't even a frame for each word.
pub spec fn keeps_lines(track: [Subtitle], words: [Word], style: Style) -> Bool {
  every each in track {
    each.is_crammed()
      or (each.card.is_well_laid_out(words, style.line_length)
        and each.card.has_one_speaker_a_line(words))
  }
}

// No subtitle gets less than it needs while its passage has time for them all.
pub spec fn gives_time_to_read(track: [Subtitle], script: Script, style: Style) -> Bool {
  every index in 0..=script.anchors.size {
    if passage_before(script, index) is some(passage) {
      part = part_of(track, passage)
      passage.is_filled_by(part) and meets_needs(passage, part, script.words, style)
    }
  }
}

// Taking the gap keeps that promise too. The two lemmas below show it for one passage.
pub proof fn gaps_leave_time_to_read(
  spaced: [Subtitle],
  track: [Subtitle],
  script: Script,
  style: Style,
) {
  require gaps.does_no_harm(spaced, track, script.words, style)
  require gives_time_to_read(track, script, style)
  claim gives_time_to_read(spaced, script, style)

  prove every index in 0..=script.anchors.size {
    if passage_before(script, index) is some(passage) {
      passage.is_filled_by(part_of(spaced, passage))
        and meets_needs(passage, part_of(spaced, passage), script.words, style)
    }
  } by {
    if passage_before(script, index) is some(passage) {
      parts_are_unharmed(spaced, track, passage, script.words, style)
      needs_stay_met(
        part_of(spaced, passage),
        part_of(track, passage),
        passage,
        script.words,
        style,
      )
    }
  }
}

proof fn parts_are_unharmed(
  spaced: [Subtitle],
  track: [Subtitle],
  passage: Passage,
  words: [Word],
  style: Style,
) {
  require gaps.does_no_harm(spaced, track, words, style)
  claim gaps.does_no_harm(part_of(spaced, passage), part_of(track, passage), words, style)

  if track.size > 0 {
    parts_are_unharmed(spaced[..track.size - 1], track[..track.size - 1], passage, words, style)
  }
}

proof fn needs_stay_met(
  spaced: [Subtitle],
  part: [Subtitle],
  passage: Passage,
  words: [Word],
  style: Style,
) {
  require gaps.does_no_harm(spaced, part, words, style)
  require passage.is_filled_by(part) and meets_needs(passage, part, words, style)
  claim passage.is_filled_by(spaced) and meets_needs(passage, spaced, words, style)

  prove timing.needs_of(spaced, words, style) == timing.needs_of(part, words, style)
}
