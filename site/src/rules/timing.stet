// The rules for timing a passage, as the claims state them. Nothing here runs, and it shares no
// code with what it judges.
import ./passages { Passage }
import ./script { Word }
import ./style { Style }
import ./subtitles { Subtitle }

// The subtitles that have the passage's words.
pub spec fn part_of(track: [Subtitle], passage: Passage) -> [Subtitle] {
  track.filter(each => passage.from <= each.card.from < passage.to)
}

pub spec fn needs_of(timed: [Subtitle], words: [Word], style: Style) -> [Int] {
  timed.map(each => style.need(each.characters(words)))
}

// No subtitle is too fast to read while the passage has time for them all.
pub spec fn meets_needs(passage: Passage, timed: [Subtitle], words: [Word], style: Style) -> Bool {
  opaque

  if needs_of(timed, words, style).sum() <= passage.latest - passage.earliest {
    every each in timed { each.can_be_read(words, style) }
  }
}
