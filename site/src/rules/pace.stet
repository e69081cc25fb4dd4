// Finds the passages that are too fast to read, and what it would take to mend them.
import ./passages { Passage }
import ./promises { gives_time_to_read }
import ./script { Script, Word }
import ./style { Style }
import ./subtitles { Subtitle, cover, never_overlap }
import ./timing { needs_of, part_of }
import ./track { passage_before, words_done }
import ./trimming

// The words from..to, which show from `start` to `end`. `trim` is none if they're short already, so
// that only more time would help.
pub data Rush { from: Int, to: Int, start: Int, end: Int, frames_short: Int, trim: Int? }

pub spec fn is_underlined(word: Int, found: [Rush]) -> Bool {
  any rush in found { rush.from <= word < rush.to }
}

pub spec fn are_in_order(found: [Rush]) -> Bool {
  every i, rush in found {
    rush.from < rush.to and every j in 0..i { found[j].to <= rush.from }
  }
}

spec fn is_too_fast(part: [Subtitle], words: [Word], style: Style) -> Bool {
  opaque

  any each in part { not each.can_be_read(words, style) }
}

// With its breaks where they are, either the frames or the trim would make time for the passage.
spec fn Rush.mends(self, passage: Passage, part: [Subtitle], words: [Word], style: Style) -> Bool {
  opaque

  frames = passage.latest - passage.earliest
  lengths = part.map(each => each.characters(words))
  frames + @frames_short == needs_of(part, words, style).sum()
    and if @trim is some(trim) { trimming.is_enough(trim, lengths, frames, style) }
}

pub fn rushes(track: [Subtitle], script: Script, style: Style) -> List<Rush> {
  proved require cover(track, 0, script.words.size) and gives_time_to_read(track, script, style)
  claim are_in_order(result)

  // A passage is underlined, all of it, exactly when one of its subtitles is too fast to read.
  claim every index in 0..=script.anchors.size {
    if passage_before(script, index) is some(passage) {
      every word in passage.from..passage.to {
        is_underlined(word, result) == is_too_fast(part_of(track, passage), script.words, style)
      }
    }
  }

  claim every index in 0..=script.anchors.size {
    if passage_before(script, index) is some(passage) {
      every rush in result {
        rush.from != passage.from
          or rush.mends(passage, part_of(track, passage), script.words, style)
      }
    }
  }

  var found = List<Rush>()
  for index in 0..script.anchors.size + 1 {
    invariant are_in_order(found) and every rush in found { rush.to <= words_done(script, index) }
    invariant every done in 0..index {
      if passage_before(script, done) is some(earlier) {
        every word in earlier.from..earlier.to {
          is_underlined(word, found) == is_too_fast(part_of(track, earlier), script.words, style)
        }
      }
    }

    passage = passage_before(script, index) else continue
    if rush_in(passage, subtitles_of(passage, track, script), script.words, style) is some(rush) {
      found.push(rush)
    }
  }

  found
}

fn subtitles_of(passage: Passage, track: [Subtitle], script: Script) -> [Subtitle] {
  proved require cover(track, 0, script.words.size)
  claim result == part_of(track, passage)

  proof cards_rise(track, script.words.size)
  first = track.partition_point(each => each.card.from < passage.from)
  end = track.partition_point(each => each.card.from < passage.to)
  prove part_of(track[..first], passage).is_empty() and part_of(track[end..], passage).is_empty()
  prove part_of(track[first..end], passage) == track[first..end]
  track[first..end]
}

proof fn cards_rise(track: [Subtitle], word_count: Int) {
  require cover(track, 0, word_count)
  claim every i in 0..track.size {
    every j in 0..i { track[j].card.from < track[i].card.from }
  }
}

// A passage's subtitles share its time, so trimming any of them helps them all.
fn rush_in(passage: Passage, part: [Subtitle], words: [Word], style: Style) -> Rush? {
  proved require passage.to <= words.size and passage.is_filled_by(part)
  proved require timing.meets_needs(passage, part, words, style)
  claim (result is not none) == is_too_fast(part, words, style)
  claim if result is some(rush) {
    rush.from == passage.from and rush.to == passage.to and rush.mends(passage, part, words, style)
  }

  lengths = part.map(each => each.card.length(words))
  needs = lengths.map(length => style.frames_to_read(length))
  prove lengths == part.map(each => each.characters(words))
  prove needs == needs_of(part, words, style)
  proof reading_takes_time(part, words, style)

  frames = passage.latest - passage.earliest
  frames_short = needs.sum() - frames
  if frames_short <= 0 { return none }

  Rush {
    from: passage.from,
    to: passage.to,
    start: passage.earliest,
    end: passage.latest,
    frames_short,
    trim: trimming.count(words[passage.from..passage.to], lengths, frames, style),
  }
}

proof fn reading_takes_time(part: [Subtitle], words: [Word], style: Style) {
  require part.size > 0 and never_overlap(part)
  claim if every each in part { each.can_be_read(words, style) } {
    needs_of(part, words, style).sum() <= part[part.size - 1].end - part[0].start
  }

  if part.size > 1 { reading_takes_time(part[..part.size - 1], words, style) }
}

pub fn Rush.label(self) -> Text {
  if @trim is some(trim) { "trim {trim}" } else { "too brief" }
}

pub fn Rush.advice(self) -> Text {
  more = @frames_short.with_noun("more frame", "more frames")
  trim = @trim else return "Too brief to read. Give it {more}."
  "Too fast to read. Trim {trim.with_noun("character", "characters")}, or give it {more}."
}
