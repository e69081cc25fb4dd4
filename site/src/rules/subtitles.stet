import ./cards { Card }
import ./script { Word }
import ./style { Style, is_readable }

// A card that shows from the frame `start`, and is gone on the frame `end`.
pub data Subtitle { card: Card, start: Int, end: Int, is_start_typed: Bool, is_end_typed: Bool }

// The subtitles have each of the words from..to once, in order.
pub spec fn cover(subtitles: [Subtitle], from: Int, to: Int) -> Bool {
  if subtitles.is_empty() { return from == to }
  subtitles[0].card.from == from
    and subtitles[subtitles.size - 1].card.to == to
    and every i in 1..subtitles.size { subtitles[i - 1].card.to == subtitles[i].card.from }
    and every each in subtitles { from <= each.card.from and each.card.to <= to }
}

// Each lasts at least a frame, and is gone before any later one shows.
pub spec fn never_overlap(subtitles: [Subtitle]) -> Bool {
  every i in 0..subtitles.size {
    0 <= subtitles[i].start < subtitles[i].end
      and every j in 0..i { subtitles[j].end <= subtitles[i].start }
  }
}

pub spec fn Subtitle.characters(self, words: [Word]) -> Int {
  if @card.to <= words.size { cards.characters(words[@card.from..@card.to]) } else { 0 }
}

pub spec fn Subtitle.can_be_read(self, words: [Word], style: Style) -> Bool {
  is_readable(style, @characters(words), @end - @start)
}

// Its times leave less than a frame for each of its words.
pub spec fn Subtitle.is_crammed(self) -> Bool { @end - @start < @card.to - @card.from }

// So a subtitle whose lines have given way is always underlined.
pub proof fn crammed_is_too_fast(subtitle: Subtitle, words: [Word], style: Style) {
  require subtitle.card.to <= words.size and subtitle.is_crammed()
  claim not subtitle.can_be_read(words, style)
}

pub fn Subtitle.frames(self) -> Int { @end - @start }

// When each of its words is spoken, supposing that they come at an even pace. They're found all at
// once, since a subtitle that's crammed can hold the whole script.
pub fn Subtitle.word_frames(self, words: [Word]) -> List<Int> {
  whole = @card.length(words) + 1
  var spoken = List<Int>(), said = 0
  for word in words[@card.from..@card.to] {
    spoken.push(@start + @frames() * said / whole)
    said += word.length + 1
  }

  spoken
}

// The cuts that happen while it shows. They have to be in order.
pub fn Subtitle.cuts_crossed(self, cuts: [Int]) -> List<Int> {
  cuts[cuts.partition_point(cut => cut <= @start)..cuts.partition_point(cut => cut < @end)]
}
