// Finds the passages that are too fast to read, and what it would take to mend them.
import ./script { Word }
import ./style { Style }
import ./subtitles { Subtitle }
import ./trimming

// The words from..to, which show from `start` to `end`. `trim` is none if they're short already, so
// that only more time would help.
pub data Rush { from: Int, to: Int, start: Int, end: Int, frames_short: Int, trim: Int? }

pub fn rushes(track: [Subtitle], words: [Word], style: Style) -> List<Rush> {
  var found = List<Rush>(), first = 0
  for index, subtitle in track {
    ends_passage = subtitle.is_end_typed or (track.get(index + 1)?.is_start_typed else true)
    if not ends_passage { continue }
    if rush_in(track[first..index + 1], words, style) is some(rush) { found.push(rush) }
    first = index + 1
  }

  found
}

// A passage's subtitles share its time, so trimming any of them helps them all.
fn rush_in(passage: [Subtitle], words: [Word], style: Style) -> Rush? {
  (first, last) = (try passage.first(), try passage.last())
  lengths = passage.map(subtitle => subtitle.card.length(words))
  frames = last.end - first.start
  frames_short = lengths.sum(length => style.frames_to_read(length)) - frames
  if frames_short <= 0 { return none }

  trim = trimming.count(words[first.card.from..last.card.to], lengths, frames, style)
  Rush {
    from: first.card.from,
    to: last.card.to,
    start: first.start,
    end: last.end,
    frames_short,
    trim,
  }
}

pub fn Rush.label(self) -> Text {
  if @trim is some(trim) { "trim {trim}" } else { "too brief" }
}

pub fn Rush.advice(self) -> Text {
  more = @frames_short.with_noun("more frame", "more frames")
  trim = @trim else return "Too brief to read. Give it {more}."
  "Too fast to read. Trim {trim.with_noun("character", "characters")}, or give it {more}."
}
