// Finds the way between the playhead's frame, the subtitle that shows on it and a place in the
// script.
import ./script { Word }
import ./subtitles { Subtitle }

pub fn showing_at(track: [Subtitle], frame: Int) -> Int? {
  index = track.partition_point(each => each.end <= frame)
  if (try track.get(index)).start <= frame { index } else { none }
}

pub fn word_at(subtitle: Subtitle, words: [Word], frame: Int) -> Int {
  subtitle.card.from + (subtitle.word_frames(words).find_last_where(said => said <= frame) else 0)
}

// The frame of the word that the caret is in or before. Past a line's last word, it's that word's.
pub fn frame_at_caret(track: [Subtitle], words: [Word], text: Str, caret: Int) -> Int? {
  var word = words.partition_point(each => each.span.to < caret)
  if words.get(word - 1) is some(before) {
    is_next_far = words.get(word).map(next => text[before.span.to..next.span.from].has('\n'))
    if is_next_far is none or (is_next_far == true and not text[before.span.to..caret].has('\n')) {
      word -= 1
    }
  }

  subtitle = try track.get(track.partition_point(each => each.card.to <= word))
  subtitle.word_frames(words)[word - subtitle.card.from]
}
