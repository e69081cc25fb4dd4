// Leaves the house style's gap between subtitles, by taking it off the end of the earlier one.
import ./script { Word }
import ./style { Style }
import ./subtitles { Subtitle }

pub fn leave(track: [Subtitle], words: [Word], style: Style) -> List<Subtitle> {
  List.filled_by(track.size, i => {
    if i + 1 == track.size { track[i] } else { before(track[i], track[i + 1].start, words, style) }
  })
}

fn before(subtitle: Subtitle, next_start: Int, words: [Word], style: Style) -> Subtitle {
  wanted = next_start - style.gap
  if subtitle.end <= wanted or subtitle.is_end_typed { return subtitle }

  // One that can be read has to stay so. Any other is underlined already, and keeps just a frame.
  need = style.frames_to_read(subtitle.card.length(words))
  fewest = if subtitle.frames() >= need { need } else { 1 }
  Subtitle { ..subtitle, end: max(wanted, subtitle.start + fewest) }
}
