// Leaves the house style's gap between subtitles, by taking it off the end of the earlier one.
import ./script { Word }
import ./style { Style, is_readable }
import ./subtitles { Subtitle, never_overlap }

// Only ends have moved. None is later or was typed, and no subtitle has become too fast to read.
pub spec fn does_no_harm(
  spaced: [Subtitle],
  track: [Subtitle],
  words: [Word],
  style: Style,
) -> Bool {
  spaced.size == track.size and every i, each in spaced {
    each == Subtitle { ..track[i], end: each.end }
      and each.start < each.end <= track[i].end
      and (not each.is_end_typed or each.end == track[i].end)
      and each.can_be_read(words, style) == track[i].can_be_read(words, style)
  }
}

// An end moves only for a subtitle that follows it, and no farther than the gap needs.
pub spec fn takes_no_more(spaced: [Subtitle], track: [Subtitle], gap: Int) -> Bool {
  spaced.size == track.size and every i, each in spaced {
    each.end == track[i].end or (i + 1 < spaced.size and spaced[i + 1].start - each.end <= gap)
  }
}

// Each gap is whole, unless the earlier subtitle hasn't another frame to give.
pub spec fn makes_what_it_can(spaced: [Subtitle], words: [Word], style: Style) -> Bool {
  every i in 1..spaced.size {
    spaced[i].start - spaced[i - 1].end >= style.gap
      or has_none_to_give(spaced[i - 1], words, style)
  }
}

spec fn has_none_to_give(subtitle: Subtitle, words: [Word], style: Style) -> Bool {
  one_fewer = subtitle.end - subtitle.start - 1
  subtitle.is_end_typed
    or one_fewer == 0
    or (subtitle.can_be_read(words, style)
      and not is_readable(style, subtitle.characters(words), one_fewer))
}

pub fn leave(track: [Subtitle], words: [Word], style: Style) -> List<Subtitle> {
  proved require never_overlap(track)
  claim does_no_harm(result, track, words, style)
  claim takes_no_more(result, track, style.gap) and makes_what_it_can(result, words, style)
  claim if style.gap == 0 { result == track }

  List.filled_by(track.size, i => {
    if i + 1 == track.size { track[i] } else { before(track[i], track[i + 1].start, words, style) }
  })
}

fn before(subtitle: Subtitle, next_start: Int, words: [Word], style: Style) -> Subtitle {
  wanted = next_start - style.gap
  if subtitle.end <= wanted or subtitle.is_end_typed { return subtitle }

  // One that can be read has to stay so. Any other is underlined already, and keeps just a frame.
  need = style.frames_to_read(subtitle.card.length(words))
  fewest = if subtitle.frames() >= need { need } else { 1 }
  Subtitle { ..subtitle, end: max(wanted, subtitle.start + fewest) }
}
