// The timed list, as it's shown and as it's copied out.
import fields
import ./cards { Line }
import ./script { Script }
import ./style { Style }
import ./subtitles { Subtitle }

// Why a subtitle starts or ends where it does.
pub type Hold = typed | on_cut | free

pub data Entry {
  key number: Int,
  start: Int,
  end: Int,
  start_hold: Hold,
  end_hold: Hold,
  lines: List<Line>,
  speakers: Text,
  // In characters a second.
  speed: F64,
  is_hurried: Bool,
}

pub Entry is fields.Fields

pub spec fn read_out(list: [Entry]) -> [u8] { list.flat_map(entry => cards.read_out(entry.lines)) }

pub fn entries(track: [Subtitle], script: Script, cuts: [Int], style: Style) -> List<Entry> {
  claim result.size == track.size
  claim every i in 0..track.size {
    result[i].start == track[i].start and result[i].end == track[i].end
  }

  claim every i in 0..track.size { track[i].card.is_shown_by(result[i].lines, script.words) }
  claim every i in 0..track.size {
    result[i].is_hurried == not track[i].can_be_read(script.words, style)
  }

  // The list's text is every word once, in order.
  claim if subtitles.cover(track, 0, script.words.size) {
    read_out(result) == cards.spelled(script.words)
  }

  cut_set = Set.of(cuts)
  var list = List<Entry>()
  for index, subtitle in track {
    invariant if subtitles.cover(track, 0, script.words.size) {
      read_out(list)
        == cards.spelled(script.words[..if index == 0 { 0 } else { track[index - 1].card.to }])
    }

    list.push(entry_for(subtitle, index + 1, script, cut_set, style))
  }

  list
}

fn entry_for(
  subtitle: Subtitle,
  number: Int,
  script: Script,
  cuts: Set<Int>,
  style: Style,
) -> Entry {
  lines = subtitle.card.lines(script.words)
  length = subtitle.card.length(script.words)
  speakers = Set.of(lines.filter_map(line => line.speaker)).keys()
  Entry {
    number,
    start: subtitle.start,
    end: subtitle.end,
    start_hold: hold(subtitle.is_start_typed, cuts.has(subtitle.start)),
    end_hold: hold(subtitle.is_end_typed, cuts.has(subtitle.end)),
    lines,
    speakers: speakers.map(speaker => script.speakers[speaker]).join(" / "),
    speed: F64(length * style.rate.per_second) / F64(subtitle.frames()),
    is_hurried: subtitle.frames() < style.frames_to_read(length),
  }
}

table hold(is_typed: Bool, is_on_cut: Bool) -> Hold {
  true | _    => :typed
  _    | true => :on_cut
  _    | _    => :free
}
