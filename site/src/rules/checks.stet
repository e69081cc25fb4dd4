// Lists what the editor should look at before the subtitles go out.
import unicode
import ./anchors { Anchor }
import ./cuts { Cuts }
import ./pace { Rush }
import ./script { Script, Word }
import ./spaces
import ./style { Style }
import ./subtitles { Subtitle }
import ./timebase { Timebase }
import ./timecodes { Fault }
import ./tokens { Span }

const longest_seconds = 7

pub type Severity = problem | caution

// Where to go to mend it.
pub type Place = script(Span) | cuts | start

pub data Check { severity: Severity, message: Text, place: Place }

// The problems come first, and each kind is in the script's order.
pub fn find(
  script: Script,
  cuts: Cuts,
  track: [Subtitle],
  rushes: [Rush],
  style: Style,
) -> List<Check> {
  // Two subtitles are closer than the gap only where this says so.
  claim every i in 1..track.size {
    track[i].start - track[i - 1].end >= style.gap
      or result.has(short_gap(track[i - 1], track[i], script.words, style))
  }

  words = script.words
  timebase = Timebase(style.rate, start: style.start)
  all = [timebase.start_fault].filter_map(fault => unusable_start(try fault, style, timebase))
    + script.unreadable_times.map(((span, fault)) => unreadable_time(span, fault, timebase))
    + script.set_aside.map(anchor => set_aside(anchor, script, timebase))
    + cuts.unreadable.map(((entry, fault)) => unreadable_cut(entry, fault, timebase))
    + rushes.map(rush => problem(rush.advice(), place_of(words[rush.from..rush.to])))
    + short_gaps(track, words, style)
    + track.filter_map(each => crossing(each, words, cuts))
    + track.filter_map(each => lingering(each, words, style))
    + words.filter_map(word => long_word(word, style))
    + words.filter_map(missed_mark)
    + lone_names(script)
    + [cuts.doubtful_pair].filter_map(pair => pair.map(doubtful_comma))
  all.sorted_by(
    check => (Int(check.severity), if check.place is :script(span) { span.from } else { 0 })
  )
}

fn unusable_start(fault: Fault, style: Style, timebase: Timebase) -> Check {
  reason = timebase.reason_for(fault) else "it isn't a timecode under 24 hours at this rate"
  problem(
    "The start timecode “{spaces.trim(style.start)}” is taken as zero, since {reason}.",
    :start,
  )
}

fn unreadable_time(span: Span, fault: Fault, timebase: Timebase) -> Check {
  if timebase.reason_for(fault) is some(reason) {
    return problem("This time isn't used, since {reason}.", :script(span))
  }

  example = timebase.timecode(66 * timebase.rate.per_second - 1)
  problem("This time can't be read. Write one like [1:05], [1:05.5] or [{example}].", :script(span))
}

fn unreadable_cut(entry: Str, fault: Fault, timebase: Timebase) -> Check {
  if timebase.reason_for(fault) is some(reason) {
    return problem("“{entry}” in the cuts is left out, since {reason}.", :cuts)
  }

  problem("“{entry}” in the cuts isn't a frame or a timecode, so it's left out.", :cuts)
}

fn set_aside(anchor: Anchor, script: Script, timebase: Timebase) -> Check {
  problem(
    "This time isn't used, since {why_set_aside(anchor, script, timebase)}.",
    :script(anchor.span),
  )
}

fn why_set_aside(anchor: Anchor, script: Script, timebase: Timebase) -> Text {
  if anchor.role.starts and anchor.words_before == script.words.size {
    return "no words follow it. An end time goes straight after a word"
  }

  rival = script.anchors.first_where(
    other => not other.can_precede(anchor) and not anchor.can_precede(other)
  ) else return "it leaves no time for the words before it"
  "it conflicts with the one at {timebase.timecode(rival.frame)}"
}

fn short_gaps(track: [Subtitle], words: [Word], style: Style) -> List<Check> {
  claim every i in 1..track.size {
    track[i].start - track[i - 1].end >= style.gap
      or result.has(short_gap(track[i - 1], track[i], words, style))
  }

  var found = List<Check>()
  for i in 1..track.size {
    (earlier, later) = (track[i - 1], track[i])
    if later.start - earlier.end < style.gap { found.push(short_gap(earlier, later, words, style)) }
  }

  found
}

fn short_gap(earlier: Subtitle, later: Subtitle, words: [Word], style: Style) -> Check {
  between = later.start - earlier.end
  reason = if earlier.is_end_typed {
    "its end is typed"
  } else if earlier.frames() == 1 {
    "it lasts only a frame"
  } else {
    "it needs all its time to be read"
  }

  caution(
    "This subtitle has {between.with_noun("frame", "frames")} between it and the next, not {style.gap}, since {reason}.",
    place_of(words[earlier.card.from..earlier.card.to]),
  )
}

fn crossing(subtitle: Subtitle, words: [Word], cuts: Cuts) -> Check? {
  names = subtitle.cuts_crossed(cuts.frames).map(cut => cuts.name_of(cut))
  are_numbers = names.all(name => name.to_int() is not none)
  which = match names {
    [] => return none
    [only] => "the cut at {if are_numbers { "frame " } else { "" }}{only}"
    several => "the cuts at {if are_numbers { "frames " } else { "" }}{several.join(", ")}"
  }

  caution(
    "This subtitle stays up across {which}.",
    place_of(words[subtitle.card.from..subtitle.card.to]),
  )
}

fn lingering(subtitle: Subtitle, words: [Word], style: Style) -> Check? {
  need = style.frames_to_read(subtitle.card.length(words))
  if subtitle.frames() <= max(longest_seconds * style.rate.per_second, 2 * need) { return none }
  seconds = subtitle.frames() / style.rate.per_second
  caution(
    "This subtitle lingers for {seconds} seconds. If there's a silence here, type its times.",
    place_of(words[subtitle.card.from..subtitle.card.to]),
  )
}

fn long_word(word: Word, style: Style) -> Check? {
  if word.length <= style.line_length { return none }
  caution(
    "This is too long for a line of {style.line_length}. Put a space or a | in it.",
    :script(word.span),
  )
}

fn missed_mark(word: Word) -> Check? {
  caution(
    "This is shown as dialogue. {try how_to_write(spaces.trim(word.text))}",
    :script(word.span),
  )
}

// How to write the mark that a word looks like, if it looks like one.
fn how_to_write(word: Str) -> Str? {
  if word.strip_prefix("[") is some(rest) and starts_with_a(rest, unicode.is_digit) {
    return "A time goes in brackets before or after words, like [1:30] or [90s]."
  }

  if word.starts_with("//") {
    return "A note goes on a line of its own, which starts with //."
  }

  if word.ends_with(":")
      and not starts_with_a(word, c => unicode.is_lower(c) or unicode.is_digit(c)) {
    return "A speaker goes at the start of a line, in capitals and with a colon, and a line has only one."
  }

  none
}

fn starts_with_a(text: Str, is_wanted: fn(Char) -> Bool) -> Bool {
  text.first_chars(1).char_list().any(is_wanted)
}

// Any capitals before a colon are read as a name, but a real one seldom speaks just once.
fn lone_names(script: Script) -> List<Check> {
  var marks = Map<Text, List<Span>>()
  for token in script.tokens {
    if token.kind is :speaker(name) { marks.get_or_insert(name.bare, []).push(token.span) }
  }

  marks.values()
    .filter(spans => spans.size == 1)
    .map(
      spans => caution(
        "This name isn't shown, and it's used only once. If it's dialogue, put a speaker first on the line to show it.",
        :script(spans[0]),
      )
    )
}

fn doubtful_comma(pair: Str) -> Check {
  caution(
    "“{pair}” in the cuts is read as two cuts. If it's one number, leave out the comma.",
    :cuts,
  )
}

fn place_of(words: [Word]) -> Place {
  :script(Span { from: words[0].span.from, to: words[words.size - 1].span.to })
}

fn problem(message: Str, place: Place) -> Check { Check { severity: :problem, message, place } }

fn caution(message: Str, place: Place) -> Check { Check { severity: :caution, message, place } }
