// Reads the dialogue: its words, who says them, and the times that are typed among them.
import unicode
import ./anchors { Anchor, Role, are_consistent }
import ./seams { Seam }
import ./spaces
import ./timebase { Timebase }
import ./timecodes { Fault }
import ./tokens { Span, Token }

// What comes between a word and the one before it, from the weakest break to the strongest.
pub type Join = space | new_line | new_speaker | forced

pub type Length = Size where it >= 1

pub data Word {
  text: Text,
  // In characters, as a reader would count them.
  length: Length,
  span: Span,
  // Where the rest of its text is, if a time comes between it and its punctuation.
  closing: Span?,
  join: Join,
  // How natural it is to break just before this word.
  seam: Seam,
  // A position in the script's speakers, unless nobody has been named yet.
  speaker: Int?,
}

pub type Script {
  pub readonly tokens: List<Token>,
  pub readonly words: List<Word>,
  pub readonly speakers: List<Text>,
  pub readonly anchors: List<Anchor>,
  pub readonly set_aside: List<Anchor>,
  pub readonly unreadable_times: List<(Span, Fault)>,
}
  claim are_consistent(@anchors, @words.size)
  claim marks_each_new_speaker(@words)

spec fn has_each_word(words: [Word], found: [Token]) -> Bool {
  words.map(word => (word.span, word.closing))
    == found.filter(token => token.kind is :word).map(token => (token.span, token.closing))
}

spec fn marks_each_new_speaker(words: [Word]) -> Bool {
  every i in 1..words.size {
    words[i].join is :forced
      or (words[i].join is :new_speaker) == (words[i].speaker != words[i - 1].speaker)
  }
}

// The first word after this place in the text has to start a subtitle.
pub spec fn breaks_at(words: [Word], place: Int) -> Bool {
  every i in 1..words.size {
    if words[i - 1].span.from <= place < words[i].span.from { words[i].join is :forced }
  }
}

spec fn Word.is_typed_in(self, text: Str) -> Bool {
  closing = if @closing is some(span) { span.text_in(text) } else { "" }
  @text == @span.text_in(text) + closing
    and spaces.can_be_seen(@span.text_in(text))
    and @length == unicode.grapheme_count(@text)
}

spec fn typed_frame(time: Span, text: Str, timebase: Timebase) -> Int? {
  opaque

  timebase.read(spaces.trim(time.text_in(text).trim_prefix("[").trim_suffix("]"))) catch _ {
    return none
  }
}

// Each of the times is an anchor on the frame that it names, or else it's listed as unreadable.
spec fn has_each_time(
  typed: [Anchor],
  unreadable: [(Span, Fault)],
  found: [Token],
  text: Str,
  timebase: Timebase,
) -> Bool {
  every token in found {
    token.kind is not :time or match typed_frame(token.span, text, timebase) {
      some(frame) => any anchor in typed { anchor.span == token.span and anchor.frame == frame }
      none => any time in unreadable { time.0 == token.span }
    }
  }
}

// Each anchor is between the same words as in the text.
spec fn are_where_typed(typed: [Anchor], words: [Word]) -> Bool {
  every anchor in typed {
    anchor.words_before <= words.size and every i, word in words {
      (i < anchor.words_before) == (word.span.from < anchor.span.from)
    }
  }
}

pub fn Script.new(text: Str, timebase: Timebase) -> Script {
  // Each word that's found is kept just as it was typed, with its punctuation, and none is blank.
  claim has_each_word(result.words, result.tokens)
  claim every word in result.words { word.is_typed_in(text) }

  // Each time that's found is used just where it was typed, or else listed for Checks.
  claim has_each_time(
    result.anchors + result.set_aside,
    result.unreadable_times,
    result.tokens,
    text,
    timebase,
  )
  claim are_where_typed(result.anchors, result.words)

  // A bar or an empty line forces a break.
  claim every token in result.tokens {
    if token.kind is :bar { breaks_at(result.words, token.span.from) }
  }

  claim every line in tokens.line_spans(text) {
    if tokens.scan(text, line).is_empty() { breaks_at(result.words, line.from) }
  }

  var reader = Reader { timebase }
  lines = tokens.line_spans(text)
  for index, line in lines {
    invariant if index < lines.size { reader.is_before(lines[index].from) }
    invariant has_each_word(reader.words, reader.tokens) and reader.keeps_bars()
    invariant every word in reader.words { word.is_typed_in(text) }
    invariant reader.timebase == timebase and reader.keeps_times(text)
    invariant every i in 0..index {
      if tokens.scan(text, lines[i]).is_empty() { reader.breaks_at(lines[i].from) }
    }

    reader.read_line(text, line)
  }

  kept = anchors.consistent(reader.anchors, reader.words.size)
  used = Set.of(kept)
  Script {
    tokens: reader.tokens,
    words: reader.words,
    speakers: reader.speakers,
    anchors: kept,
    set_aside: reader.anchors.filter(anchor => not used.has(anchor)),
    unreadable_times: reader.unreadable_times,
  }
}

type Reader {
  timebase: Timebase,
  tokens: List<Token> = [],
  words: List<Word> = [],
  speakers: List<Text> = [],
  anchors: List<Anchor> = [],
  unreadable_times: List<(Span, Fault)> = [],
  speaker: Int? = none,
  next_join: Join = :forced,
}
  claim marks_each_new_speaker(@words) and @next_join is not :new_speaker

spec fn Reader.is_before(self, place: Int) -> Bool {
  (every word in @words { word.span.from < place })
    and (every anchor in @anchors { anchor.span.from < place })
    and every token in @tokens { token.span.from < place }
}

// There's a break at this place, or there will be once a word follows it.
spec fn Reader.breaks_at(self, place: Int) -> Bool {
  breaks_at(@words, place)
    and (@next_join is :forced or (@words.size > 0 and @words[@words.size - 1].span.from > place))
}

spec fn Reader.keeps_bars(self) -> Bool {
  every token in @tokens {
    if token.kind is :bar { @breaks_at(token.span.from) }
  }
}

spec fn Reader.keeps_times(self, text: Str) -> Bool {
  has_each_time(@anchors, @unreadable_times, @tokens, text, @timebase)
    and are_where_typed(@anchors, @words)
}

fn Reader.read_line(edit self, text: Str, span: Span) {
  proved require @is_before(span.from) and span.from <= span.to
  proved require has_each_word(@words, @tokens) and @keeps_bars()
  proved require every word in @words { word.is_typed_in(text) }
  proved require @keeps_times(text)
  claim @is_before(span.to + 1)
  claim @timebase == old @timebase and @keeps_times(text)
  claim has_each_word(@words, @tokens)
  claim @keeps_bars()
  claim every word in @words { word.is_typed_in(text) }
  claim every place: Int {
    if place < span.from and old @breaks_at(place) { @breaks_at(place) }
  }

  claim if tokens.scan(text, span).is_empty() { @breaks_at(span.from) }

  line = tokens.scan(text, span)
  if line.is_empty() { @next_join = :forced }
  if @next_join is :space { @next_join = :new_line }
  for index, token in line {
    invariant @is_before(if index < line.size { line[index].span.from } else { span.to + 1 })
    invariant has_each_word(@words, @tokens)
    invariant @keeps_bars()
    invariant @keeps_times(text)
    invariant every word in @words { word.is_typed_in(text) }
    invariant every place: Int {
      if place < span.from and old @breaks_at(place) { @breaks_at(place) }
    }

    invariant if line.is_empty() { @breaks_at(span.from) }

    match token.kind {
      :word => @add_word(token.word_in(text), token)
      :time => @add_time(token.span.text_in(text), token.span, role_of(line, index))
      :speaker(name) => @change_speaker(name.full)
      :bar => @next_join = :forced
      :note => {}
    }

    @tokens.push(token)
  }
}

fn Reader.add_word(edit self, text: Str, token: Token) {
  is_new_speaker = @words.last() is some(last) and last.speaker != @speaker
  join: Join = if is_new_speaker and @next_join is not :forced { :new_speaker } else { @next_join }
  seam = match @words.last() {
    some(last) if join is :space | :new_line => seams.between(last.text, text, join is :new_line)
    else => Seam.sentence
  }

  length = unicode.grapheme_count(text)
  (span, closing) = (token.span, token.closing)
  @words.push(Word { text, length, span, closing, join, seam, speaker: @speaker })
  @next_join = :space
}

fn Reader.add_time(edit self, typed: Str, span: Span, role: Role) {
  frame = @timebase.read(spaces.trim(typed.trim_prefix("[").trim_suffix("]"))) catch fault {
    return @unreadable_times.push((span, fault))
  }

  @anchors.push(Anchor { words_before: @words.size, role, frame, span })
}

fn Reader.change_speaker(edit self, name: Str) {
  if not @speakers.has(name) { @speakers.push(name) }
  @speaker = @speakers.find(name)
}

// A time belongs to the words that it touches on its line. If it touches none, it starts the next.
fn role_of(line: [Token], index: Int) -> Role {
  if line.get(index - 1)?.kind != :word { return :start }
  if line.get(index + 1)?.kind == :word { :both } else { :end }
}
