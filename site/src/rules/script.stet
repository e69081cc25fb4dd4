// Reads the dialogue: its words, who says them, and the times that are typed among them.
import unicode
import ./anchors { Anchor, Role, are_consistent }
import ./clock { Rate }
import ./seams { Seam }
import ./spaces
import ./tokens { Span, Token }

// What comes between a word and the one before it, from the weakest break to the strongest.
pub type Join = space | new_line | new_speaker | forced

pub data Word {
  text: Text,
  // In characters, as a reader would count them.
  length: Size,
  span: Span,
  join: Join,
  // How natural it is to break just before this word.
  seam: Seam,
  // A position in the script's speakers, unless nobody has been named yet.
  speaker: Int?,
}

pub type Script {
  pub readonly tokens: List<Token>,
  pub readonly words: List<Word>,
  pub readonly speakers: List<Text>,
  pub readonly anchors: List<Anchor>,
  pub readonly set_aside: List<Anchor>,
  pub readonly unreadable_times: List<Span>,
}
  claim are_consistent(@anchors, @words.size)
  claim marks_each_new_speaker(@words)

spec fn marks_each_new_speaker(words: [Word]) -> Bool {
  every i in 1..words.size {
    words[i].join is :forced
      or (words[i].join is :new_speaker) == (words[i].speaker != words[i - 1].speaker)
  }
}

pub fn Script.new(text: Str, rate: Rate) -> Script {
  var reader = Reader { rate }
  for line in tokens.line_spans(text) { reader.read_line(text, tokens.scan(text, line)) }

  kept = anchors.consistent(reader.anchors, reader.words.size)
  kept_spans = Set.of(kept.map(anchor => anchor.span))
  Script {
    tokens: reader.tokens,
    words: reader.words,
    speakers: reader.speakers,
    anchors: kept,
    set_aside: reader.anchors.filter(anchor => not kept_spans.has(anchor.span)),
    unreadable_times: reader.unreadable_times,
  }
}

type Reader {
  rate: Rate,
  tokens: List<Token> = [],
  words: List<Word> = [],
  speakers: List<Text> = [],
  anchors: List<Anchor> = [],
  unreadable_times: List<Span> = [],
  speaker: Int? = none,
  next_join: Join = :forced,
}
  claim marks_each_new_speaker(@words) and @next_join is not :new_speaker

fn Reader.read_line(edit self, text: Str, line: [Token]) {
  if line.is_empty() { @next_join = :forced }
  if @next_join is :space { @next_join = :new_line }
  @tokens.extend(line)
  for index, token in line {
    typed = token.span.text_in(text)
    match token.kind {
      :word => @add_word(typed, token.span)
      :time => @add_time(typed, token.span, role_of(line, index))
      :speaker => @change_speaker(tokens.name_in(typed))
      :bar => @next_join = :forced
      :note => {}
    }
  }
}

fn Reader.add_word(edit self, text: Str, span: Span) {
  is_new_speaker = @words.last() is some(last) and last.speaker != @speaker
  join: Join = if is_new_speaker and @next_join is not :forced { :new_speaker } else { @next_join }
  seam = match @words.last() {
    some(last) if join is :space | :new_line => seams.between(last.text, text, join is :new_line)
    else => Seam.sentence
  }

  length = unicode.grapheme_count(text)
  @words.push(Word { text, length, span, join, seam, speaker: @speaker })
  @next_join = :space
}

fn Reader.add_time(edit self, typed: Str, span: Span, role: Role) {
  match @rate.read(spaces.trim(typed.trim_prefix("[").trim_suffix("]"))) {
    some(frame) => @anchors.push(Anchor { gap: @words.size, role, frame, span })
    none => @unreadable_times.push(span)
  }
}

fn Reader.change_speaker(edit self, name: Str) {
  if not @speakers.has(name) { @speakers.push(name) }
  @speaker = @speakers.find(name)
}

// A time belongs to the words that it touches on its line. If it touches none, it starts the next.
fn role_of(line: [Token], index: Int) -> Role {
  if line.get(index - 1)?.kind != :word { return :start }
  if line.get(index + 1)?.kind == :word { :both } else { :end }
}
