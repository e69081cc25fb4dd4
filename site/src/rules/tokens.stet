// Cuts a script's text into its pieces, without yet asking what they mean.
import unicode
import ./spaces

// A stretch of text, in bytes. `to` is just past its end.
pub data Span { from: Int, to: Int }

// A speaker's name, with single spaces. Directions that come after it are no part of it.
pub data Name {
  // It has any directions that come before its end, as in "(O.S.) MARA".
  full: Text,
  // It has none, as in "MARA".
  bare: Text,
}

pub type Kind = word | speaker(Name) | time | bar | note

// A word's `closing` is any punctuation of its own that's typed after the time that follows it.
pub data Token { kind: Kind, span: Span, closing: Span? = none }

// What comes before a colon, if it's short enough to be a speaker's mark.
data Heading {
  // All of it, up to the last character that can be seen outside parentheses.
  name: Str,
  // The same, less whatever is in parentheses.
  outside: Text,
  colon: Int,
}

type TokenSize = Int where it >= 1

const longest_name = 40

// All of Unicode's quotation marks are here, since one language closes with what another opens
// with.
const closing_marks =
  ".,;:!?…)\"'«»‘’‚‛“”„\u{201f}‹›⹂「」『』\u{301d}\u{301e}\u{301f}﹁﹂﹃﹄\u{ff02}＇｢｣".char_list()

pub fn Span.text_in(self, text: Str) -> Str { text[@from..@to] }

pub fn Token.word_in(self, text: Str) -> Text {
  closing = @closing else return @span.text_in(text)
  @span.text_in(text) + closing.text_in(text)
}

// Where each line of the text is, without its line break.
pub fn line_spans(text: Str) -> List<Span> {
  claim every i, line in result {
    line.from <= line.to and every j in 0..i { result[j].to < line.from }
  }

  var spans = List<Span>(), from = 0
  for line in text.split('\n') {
    spans.push(Span { from, to: from + line.size })
    from += line.size + 1
  }

  spans
}

pub spec fn are_in_order(tokens: [Token], line: Span) -> Bool {
  every i, token in tokens {
    line.from <= token.span.from < line.to
      and every j in 0..i { tokens[j].span.from < token.span.from }
  }
}

// Everything on the line that can be seen ends up in just one token.
pub fn scan(text: Str, line: Span) -> List<Token> {
  claim are_in_order(result, line)
  claim every token in result { spaces.can_be_seen(token.span.text_in(text)) }

  pieces = cut_up(text, line)
  var tokens = List<Token>(), at = 0
  while at < pieces.size {
    invariant are_in_order(tokens, line)
    invariant every token in tokens { at >= pieces.size or token.span.from < pieces[at].span.from }

    if pieces[at..] is [word, time, marks, ..] and is_closed_after_time(word, time, marks, text) {
      tokens.push(Token { ..word, closing: marks.span })
      tokens.push(time)
      at += 3
    } else {
      tokens.push(pieces[at])
      at += 1
    }
  }

  tokens
}

// Whether these are like "home [96].". The punctuation has to be all that its piece has, so the
// dots in "[48]...and" stay with the word that they lead into.
fn is_closed_after_time(word: Token, time: Token, marks: Token, text: Str) -> Bool {
  word.kind is :word
    and time.kind is :time
    and time.span.to == marks.span.from
    and marks.span.text_in(text).char_list().all(c => closing_marks.has(c) or spaces.is_blank(c))
    and not text[marks.span.to..].starts_with("[")
}

// The line's pieces as they're typed, with any punctuation after a time as a word of its own.
fn cut_up(text: Str, line: Span) -> List<Token> {
  claim are_in_order(result, line)
  claim every piece in result { spaces.can_be_seen(piece.span.text_in(text)) }

  var pieces = List<Token>()
  var at = skip_spaces(text[..line.to], line.from)
  while at < line.to {
    (kind, size) = first_token(text[at..line.to], pieces)
    span = Span { from: at, to: at + size }
    at = skip_spaces(text[..line.to], span.to)
    if spaces.can_be_seen(span.text_in(text)) { pieces.push(Token { kind, span }) }
  }

  pieces
}

fn skip_spaces(text: Str, from: Int) -> Int {
  from + unicode.split_prefix_where(text[from..], spaces.is_space).0.size
}

fn first_token(rest: Str, earlier: [Token]) -> (Kind, TokenSize) {
  if earlier.is_empty() and spaces.trim(rest).starts_with("//") { return (:note, rest.size) }
  if rest.starts_with("|") { return (:bar, 1) }
  if time_size(rest) is some(size) { return (:time, size) }
  if earlier.all(token => token.kind is :time | :bar) and speaker_mark(rest) is some((name, size)) {
    return (:speaker(name), size)
  }

  (:word, word_size(rest))
}

// Brackets that hold something like a time are taken for one even if it's mistyped, so that it can
// be reported. Any others, such as [door slams], are dialogue.
fn time_size(rest: Str) -> Int? {
  (inside, after) = unicode.split_prefix_where(try rest.strip_prefix("["), can_be_in_time)
  if not after.starts_with("]") or not inside.bytes.any(byte => byte.is_digit()) { return none }
  inside.size + 2
}

fn can_be_in_time(c: Char) -> Bool {
  c is '0'..='9' | ':' | ';' | '.' | ',' | '-' | '>' | 'f' | 's' or spaces.is_blank(c)
}

// The name in a mark such as "MARA:" or "MARA (whispering):", and the mark's size.
fn speaker_mark(rest: Str) -> (Name, Int)? {
  Heading { name, outside, colon } = try heading_of(rest)
  if not is_in_capitals(name) { return none }

  // A colon that's part of a time or a web address doesn't mark a speaker.
  after = rest[colon + 1..]
  is_in_time = rest[colon - 1].is_digit() and after.get(0)?.is_digit() == true
  if is_in_time or after.starts_with("//") { return none }

  // Both begin with any invisible marks that come before the name.
  start = name.size - spaces.trim(name).size
  (Name { full: single_spaced(name[start..]), bare: single_spaced(outside[start..]) }, colon + 1)
}

// A name has to be, or "Listen: I told you" would lose its first word. A letter that has no
// capital, as in Hebrew or Chinese, counts as a small one.
fn is_in_capitals(name: Str) -> Bool {
  letters = name.char_list()
  letters.any(unicode.is_upper)
    and not letters.any(c => unicode.is_lower(c) or unicode.category(c) is :other_letter)
}

// A colon in parentheses is part of a direction, and doesn't end the heading.
fn heading_of(text: Str) -> Heading? {
  var name_size = 0, depth = 0, outside = ""
  for index, (at, c) in unicode.char_indices(text) {
    match c {
      ':' if depth == 0 => {
        (seen, _) = unicode.split_suffix_where(outside, spaces.is_blank)
        return Heading { name: text[..name_size], outside: seen, colon: at }
      }
      '[' | '|' => return none
      '(' => depth += 1
      ')' if depth > 0 => depth -= 1
      else => if depth == 0 {
        outside.push_char(c)
        if spaces.is_blank(c) { continue }
        if index >= longest_name { return none }
        name_size = at + c.utf8_size()
      }
    }
  }

  none
}

fn single_spaced(text: Str) -> Text { unicode.words(text).join(" ") }

fn word_size(rest: Str) -> Int {
  var size = 0
  for (at, c) in unicode.char_indices(rest) {
    if spaces.parts_words(c) or c == '|' { break }
    if c == '[' and time_size(rest[at..]) is not none { break }
    if not spaces.is_space(c) { size = at + c.utf8_size() }
  }

  size
}
