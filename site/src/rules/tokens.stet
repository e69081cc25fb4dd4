// Cuts a script's text into its pieces, without yet asking what they mean.
import unicode

// A stretch of text, in bytes. `to` is just past its end.
pub data Span { from: Int, to: Int }

pub type Kind = word | speaker | time | bar | note
pub data Token { kind: Kind, span: Span }

const spaces = ascii_set(" \t\r")
const time_characters = ascii_set("0123456789:;.,-> fs")
const longest_name = 40

pub fn Span.text_in(self, text: Str) -> Str { text[@from..@to] }

// Where each line of the text is, without its line break.
pub fn line_spans(text: Str) -> List<Span> {
  var spans = List<Span>(), from = 0
  for line in text.split('\n') {
    spans.push(Span { from, to: from + line.size })
    from += line.size + 1
  }

  spans
}

// Everything on the line but its spaces ends up in just one token.
pub fn scan(text: Str, line: Span) -> List<Token> {
  var tokens = List<Token>()
  var at = text[..line.to].bytes.skip(line.from, spaces)
  while at < line.to {
    (kind, size) = first_token(text[at..line.to], tokens)
    tokens.push(Token { kind, span: Span { from: at, to: at + size } })
    at = text[..line.to].bytes.skip(at + size, spaces)
  }

  tokens
}

fn first_token(rest: Str, earlier: [Token]) -> (Kind, Int) {
  if earlier.is_empty() and rest.starts_with("//") { return (:note, rest.size) }
  if rest.starts_with("|") { return (:bar, 1) }
  if time_size(rest) is some(size) { return (:time, size) }
  if earlier.all(token => token.kind is :time | :bar) and speaker_size(rest) is some(size) {
    return (:speaker, size)
  }

  (:word, word_size(rest))
}

// Brackets that hold something like a time are taken for one even if it's mistyped, so that it can
// be reported. Any others, such as [door slams], are dialogue.
fn time_size(rest: [u8]) -> Int? {
  if not rest.starts_with("[") { return none }
  close = rest.skip(1, time_characters)
  if rest.get(close) != ']' or not rest[1..close].any(byte => byte.is_digit()) { return none }
  close + 1
}

// A name has to be in capitals, or "Listen: I told you" would lose its first word.
fn speaker_size(rest: Str) -> Int? {
  (name, some(after)) = rest.cut(':') else return none
  if name.char_count() > longest_name or name.has('[') or name.has('|') { return none }
  if after.get(0) is some(next) and next.is_digit() { return none }
  letters = name_in(name).char_list()
  if letters.any(unicode.is_lower) or not letters.any(unicode.is_upper) { return none }
  name.size + 1
}

// The name in a speaker's mark, such as "MARA:" or "MARA (whispering):".
pub fn name_in(mark: Str) -> Str {
  name = mark.trim_suffix(":").trim()
  if name.ends_with(")") { name.cut('(').0.trim() } else { name }
}

fn word_size(rest: [u8]) -> Int {
  for at in 1..rest.size {
    if spaces.has(rest[at]) or rest[at] == '|' or time_size(rest[at..]) is not none { return at }
  }

  rest.size
}
