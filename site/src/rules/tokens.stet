// Cuts a script's text into its pieces, without yet asking what they mean.
import unicode
import ./spaces

// A stretch of text, in bytes. `to` is just past its end.
pub data Span { from: Int, to: Int }

pub type Kind = word | speaker | time | bar | note
pub data Token { kind: Kind, span: Span }

type TokenSize = Int where it >= 1

const longest_name = 40

pub fn Span.text_in(self, text: Str) -> Str { text[@from..@to] }

// Where each line of the text is, without its line break.
pub fn line_spans(text: Str) -> List<Span> {
  claim every i, line in result {
    line.from <= line.to and every j in 0..i { result[j].to < line.from }
  }

  var spans = List<Span>(), from = 0
  for line in text.split('\n') {
    spans.push(Span { from, to: from + line.size })
    from += line.size + 1
  }

  spans
}

pub spec fn are_in_order(tokens: [Token], line: Span) -> Bool {
  every i, token in tokens {
    line.from <= token.span.from < line.to
      and every j in 0..i { tokens[j].span.from < token.span.from }
  }
}

// Everything on the line that can be seen ends up in just one token.
pub fn scan(text: Str, line: Span) -> List<Token> {
  claim are_in_order(result, line)
  claim every token in result { spaces.can_be_seen(token.span.text_in(text)) }

  var tokens = List<Token>()
  var at = skip_spaces(text[..line.to], line.from)
  while at < line.to {
    (kind, size) = first_token(text[at..line.to], tokens)
    span = Span { from: at, to: at + size }
    if spaces.can_be_seen(span.text_in(text)) { tokens.push(Token { kind, span }) }
    at = skip_spaces(text[..line.to], span.to)
  }

  tokens
}

fn skip_spaces(text: Str, from: Int) -> Int {
  from + unicode.split_prefix_where(text[from..], spaces.is_space).0.size
}

fn first_token(rest: Str, earlier: [Token]) -> (Kind, TokenSize) {
  if earlier.is_empty() and spaces.trim(rest).starts_with("//") { return (:note, rest.size) }
  if rest.starts_with("|") { return (:bar, 1) }
  if time_size(rest) is some(size) { return (:time, size) }
  if earlier.all(token => token.kind is :time | :bar) and speaker_size(rest) is some(size) {
    return (:speaker, size)
  }

  (:word, word_size(rest))
}

// Brackets that hold something like a time are taken for one even if it's mistyped, so that it can
// be reported. Any others, such as [door slams], are dialogue.
fn time_size(rest: Str) -> Int? {
  (inside, after) = unicode.split_prefix_where(try rest.strip_prefix("["), can_be_in_time)
  if not after.starts_with("]") or not inside.bytes.any(byte => byte.is_digit()) { return none }
  inside.size + 2
}

fn can_be_in_time(c: Char) -> Bool {
  c is '0'..='9' | ':' | ';' | '.' | ',' | '-' | '>' | 'f' | 's' or spaces.is_blank(c)
}

// A name has to be in capitals, or "Listen: I told you" would lose its first word.
fn speaker_size(rest: Str) -> Int? {
  (name, some(after)) = rest.cut(':') else return none
  if name.char_count() > longest_name or name.has('[') or name.has('|') { return none }
  if after.get(0) is some(next) and next.is_digit() { return none }
  letters = name_in(name).char_list()
  if letters.any(unicode.is_lower) or not letters.any(unicode.is_upper) { return none }
  name.size + 1
}

// The name in a speaker's mark, such as "MARA:" or "MARA (whispering):".
pub fn name_in(mark: Str) -> Text {
  whole = spaces.trim(mark.trim_suffix(":"))
  name = if whole.ends_with(")") { spaces.trim(whole.cut('(').0) } else { whole }
  unicode.words(name).join(" ")
}

fn word_size(rest: Str) -> Int {
  var size = 0
  for (at, c) in unicode.char_indices(rest) {
    if spaces.parts_words(c) or c == '|' { break }
    if c == '[' and time_size(rest[at..]) is not none { break }
    if not spaces.is_space(c) { size = at + c.utf8_size() }
  }

  size
}
