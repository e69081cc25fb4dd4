// Tells a script's words from what's between them. Pasted text has many more kinds of space than a
// keyboard does.
import unicode

const last_control = '\u{9f}'
const zero_width_space = '\u{200b}'
const byte_order_mark = '\u{feff}'
const empty_braille_cell = '\u{2800}'

// No word starts or ends with one of these. Control characters count too.
pub fn is_space(c: Char) -> Bool {
  if c <= '~' { return c <= ' ' }
  c <= last_control or c.is_space() or c == zero_width_space or c == byte_order_mark
}

// A no-break space holds "Dr. Voss" together. One with no width stays inside its word too, since
// parting the word there would show a space that nobody typed.
pub fn parts_words(c: Char) -> Bool {
  is_space(c)
    and c is not '\u{a0}' | '\u{2007}' | '\u{202f}'
    and c != zero_width_space
    and c != byte_order_mark
}

// These draw nothing. Some matter beside a letter, as a direction mark does, but they make no word
// by themselves.
pub fn is_blank(c: Char) -> Bool {
  is_space(c) or c == empty_braille_cell or unicode.is_default_ignorable(c)
}

// A textarea keeps these as they're pasted, but draws them as spaces.
pub fn has_line_separator(text: Str) -> Bool {
  text.contains("\u{2028}") or text.contains("\u{2029}")
}

// Only a line feed starts a new line both in the rules and in a textarea.
pub fn with_line_feeds(text: Str) -> Text {
  text.replace("\r\n", "\n").replace("\r", "\n").replace("\u{2028}", "\n").replace("\u{2029}", "\n")
}

pub fn trim(text: Str) -> Str { unicode.trim_where(text, is_blank) }

pub fn can_be_seen(text: Str) -> Bool {
  for c in text.chars {
    if not is_blank(c) { return true }
  }

  false
}
