// Reads and moves the script's caret. The browser counts in UTF-16 units, and the page in bytes.
import browser
import ../rules/spaces
import ../rules/tokens { Span }
import ./scrolling

pub fn position() -> Int {
  field = document.element("textarea#script")
  spaces.with_line_feeds(String.slice(field.value, 0, field.selection_start)).size
}

// The script would get its line feeds without this, but by replacing the field's whole text, which
// loses the caret and the undo history.
pub fn paste_with_line_feeds(event: TextEvent) {
  if spaces.has_line_separator(event.text)
      and document.exec_command(:insert_text, spaces.with_line_feeds(event.text)) {
    event.prevent_default()
  }
}

pub fn select(span: Span) {
  field = document.element("textarea#script")
  text = field.value
  field.set_selection_range(
    text.first_bytes(span.from).utf16_size(),
    text.first_bytes(span.to).utf16_size(),
  )
}

pub fn show_spoken_word() {
  box = document.element("div#script-scroller")
  word = document.query_selector("#spoken") else return
  scrolling.keep_in_view(box, word)
}

// Selects some of the script, ready to be typed over.
pub fn edit_span(span: Span) {
  field = document.element("textarea#script")
  select(span)
  field.focus(prevent_scroll: true)
  piece = piece_after(field.value.first_bytes(span.from)) else return
  piece.scroll_into_view(block: :center)
}

// The drawn piece where this much of the script leaves off. Its line may be taller than the pane.
fn piece_after(before: Str) -> Element? {
  line = before.count("\n") + 1
  column = before.size - 1 - (before.find_last('\n') else -1)
  pieces = document.query_selector_all(".marked > :nth-child({line}) > [data-column]")
  pieces.last_where(piece => {
    piece.get_attribute("data-column")?.to_int() is some(from) and from <= column
  })
}
