// Reads and moves the script's caret. The browser counts in UTF-16 units, and the page in bytes.
import browser
import ../rules/tokens { Span }
import ./scrolling

pub fn position() -> Int {
  field = document.element("textarea#script")
  String.slice(field.value, 0, field.selection_start).size
}

pub fn select(span: Span) {
  field = document.element("textarea#script")
  text = field.value
  field.set_selection_range(
    text.first_bytes(span.from).utf16_size(),
    text.first_bytes(span.to).utf16_size(),
  )
}

pub fn show_spoken_word() {
  box = document.element("div#script-scroller")
  word = document.query_selector("#spoken") else return
  scrolling.keep_in_view(box, word)
}

// Selects some of the script, ready to be typed over.
pub fn edit_span(span: Span) {
  field = document.element("textarea#script")
  select(span)
  field.focus(prevent_scroll: true)
  number = field.value.first_bytes(span.from).count("\n") + 1
  line = document.query_selector(".marked > :nth-child({number})") else return
  line.scroll_into_view(block: :center)
}
