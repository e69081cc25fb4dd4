// Reads and moves the script's caret. The browser counts in UTF-16 units, and the page in bytes.
import browser
import ../rules/tokens { Span }
import ./scrolling

pub fn position() -> Int {
  field = document.element("textarea#script")
  String.slice(field.value, 0, field.selection_start).size
}

pub fn select(span: Span) {
  field = document.element("textarea#script")
  text = field.value
  field.set_selection_range(
    text.first_bytes(span.from).utf16_size(),
    text.first_bytes(span.to).utf16_size(),
  )
}

pub fn show_spoken_word() {
  box = document.element("div#script-scroller")
  word = document.query_selector("#spoken") else return
  scrolling.keep_in_view(box, word)
}
