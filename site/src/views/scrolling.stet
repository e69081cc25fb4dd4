import browser

const margin = 40.0

// Scrolls a box until something in it shows. Unlike the browser's own way, this leaves the rest of
// the page still, so the preview stays in sight on a phone.
pub fn keep_in_view(box: HTMLElement, target: Element) {
  (outer, inner) = (box.get_bounding_client_rect(), target.get_bounding_client_rect())
  if inner.top < outer.top + margin or inner.bottom > outer.bottom - margin {
    box.scroll_top += inner.top - outer.top - outer.height / 3.0
  }
}
