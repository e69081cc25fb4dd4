// A card is the words of one subtitle, laid out on one or two lines, before it has any times.
import ./script { Word }

// The first line has the script's words from..split, and the second has any in split..to.
pub data Card { from: Int, split: Int, to: Int } where 0 <= from < split <= to

// A lower cost is a better layout.
pub data Layout { card: Card, cost: Int }
pub data Line { text: Text, speaker: Int? }

// When two people share a card, each has a line that starts with this.
const dash = "- "
const shared_card_cost = 16

// The characters in some words, counting a space between each two.
pub fn length_of(words: [Word]) -> Int { words.sum(word => word.length + 1) - 1 }

// What has to be read. Where the line breaks makes no difference to it, and nor do dashes.
pub fn Card.length(self, words: [Word]) -> Int { length_of(words[@from..@to]) }

pub fn Card.lines(self, words: [Word]) -> List<Line> {
  if @split == @to { return [line_of(words[@from..@to], "")] }
  prefix = if words[@split].join is :new_speaker { dash } else { "" }
  [line_of(words[@from..@split], prefix), line_of(words[@split..@to], prefix)]
}

fn line_of(words: [Word], prefix: Str) -> Line {
  Line { text: prefix + words.map(word => word.text).join(" "), speaker: words[0].speaker }
}

// The best way to put the words from..to on one card, if they fit. A single word always does, since
// it can't be broken.
pub fn lay_out(words: [Word], from: Int, to: Int, line_length: Int) -> Layout? {
  require 0 <= from < to <= words.size
  claim if result is some(layout) { layout.card.from == from and layout.card.to == to }

  if words[from + 1..to].find_where(word => word.join is :new_speaker) is some(offset) {
    return share(words, Card { from, split: from + 1 + offset, to }, line_length)
  }

  if to == from + 1 or length_of(words[from..to]) <= line_length {
    return Layout { card: Card { from, split: to, to }, cost: 0 }
  }

  balance(words, from, to, line_length)
}

fn share(words: [Word], card: Card, line_length: Int) -> Layout? {
  (top, bottom) = (words[card.from..card.split], words[card.split..card.to])
  if bottom[1..].any(word => word.join is :new_speaker) { return none }
  if max(length_of(top), length_of(bottom)) + dash.size > line_length { return none }
  Layout { card, cost: shared_card_cost }
}

// Weighs a natural break against lines of even length. In a tie the top line is the shorter one,
// which hides less of the picture.
fn balance(words: [Word], from: Int, to: Int, line_length: Int) -> Layout? {
  whole = length_of(words[from..to])
  var best: Layout? = none
  var top = -1
  for split in from + 1..to {
    top += words[split - 1].length + 1
    bottom = whole - top - 1
    if top > line_length { break }
    if bottom > line_length { continue }
    cost = words[split].seam.cost + (top - bottom).abs() / 3
    if best is some(other) and other.cost <= cost { continue }
    best = Layout { card: Card { from, split, to }, cost }
  }

  best
}
