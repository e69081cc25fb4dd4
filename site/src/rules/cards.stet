// A card is the words of one subtitle, laid out on one or two lines, before it has any times.
import ./script { Word }

// The first line has the script's words from..split, and the second has any in split..to.
pub data Card { from: Int, split: Int, to: Int } where 0 <= from < split <= to

// A lower cost is a better layout.
pub data Layout { card: Card, cost: Int }
pub data Line { text: Text, speaker: Int?, has_dash: Bool }

// When two people share a card, each has a line that starts with this.
const dash = "- "
const shared_card_cost = 16

// The characters in some words, counting a space between each two.
pub spec fn characters(words: [Word]) -> Int { words.sum(word => word.length) + words.size - 1 }

// Each line keeps to the limit, with its dash if it has one, unless the card is a single word.
pub spec fn Card.keeps_to(self, line_length: Int, words: [Word]) -> Bool {
  if @to > words.size { return false }
  has_dashes = @split < @to and words[@split].join is :new_speaker
  room = if has_dashes { line_length - 2 } else { line_length }
  @to == @from + 1
    or (characters(words[@from..@split]) <= room
      and (@split == @to or characters(words[@split..@to]) <= room))
}

// No forced break falls inside it, and a new speaker comes only at the start of a line.
pub spec fn Card.keeps_breaks(self, words: [Word]) -> Bool {
  @to <= words.size and every i in @from + 1..@to {
    words[i].join is not :forced and (i == @split or words[i].join is not :new_speaker)
  }
}

pub spec fn Card.is_well_laid_out(self, words: [Word], line_length: Int) -> Bool {
  opaque

  @keeps_to(line_length, words) and @keeps_breaks(words)
}

pub spec fn Card.has_one_speaker_a_line(self, words: [Word]) -> Bool {
  @to <= words.size
    and every i in @from + 1..@to { i == @split or words[i].speaker == words[i - 1].speaker }
}

pub fn length_of(words: [Word]) -> Int {
  claim result == characters(words)

  words.sum(word => word.length + 1) - 1
}

// What has to be read. Where the line breaks makes no difference to it, and nor do dashes.
pub fn Card.length(self, words: [Word]) -> Int { length_of(words[@from..@to]) }

// Some words' text, with a space after each.
pub spec fn spelled(words: [Word]) -> [u8] { words.flat_map(word => word.text.bytes + " ") }

// The text of some lines without their dashes, with a space after each.
pub spec fn read_out(lines: [Line]) -> [u8] {
  lines.flat_map(line => {
    skipped = if line.has_dash { min(2, line.text.size) } else { 0 }
    line.text.bytes[skipped..] + " "
  })
}

spec fn Line.shows(self, words: [Word], has_dash: Bool) -> Bool {
  @has_dash == has_dash
    and @text.bytes + " " == if has_dash { "- " + spelled(words) } else { spelled(words) }
}

// The lines have the card's words and nothing else, apart from a dash for each of two speakers.
pub spec fn Card.is_shown_by(self, lines: [Line], words: [Word]) -> Bool {
  if @to > words.size { return false }
  if @split == @to {
    return lines.size == 1 and lines[0].shows(words[@from..@to], false)
  }

  has_dashes = words[@split].join is :new_speaker
  lines.size == 2
    and lines[0].shows(words[@from..@split], has_dashes)
    and lines[1].shows(words[@split..@to], has_dashes)
}

pub fn Card.lines(self, words: [Word]) -> List<Line> {
  require @to <= words.size
  claim @is_shown_by(result, words)
  claim read_out(result) == spelled(words[@from..@to])

  if @split == @to { return [line_of(words[@from..@to], false)] }
  has_dashes = words[@split].join is :new_speaker
  [line_of(words[@from..@split], has_dashes), line_of(words[@split..@to], has_dashes)]
}

fn line_of(words: [Word], has_dash: Bool) -> Line {
  require words.size > 0
  claim result.shows(words, has_dash)

  proof joining_spells(words)
  speech = words.map(word => word.text).join(" ")
  Line { text: if has_dash { dash + speech } else { speech }, speaker: words[0].speaker, has_dash }
}

proof fn joining_spells(words: [Word]) {
  require words.size > 0
  claim words.map(word => word.text).join(" ") + " " == spelled(words)

  if words.size > 1 { joining_spells(words[..words.size - 1]) }
}

// The best way to put the words from..to on one card, if they fit. A single word always does, since
// it can't be broken.
pub fn lay_out(words: [Word], from: Int, to: Int, line_length: Int) -> Layout? {
  require 0 <= from < to <= words.size
  proved require every i in from + 1..to { words[i].join is not :forced }
  claim if result is some(layout) { layout.card.from == from and layout.card.to == to }
  claim if result is some(layout) { layout.card.is_well_laid_out(words, line_length) }

  if words[from + 1..to].find_where(word => word.join is :new_speaker) is some(offset) {
    return share(words, Card { from, split: from + 1 + offset, to }, line_length)
  }

  if to == from + 1 or length_of(words[from..to]) <= line_length {
    return Layout { card: Card { from, split: to, to }, cost: 0 }
  }

  balance(words, from, to, line_length)
}

fn share(words: [Word], card: Card, line_length: Int) -> Layout? {
  (top, bottom) = (words[card.from..card.split], words[card.split..card.to])
  if bottom[1..].any(word => word.join is :new_speaker) { return none }
  if max(length_of(top), length_of(bottom)) + dash.size > line_length { return none }
  Layout { card, cost: shared_card_cost }
}

// Weighs a natural break against lines of even length. In a tie the top line is the shorter one,
// which hides less of the picture.
fn balance(words: [Word], from: Int, to: Int, line_length: Int) -> Layout? {
  require 0 <= from < to <= words.size
  claim if result is some(layout) {
    layout.card.from == from
      and layout.card.to == to
      and characters(words[from..layout.card.split]) <= line_length
      and characters(words[layout.card.split..to]) <= line_length
  }

  whole = length_of(words[from..to])
  var best: Layout? = none
  var top = -1
  for split in from + 1..to {
    invariant top == characters(words[from..split - 1])

    top += words[split - 1].length + 1
    bottom = whole - top - 1
    if top > line_length { break }
    if bottom > line_length { continue }
    cost = words[split].seam.cost + (top - bottom).abs() / 3
    if best is some(other) and other.cost <= cost { continue }
    best = Layout { card: Card { from, split, to }, cost }
  }

  best
}
