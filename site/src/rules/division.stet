// Divides words into cards. Each card has a cost, and the division with the least total wins.
import ./cards { Card, Layout }
import ./script { Word }

const card_cost = 10
const seam_weight = 5

// A card this short flashes by, so it's better joined to a neighbor.
const scrap_length = 10
const scrap_cost = 12

// This pays for an extra card that starts a clause, but not for one that splits a phrase.
const cut_reward = 40

// The cards have each of the words from..to once, in order.
pub spec fn cover(cards: [Card], from: Int, to: Int) -> Bool {
  cards.size > 0
    and cards[0].from == from
    and cards[cards.size - 1].to == to
    and every i in 1..cards.size { cards[i - 1].to == cards[i].from }
    and every card in cards { from <= card.from and card.to <= to }
}

// `at_cuts` has the words that are spoken as the picture cuts, which are good ones to start a card.
pub fn divide(
  words: [Word],
  from: Int,
  to: Int,
  line_length: Int,
  at_cuts: Set<Int>,
) -> List<Card> {
  require 0 <= from < to <= words.size
  claim cover(result, from, to) and result.size <= to - from
  claim every card in result { card.is_well_laid_out(words, line_length) }

  best = best_layouts(words, from, to, line_length, at_cuts)
  var chosen = List<Card>(), at = from
  while at < to {
    invariant if chosen.is_empty() { at == from } else { at <= to and cover(chosen, from, at) }

    card = best[to - 1 - at].card
    chosen.push(card)
    at = card.to
  }

  chosen
}

// For each word, from the last to the first: the best card to start there, and its cost together
// with that of all the cards after it.
fn best_layouts(
  words: [Word],
  from: Int,
  to: Int,
  line_length: Int,
  at_cuts: Set<Int>,
) -> List<Layout> {
  require 0 <= from < to <= words.size
  claim result.size == to - from
  claim every i in 0..result.size {
    result[i].card.from == to - 1 - i and result[i].card.to <= to
  }

  claim every layout in result { layout.card.is_well_laid_out(words, line_length) }

  var best = List<Layout>()
  for first in reverse from..to {
    layout = best_from(words, first, to, line_length, best)
    reward = if at_cuts.has(first) { cut_reward } else { 0 }
    opening = card_cost + seam_weight * words[first].seam.cost - reward
    best.push(Layout { ..layout, cost: layout.cost + opening })
  }

  best
}

fn best_from(words: [Word], first: Int, to: Int, line_length: Int, later: [Layout]) -> Layout {
  require 0 <= first < to <= words.size
  claim result.card.from == first and result.card.to <= to
  claim result.card.is_well_laid_out(words, line_length)

  var best: Layout? = none
  for end in reverse first + 1..farthest_end(words, first, to, line_length) + 1 {
    rest = if end == to { 0 } else { later[to - 1 - end].cost }

    // No layout costs less than nothing, so most ends needn't be laid out at all.
    if best is some(other) and other.cost < rest { continue }
    layout = cards.lay_out(words, first, end, line_length) else continue
    cost = rest
      + layout.cost
      + if layout.card.length(words) < scrap_length { scrap_cost } else { 0 }
    if best is some(other) and other.cost < cost { continue }
    best = Layout { ..layout, cost }
  }

  best else panic("a single word always makes a card")
}

// A card stops at a forced break, or once it has two lines' worth of words.
fn farthest_end(words: [Word], first: Int, to: Int, line_length: Int) -> Int {
  require 0 <= first < to <= words.size
  claim result <= to and every i in first + 1..result { words[i].join is not :forced }

  var length: Int = words[first].length
  for end in first + 1..to {
    length += words[end].length + 1
    if words[end].join is :forced or length > 2 * line_length + 1 { return end }
  }

  to
}
