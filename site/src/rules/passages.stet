// A passage is the words between two anchors. Each is divided and timed by itself.
import ./cards { Card }
import ./cuts { are_in_order }
import ./division
import ./script { Word }
import ./sharing
import ./snapping
import ./style { Style }
import ./subtitles { Subtitle, cover, never_overlap }
import ./timing

// The words from..to, which have to be shown between two frames. A typed start is `earliest`, and a
// typed end is `latest`.
pub data Passage {
  from: Int,
  to: Int,
  earliest: Int,
  latest: Int,
  is_start_typed: Bool,
  is_end_typed: Bool,
} where 0 <= from < to and 0 <= earliest < latest

pub spec fn Passage.is_filled_by(self, part: [Subtitle]) -> Bool {
  cover(part, @from, @to) and never_overlap(part) and every each in part {
    @earliest <= each.start
      and each.end <= @latest
      and (not @is_start_typed or each.card.from != @from or each.start == @earliest)
      and (not @is_end_typed or each.card.to != @to or each.end == @latest)
      and each.is_end_typed == (@is_end_typed and each.card.to == @to)
  }
}

// If a subtitle runs across a cut, the words are divided again with a break near that cut. That's
// kept only if it crosses fewer cuts and hurries nothing more.
pub fn Passage.subtitle(self, words: [Word], cuts: [Int], style: Style) -> List<Subtitle> {
  require @to <= words.size
  proved require are_in_order(cuts)
  claim @is_filled_by(result)
  claim timing.meets_needs(self, result, words, style)
  claim timing.keeps_snap_rule(self, result, words, cuts, style)
  claim every each in result {
    each.is_crammed() or each.card.is_well_laid_out(words, style.line_length)
  }

  first = @attempt(words, cuts, style, Set<Int>())
  at_cuts = first.flat_map(each => breaks_near_cuts(each, words, cuts, style.reach))
  if at_cuts.is_empty() { return first }

  second = @attempt(words, cuts, style, Set.of(at_cuts))
  is_better = count_crossings(second, cuts) < count_crossings(first, cuts)
    and count_hurried(second, words, style) <= count_hurried(first, words, style)
  if is_better { second } else { first }
}

// For each cut that the subtitle crosses, the most natural word to break before, of those that are
// spoken within reach of it.
fn breaks_near_cuts(subtitle: Subtitle, words: [Word], cuts: [Int], reach: Int) -> List<Int> {
  spoken = subtitle.word_frames(words)
  subtitle.cuts_crossed(cuts).filter_map(cut => {
    first = max(spoken.partition_point(frame => frame < cut - reach), 1)
    var near = List<(Int, Int, Int)>()
    for i in first..spoken.partition_point(frame => frame <= cut + reach) {
      word = subtitle.card.from + i
      near.push((words[word].seam.cost, (spoken[i] - cut).abs(), word))
    }

    near.min().map(((_, _, word)) => word)
  })
}

fn count_crossings(part: [Subtitle], cuts: [Int]) -> Int {
  part.sum(each => each.cuts_crossed(cuts).size)
}

fn count_hurried(part: [Subtitle], words: [Word], style: Style) -> Int {
  part.count(each => each.frames() < style.frames_to_read(each.card.length(words)))
}

fn Passage.attempt(
  self,
  words: [Word],
  cuts: [Int],
  style: Style,
  at_cuts: Set<Int>,
) -> List<Subtitle> {
  require @to <= words.size
  proved require are_in_order(cuts)
  claim @is_filled_by(result)
  claim timing.meets_needs(self, result, words, style)
  claim timing.keeps_snap_rule(self, result, words, cuts, style)
  claim every each in result {
    each.is_crammed() or each.card.is_well_laid_out(words, style.line_length)
  }

  chosen = @divide(words, style, at_cuts)
  needs = chosen.map(card => style.frames_to_read(card.length(words)))
  near = Set.of(@cuts_within(cuts))
  prove every cut in cuts {
    if @earliest <= cut <= @latest { near.has(cut) }
  }

  edges = @place_edges(needs, near, style.reach)
  part = List.filled_by(chosen.size, i => Subtitle {
    card: chosen[i],
    start: edges[i],
    end: edges[i + 1],
    is_start_typed: @is_start_typed and i == 0,
    is_end_typed: @is_end_typed and i == chosen.size - 1,
  })

  prove timing.needs_of(part, words, style) == needs
  prove every i in 0..=part.size {
    every cut in cuts {
      timing.may_go_to(cut, self, part, i, words, style) == @allows(edges, needs, i, cut)
    }
  }

  prove every i in 0..=part.size { timing.is_placed_well(self, part, i, words, cuts, style) }
  part
}

fn Passage.cuts_within(self, cuts: [Int]) -> List<Int> {
  proved require are_in_order(cuts)
  claim every cut in result { cuts.has(cut) }
  claim every cut in cuts {
    if @earliest <= cut <= @latest { result.has(cut) }
  }

  cuts[cuts.partition_point(cut => cut < @earliest)..cuts.partition_point(cut => cut <= @latest)]
}

fn Passage.divide(self, words: [Word], style: Style, at_cuts: Set<Int>) -> List<Card> {
  require @to <= words.size
  claim division.cover(result, @from, @to) and result.size <= @latest - @earliest
  claim every card in result {
    @latest - @earliest < card.to - card.from or card.is_well_laid_out(words, style.line_length)
  }

  chosen = division.divide(words, @from, @to, style.line_length, at_cuts)
  if chosen.size <= @latest - @earliest { return chosen }

  // There isn't even a frame for each card. Long lines are better than a lost word or a moved
  // anchor.
  [Card { from: @from, split: (@from + @to + 1) / 2, to: @to }]
}

// This is `timing.may_go_to`, for edges that aren't subtitles yet.
spec fn Passage.allows(self, edges: [Int], needs: [Int], i: Int, frame: Int) -> Bool {
  require edges.size == needs.size + 1 and 0 <= i <= needs.size

  timing.is_free(self, needs.size, i)
    and @earliest <= frame <= @latest
    and (i == 0 or frame - edges[i - 1] >= needs[i - 1])
    and (i == needs.size or edges[i + 1] - frame >= needs[i])
}

fn Passage.place_edges(self, needs: [Int], cuts: Set<Int>, reach: Int) -> List<Int> {
  require 1 <= needs.size <= @latest - @earliest
  require needs.all(need => need >= 1)
  claim result.size == needs.size + 1 and sharing.rise(result)
  claim @earliest <= result[0] and result[needs.size] <= @latest
  claim if @is_start_typed { result[0] == @earliest }
  claim if @is_end_typed { result[needs.size] == @latest }

  // If the anchors leave time to read everything, neither sharing nor snapping spoils that.
  claim if needs.sum() <= @latest - @earliest {
    every i in 0..needs.size { result[i + 1] - result[i] >= needs[i] }
  }

  claim every i in 0..=needs.size {
    result[i] == timing.unsnapped(self, needs, i)
      or (cuts.has(result[i])
        and (result[i] - timing.unsnapped(self, needs, i)).abs() <= reach
        and @allows(result, needs, i, result[i]))
  }

  claim every i in 0..=needs.size {
    cuts.has(result[i]) or every cut in cuts {
      (cut - result[i]).abs() > reach or not @allows(result, needs, i, cut)
    }
  }

  (start, end) = @extent(needs.sum())
  snapping.snap(sharing.share(start, end, needs), needs, self, cuts, reach)
}

// The words fill their room, unless an end is open and they'd need under half of it. Then they go
// at an easy pace, and the rest is silence.
fn Passage.extent(self, need: Int) -> (Int, Int) {
  if (@is_start_typed and @is_end_typed) or @latest - @earliest <= 2 * need {
    return (@earliest, @latest)
  }

  easy = need + need / 4
  if @is_end_typed { (@latest - easy, @latest) } else { (@earliest, @earliest + easy) }
}
