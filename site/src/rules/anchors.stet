// An anchor is a time that's typed in the script. None is ever moved, so when some contradict each
// other, as few as possible are set aside.
import ./tokens { Span }

// An anchor starts the word after it, ends the word before it, or does both.
pub table Role | starts: Bool | ends: Bool {
  start        | true         | false
  end          | false        | true
  both         | true         | true
}

pub data Anchor { words_before: Int, role: Role, frame: Int, span: Span = Span { from: 0, to: 0 } }

// Words take at least a frame. Two anchors with none between them mark a silence.
pub fn Anchor.can_precede(self, later: Anchor) -> Bool {
  if @words_before == later.words_before {
    return @role is :end and later.role is :start and @frame <= later.frame
  }

  @words_before < later.words_before and @frame < later.frame
}

// It has the words that it starts or ends, and leaves a frame for any that come before it.
pub fn Anchor.fits(self, word_count: Int) -> Bool {
  has_time_before = if @words_before == 0 { @frame >= 0 and not @role.ends } else { @frame > 0 }
  0 <= @words_before <= word_count
    and has_time_before
    and (@words_before < word_count or not @role.starts)
}

pub spec fn are_consistent(anchors: [Anchor], word_count: Int) -> Bool {
  every i in 0..anchors.size {
    anchors[i].fits(word_count) and every j in 0..i { anchors[j].can_precede(anchors[i]) }
  }
}

// The anchors that the subtitles will keep to.
pub fn consistent(typed: [Anchor], word_count: Int) -> List<Anchor> {
  claim are_consistent(result, word_count)
  claim every anchor in result { typed.has(anchor) }
  claim if are_consistent(typed, word_count) { result == typed }

  all = follow(typed, List.filled(typed.size, true), word_count)
  if all.size == typed.size { return all }
  follow(typed, longest_chain(typed, word_count), word_count)
}

// Keeps each wanted anchor that agrees with those kept so far.
fn follow(typed: [Anchor], is_wanted: [Bool], word_count: Int) -> List<Anchor> {
  require is_wanted.size == typed.size
  claim are_consistent(result, word_count)
  claim every anchor in result { typed.has(anchor) }
  claim if are_consistent(typed, word_count) and not is_wanted.has(false) { result == typed }

  var kept = List<Anchor>()
  for index, anchor in typed {
    if not is_wanted[index] or not anchor.fits(word_count) { continue }
    if kept.last() is some(last) and not last.can_precede(anchor) { continue }
    kept.push(anchor)
  }

  kept
}

// Marks the longest run of anchors that agree, so that one slip, such as 10:00 for 0:10, doesn't
// cost all the times after it. A tie goes to the ones that were typed first.
fn longest_chain(typed: [Anchor], word_count: Int) -> List<Bool> {
  var lengths = List.filled(typed.size, 0)
  var previous: List<Int?> = List.filled(typed.size, none)
  for index, anchor in typed {
    if not anchor.fits(word_count) { continue }
    lengths[index] = 1
    for earlier in reverse 0..index {
      // No chain that ends this early can be long enough.
      if earlier + 2 < lengths[index] { break }
      if lengths[earlier] == 0 or not typed[earlier].can_precede(anchor) { continue }
      if lengths[earlier] + 1 >= lengths[index] {
        lengths[index] = lengths[earlier] + 1
        previous[index] = earlier
      }
    }
  }

  var is_in_chain = List.filled(typed.size, false)
  var link: Int? = lengths.find(lengths.max() else 0)
  while link is some(index) {
    is_in_chain[index] = true
    link = previous[index]
  }

  is_in_chain
}
