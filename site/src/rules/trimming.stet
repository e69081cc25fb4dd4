// Works out how many characters to take off a passage that's too fast to read.
import unicode
import ./division
import ./script { Word }
import ./style { Style }

// Each trial divides the passage again, so a long one has to make do with fewer and larger steps.
// What's been added to the count at least doubles for about this many characters that are tried.
const trial_budget = 200_000

// Two ways to pick the longest word, which are as unlike as can be.
table Habit | counts_punctuation: Bool | starts_at_end: Bool {
  by_width  | true                     | false
  by_letter | false                    | true
}

// While the breaks stay put, taking this many characters off leaves time for every subtitle. They
// can come from any of them, so long as none is trimmed to less than fills the shortest time.
pub spec fn is_enough(trim: Int, lengths: [Int], frames: Int, style: Style) -> Bool {
  every trimmed: List<Int> {
    if wastes_nothing(lengths, trimmed, style) and trimmed.sum() <= lengths.sum() - trim {
      trimmed.sum(length => style.need(length)) <= frames
    }
  }
}

spec fn wastes_nothing(lengths: [Int], trimmed: [Int], style: Style) -> Bool {
  trimmed.size == lengths.size and every i, length in trimmed {
    length == lengths[i]
      or (length < lengths[i]
        and length * style.rate.per_second >= style.shortest * style.reading_speed)
  }
}

// `lengths` has the characters in each of the passage's subtitles. Trimming can move a break, or be
// wasted on a subtitle that's short already. So a count is tried out on the longest words, and
// raised until it works. It's none if only more time would help.
pub fn count(words: [Word], lengths: [Int], frames: Int, style: Style) -> Int? {
  claim if result is some(trim) { is_enough(trim, lengths, frames, style) }

  short = lengths.count(length => is_short(length, style))
  if short == lengths.size or frames < (short + 1) * style.shortest { return none }

  least = excess(lengths, frames, style)
  var trim = least
  loop {
    more = max(
      try excess_after(words, trim, :by_width, frames, style),
      try excess_after(words, trim, :by_letter, frames, style),
    )
    if more <= 0 { return trim }
    trim += max(more, (trim - least) * lengths.sum() / trial_budget)
  }
}

// A subtitle like this would need no less time if it were shorter.
fn is_short(length: Int, style: Style) -> Bool {
  length <= style.shortest * style.reading_speed / style.rate.per_second
}

// The characters that the longer subtitles have to lose between them.
fn excess(lengths: [Int], frames: Int, style: Style) -> Int {
  claim is_enough(result, lengths, frames, style)

  // Time is counted in ticks, so that a frame and a character are both a whole number of them.
  (frame, character) = (style.reading_speed, style.rate.per_second)

  // Each break may cost most of a frame in rounding, or close up and leave a space to read.
  per_break = max(frame - 1, character)
  breaks = max(lengths.count(length => not is_short(length, style)) - 1, 0)
  reading = lengths.sum(length => max(length * character, style.shortest * frame))
  over = (reading + breaks * per_break - frames * frame).ceil_div(character)
  prove ticks_at_most(lengths, style) - over * character < (frames + 1) * frame
  prove every trimmed: List<Int> {
    if wastes_nothing(lengths, trimmed, style) and trimmed.sum() <= lengths.sum() - over {
      trimmed.sum(length => style.need(length)) <= frames
    }
  } by {
    trimming_saves_time(lengths, trimmed, style)
  }

  over
}

spec fn ticks_at_most(lengths: [Int], style: Style) -> Int {
  (frame, character) = (style.reading_speed, style.rate.per_second)
  lengths.sum(length => max(length * character, style.shortest * frame))
    + lengths.count(length => length * character > style.shortest * frame) * (frame - 1)
}

proof fn trimming_saves_time(lengths: [Int], trimmed: [Int], style: Style) {
  require wastes_nothing(lengths, trimmed, style)
  claim trimmed.sum(length => style.need(length)) * style.reading_speed
    <= ticks_at_most(lengths, style) - (lengths.sum() - trimmed.sum()) * style.rate.per_second

  if lengths.size > 0 {
    last = lengths.size - 1
    trimming_saves_time(lengths[..last], trimmed[..last], style)
  }
}

fn excess_after(words: [Word], trim: Int, habit: Habit, frames: Int, style: Style) -> Int? {
  trimmed = try shorten(words, trim, habit)
  cards = division.divide(trimmed, 0, trimmed.size, style.line_length, Set<Int>())
  excess(cards.map(card => card.length(trimmed)), frames, style)
}

// Takes letters off the longest words, until each has only one. Just their lengths change.
fn shorten(words: [Word], trim: Int, habit: Habit) -> List<Word>? {
  var shorter: List<Word> = words, left = trim
  marks = words.map(word => {
    unicode.split_suffix_where(word.text, unicode.is_punctuation_or_symbol).1.char_count()
  })

  sizes = List.filled_by(words.size, i => {
    words[i].length - if habit.counts_punctuation { 0 } else { marks[i] }
  })

  order = List.filled_by(words.size, i => if habit.starts_at_end { words.size - 1 - i } else { i })
  sizes_in_use = Set.of(sizes)

  // These change only as another word's size is reached, so one very long word costs little.
  var longest = List<Int>()
  for size in reverse 2..=(sizes.max() else 0) {
    if sizes_in_use.has(size) { longest = order.filter(i => sizes[i] >= size) }
    for i in longest {
      if left <= 0 { return shorter }
      if shorter[i].length - marks[i] > 1 {
        shorter[i].length -= 1
        left -= 1
      }
    }
  }

  drop_words(shorter, left)
}

// Takes out whole words with their spaces, but never a whole speech or all that's between two bars.
fn drop_words(take words: List<Word>, trim: Int) -> List<Word>? {
  var kept = List<Word>(), left = trim
  for word in take words {
    if left > 0 and not kept.is_empty() and word.join is :space | :new_line {
      left -= word.length + 1
    } else {
      kept.push(word)
    }
  }

  if left <= 0 { kept } else { none }
}
