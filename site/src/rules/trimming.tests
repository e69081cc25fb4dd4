import random
import ./helpers { Outcome, written }
import ./pace { Rush }

// The rush in a speech that's given this many frames, if it's too fast.
fn rush_in(speech: Str, frames: Int, cuts: Str = "", style: Style = Style {}) -> Rush? {
  Outcome("[0] {speech} [{frames}]", cuts, style).scene.rushes.first()
}

fn label_for(speech: Str, frames: Int) -> Text? { (try rush_in(speech, frames)).label() }

// 17 and 17 would fit, but 16 and 18 take 23 and 26 frames.
test "the count allows for rounding, wherever the characters come from" {
  expect label_for("{"x".repeat(20)} | {"x".repeat(20)}", 48) == "trim 7"
}

// The second subtitle is 2 over, but 8 letters come off one that has the shortest time.
test "the count allows for letters that are wasted on a short subtitle" {
  expect label_for("Absolutely | We had to row out to the old red buoy", 70) == "trim 10"
}

test "a speech may have to lose whole words" {
  expect label_for("we go on and on and on and on and on and on and on", 24) == "trim 33"
}

test "there's no count if it would take a whole subtitle" {
  expect label_for("No. | Yes. | {"x".repeat(40)}", 59) == "too brief"
  expect label_for("No. | Yes. | {"x".repeat(40)}", 60) == "trim 26"
  expect label_for("{"x".repeat(40)} | {"x".repeat(40)}", 39) == "too brief"
}

// That's 3,599 characters, and 100 seconds hold 1,700.
expect label_for("We rowed all night in the grey fog. ".repeat(100), 2400) == "trim 1899"

const sentences = [
  "No.",
  "Absolutely.",
  "Somebody had to.",
  "Unbelievable, really.",
  "You kept the light on.",
  "Did you read my letters?",
  "Well, you can stay until morning.",
  "They all arrived on the same morning.",
  "We rowed all night, and the fog never lifted.",
  "The ferry stopped running in October, and nobody told the post office.",
  "I walked along the top of the old sea wall because the road was under two feet of water.",
  "All these years, with no ships coming and nobody paying you, you climbed those stairs.",
]

const joins = [" ", " ", " ", " \n", " | ", " \nA: ", " \nB: "]
const punctuation = ascii_set(".,?|:\n")

data Sentence { join: Int, text: Int } where 0 <= join < 7 and 0 <= text < 12
type Speech = List<Sentence> where 1 <= it.size <= 5
type Percent = Int where 50 <= it < 100

fn typed(speech: [Sentence]) -> Text {
  speech.map(sentence => "{joins[sentence.join]}{sentences[sentence.text]}").join("")
}

fn size_by_eye(word: Str, habit: Habit) -> Int {
  letters = word.trim_chars(punctuation).size
  if letters < 2 { 0 } else if habit is :by_width { word.trim().size } else { letters }
}

// Takes a letter at a time from whichever word is then the longest, as an editor might.
fn trimmed_by_hand(speech: Str, trim: Int, habit: Habit) -> Text? {
  var words = speech.split(' ').list().map(word => "{word}")
  var sizes = words.map(word => size_by_eye(word, habit))
  for _ in 0..trim {
    longest = try sizes.max()
    if longest == 0 { return none }
    at = try if habit is :by_width {
      sizes.find(longest)
    } else {
      sizes.find_last_where(size => size == longest)
    }

    letters = "{words[at].trim_chars(punctuation)}"
    words[at] = words[at].replace(letters, letters[1..])
    sizes[at] = size_by_eye(words[at], habit)
  }

  words.join(" ")
}

// Every small letter is an x here, so that losing one never turns a word into a conjunction.
fn masked(speech: [Sentence]) -> Text {
  typed(speech).char_list().map(c => if c is 'a'..='z' { "x" } else { "{c}" }).join("")
}

test "taking the count off the longest words clears the mark" (
  speech: Speech,
  percent: Percent,
  cuts: List<u8>,
  style: Style,
  habit: Habit,
) {
  text = masked(speech)
  frames = 1 + text.size * style.rate.per_second * percent / (100 * style.reading_speed)
  shots = written(cuts.map(cut => Int(cut)))
  trim = rush_in(text, frames, cuts: shots, style)?.trim else return
  expect trim >= 1

  shorter = trimmed_by_hand(text, trim, habit) else return
  expect rush_in(shorter, frames, cuts: shots, style) is none
}

test "the count clears the mark from a long passage too" (
  seed: u64,
  percent: Percent,
  habit: Habit,
) {
  set_time_limit(120s)
  var rng = random.new(seed)
  text = masked(List.filled_by(25 + rng.below(40), _ => Sentence {
    join: rng.below(7),
    text: rng.below(12),
  }))

  frames = text.size * 24 * percent / 1700
  trim = rush_in(text, frames)?.trim else return
  shorter = trimmed_by_hand(text, trim, habit) else return
  expect rush_in(shorter, frames) is none
}

// In English a changed word can move a break, which no count can foresee.
test "the count is seldom short for English, and seldom far over" {
  set_time_limit(120s)
  var rng = random.new(5), tried = 0, short = 0, far_over = 0
  while tried < 300 {
    text = typed(List.filled_by(1 + tried % 5, _ => Sentence {
      join: rng.below(7),
      text: rng.below(12),
    }))

    frames = 1 + text.size * 24 * (60 + rng.below(40)) / 1700
    trim = rush_in(text, frames)?.trim else continue
    shorter = trimmed_by_hand(text, trim, :by_width) else continue
    less_so = trimmed_by_hand(text, max(trim - 5, 0), :by_width) else panic("more came off already")
    tried += 1
    if rush_in(shorter, frames) is not none { short += 1 }
    if rush_in(less_so, frames) is none { far_over += 1 }
  }

  expect short <= 1 and far_over <= 6
}

test "the count clears a minute of dialogue between two times" {
  text =
    "Absolutely | We had to row out to the old red buoy ".repeat(22).replace("buoy A", "buoy | A")
  trim = rush_in(text, 1540)?.trim else panic("it's too fast")
  shorter = trimmed_by_hand(text, trim, :by_width) else panic("it has letters to spare")
  expect rush_in(shorter, 1540) is none
}
