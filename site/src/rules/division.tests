import ./timebase { Timebase }

fn divided(text: Str, at_cuts: [Int] = []) -> List<Text> {
  words = script.Script(text, Timebase(:film)).words
  chosen = divide(words, 0, words.size, 42, Set.of(at_cuts))
  chosen.map(card => card.lines(words).map(line => line.text).join(" / "))
}

test "a speech is divided at its sentences and clauses" {
  speech = "The ferry stopped running in October, and nobody told the post office. "
    + "They kept sending letters to the island until the shed was full."
  expect divided(speech) == [
    "The ferry stopped running in October, / and nobody told the post office.",
    "They kept sending letters to the island / until the shed was full.",
  ]
}

test "a sentence with no punctuation is divided at its phrases" {
  speech = "I walked along the top of the old sea wall with my brother's dog "
    + "because the road was under two feet of water"
  expect divided(speech) == [
    "I walked along the top of the old sea wall / with my brother's dog",
    "because the road was / under two feet of water",
  ]
}

expect divided("One | two\n\nthree\nfour") == ["One", "two", "three four"]

test "speakers share a card only to save a scrap" {
  expect divided("A: Is the boat in?\nB: No.") == ["- Is the boat in? / - No."]
  expect divided("A: Is the boat in?\nB: Not until six.") == ["Is the boat in?", "Not until six."]
}

test "a cut earns a break between clauses, but not inside a phrase" {
  line = "We rowed all night, and the fog never lifted."
  expect divided(line) == ["We rowed all night, / and the fog never lifted."]
  expect divided(line, at_cuts: [4]) == ["We rowed all night,", "and the fog never lifted."]
  expect divided(line, at_cuts: [6]) == divided(line)
}
