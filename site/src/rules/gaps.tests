import ./helpers { Outcome, Step, cuts_for, type_out, written }
import ./track

// In the page's first limits, these need 22 and 20 frames.
const question = "Where were you?"
const answer = "I was at home."

fn spaced(text: Str, gap: style.Gap = 2, cuts: Str = "") -> List<(Int, Int)> {
  Outcome(text, cuts, style: Style { gap }).spans()
}

test "the gap comes off the end of the earlier subtitle" {
  text = "[0] {question} | {answer} [96]"
  expect spaced(text) == [(0, 48), (50, 96)] and spaced(text, gap: 0) == [(0, 50), (50, 96)]
  expect spaced("[0] {question} | {answer} | All night long? [144]")
    == [(0, 48), (50, 93), (95, 144)]
}

test "the later one still comes in on its cut" {
  text = "[0] {question} | {answer} [96]"
  expect spaced(text, cuts: "55") == [(0, 53), (55, 96)]
  expect spaced(text, gap: 12, cuts: "55") == [(0, 43), (55, 96)]
}

test "a silence counts toward the gap" {
  expect spaced("[0] {question}\n[40] {answer}") == [(0, 38), (40, 65)]
  expect spaced("[0] {question}\n[50] {answer}") == [(0, 27), (50, 75)]
  expect spaced("[0] {question}\n[40] {answer}", cuts: "39") == [(0, 38), (40, 65)]
  expect spaced("[0] {question}\n[40] {answer}", cuts: "37") == [(0, 37), (40, 65)]
}

expect spaced("") == [] and spaced("[0] {question}", gap: 12) == [(0, 27)]

test "a typed end stays, and so does the start after it" {
  expect spaced("[0] {question} [48] {answer} [96]") == [(0, 48), (48, 96)]
  expect spaced("[0] {question} [48]\n[49] {answer} [96]") == [(0, 48), (49, 96)]
  expect spaced("[0] {question} [48]\n{answer} [80]") == [(0, 48), (48, 80)]
}

test "a subtitle that can be read gives only what it can spare" {
  (start, end) = each((22, 22), (23, 22), (24, 22), (25, 23))
  expect spaced("[0] {question}\n[{start}] {answer} [96]") == [(0, end), (start, 96)]
}

test "so a snap still leaves both neighbors long enough to read" {
  expect spaced("[0] {question} | {answer} [60]", cuts: "23") == [(0, 22), (23, 60)]
}

test "one that's too fast already gives all but a frame" {
  (start, end) = each((21, 19), (3, 1), (2, 1), (1, 1))
  expect spaced("[0] {question}\n[{start}] {answer} [96]") == [(0, end), (start, 96)]
}

// The model pulls each end back a frame at a time, as the editor used to.
test "the subtitles are those with no gap, pulled back by hand" (
  steps: List<Step>,
  shots: List<u8>,
  style: Style,
) {
  (typed, cuts) = (type_out(steps), cuts_for(shots))
  outcome = Outcome(typed.text, cuts: written(cuts), style)
  var pulled = track.without_gaps(outcome.script, cuts, Style { ..style, gap: 0 })
  for i in 1..pulled.size {
    next_start = pulled[i].start
    edit earlier = pulled[i - 1]
    if typed.ends.any(((word, _)) => word == earlier.card.to) { continue }
    length = typed.words[earlier.card.from..earlier.card.to].join(" ").char_count()
    while next_start - earlier.end < style.gap {
      frames = earlier.end - earlier.start
      if frames == 1 or can_read(length, frames, style) != can_read(length, frames - 1, style) {
        break
      }

      earlier.end -= 1
    }
  }

  expect outcome.scene.subtitles == pulled
}

fn can_read(length: Int, frames: Int, style: Style) -> Bool {
  frames >= style.shortest and length * style.rate.per_second <= frames * style.reading_speed
}
