import ./helpers { Outcome, Step, cuts_for, type_out, written }

// At this pace a character takes two frames to read, so the answers are easy to work out.
const simple = Style { rate: :film, reading_speed: 12, shortest: 10 }

fn listed(text: Str, cuts: Str = "") -> List<Text> { Outcome(text, cuts, style: simple).listed() }

expect listed("") == [] and listed("[10] A:\n// Nothing yet") == []

test "the time between two anchors is shared by length" {
  expect listed("[100] aaaaa | bbbbbbbbbb | ccccc [180]")
    == ["100-120 aaaaa", "120-160 bbbbbbbbbb", "160-180 ccccc"]
}

test "a very short line still gets the shortest time" {
  expect listed("[0] a | bbbbbbbbbb [30]") == ["0-10 a", "10-30 bbbbbbbbbb"]
}

test "an open end goes at an easy pace" {
  expect listed("aaaaaaaaaa") == ["0-25 aaaaaaaaaa"]
  expect listed("[100] aaaaaaaaaa") == ["100-125 aaaaaaaaaa"]
  expect listed("aaaaaaaaaa [100]") == ["75-100 aaaaaaaaaa"]
}

test "words run up to the next start, unless it's a long way off" {
  expect listed("[0] aaaaaaaaaa\n[40] b [60]") == ["0-40 aaaaaaaaaa", "40-60 b"]
  expect listed("[0] aaaaaaaaaa\n[41] b [60]") == ["0-25 aaaaaaaaaa", "41-60 b"]
}

expect listed("[0] one [30] two [50] [70] three [99]") == ["0-30 one", "30-50 two", "70-99 three"]

test "an untimed boundary snaps, and a typed one doesn't" {
  expect listed("[10] aaaaa | bbbbb [50]", cuts: "12, 35, 48") == ["10-35 aaaaa", "35-50 bbbbb"]
  expect listed("[10] aaaaa [30] bbbbb [50]", cuts: "35") == ["10-30 aaaaa", "30-50 bbbbb"]
  expect listed("[10] aaaaa\n[30] bbbbb [50]", cuts: "27") == ["10-27 aaaaa", "30-50 bbbbb"]
  expect listed("[10] aaaaa [30]\nbbbbb [50]", cuts: "33") == ["10-30 aaaaa", "33-50 bbbbb"]
  expect listed("aaaaaaaaaa", cuts: "3, 31") == ["3-31 aaaaaaaaaa"]
}

test "a snap never leaves a neighbor too short to read" {
  text = "[0] aaaaaaaaaa | bbbbbbbbbb [50]"
  expect listed(text, cuts: "30") == ["0-30 aaaaaaaaaa", "30-50 bbbbbbbbbb"]
  expect listed(text, cuts: "31") == ["0-25 aaaaaaaaaa", "25-50 bbbbbbbbbb"]
}

test "anchors hold even with fewer frames than subtitles" {
  expect listed("[10] a | b | c [12]") == ["10-12 a b / c"]
}

test "a subtitle is split at a cut that falls between its clauses" {
  text = "[0] We rowed all night, and the fog never lifted. [120]"
  expect listed(text, cuts: "56")
    == ["0-56 We rowed all night,", "56-120 and the fog never lifted."]
  expect listed(text, cuts: "90") == ["0-120 We rowed all night, / and the fog never lifted."]
}

test "it stays whole if the new boundary couldn't snap" {
  expect listed("[0] We rowed all night, and the fog never lifted. [90]", cuts: "47")
    == ["0-90 We rowed all night, / and the fog never lifted."]
}

test "a pasted space is never a subtitle of its own" {
  blank =
    each("\u{a0}", "\u{2003}", "\u{3000}", "\u{200b}", "\u{feff}", "\u{200e}", "\u{c}", "\u{0}")
  expect listed("[0:01] ANN: Hello there. [0:03]{blank}\n[0:05] BO: Hi. [0:07]")
    == ["24-72 Hello there.", "120-168 Hi."]
}

test "what's typed is what's shown, from the text to the lines" (
  steps: List<Step>,
  shots: List<u8>,
  style: Style,
) {
  typed = type_out(steps)
  Outcome { script, scene, .. } = Outcome(typed.text, cuts: written(cuts_for(shots)), style)
  track = scene.subtitles

  lines = track.flat_map(each => each.card.lines(script.words)).map(line => line.text)
  expect lines.map(line => line.trim_prefix("- ")).join(" ") == typed.words.join(" ")
  expect lines.all(line => line.char_count() <= style.line_length or not line.has(' '))
  for start in typed.starts {
    expect track.any(each => (each.card.from, each.start) == start)
  }

  for end in typed.ends { expect track.any(each => (each.card.to, each.end) == end) }
}

test "typed breaks start subtitles, and each line has just its own speaker's words" (
  steps: List<Step>,
  style: Style,
) {
  typed = type_out(steps)
  Outcome { script, scene, .. } = Outcome(typed.text, style: style)
  track = scene.subtitles
  for word in typed.breaks {
    expect word == typed.words.size or track.any(each => each.card.from == word)
  }

  voices = track.flat_map(each => each.card.lines(script.words)).flat_map(line => {
    name: Text = if line.speaker is some(speaker) { script.speakers[speaker] } else { "" }
    List.filled(line.text.trim_prefix("- ").words().list().size, name)
  })

  expect voices == typed.voices
}

test "cuts never make a readable script too fast" (
  steps: List<Step>,
  shots: List<u8>,
  style: Style,
) {
  text = type_out(steps).text
  if can_read(Outcome(text, style: style)) {
    expect can_read(Outcome(text, cuts: written(cuts_for(shots)), style))
  }
}

fn can_read(outcome: Outcome) -> Bool {
  Outcome { script, scene, style, .. } = outcome
  scene.subtitles.all(each => {
    said = script.words[each.card.from..each.card.to].map(word => word.text).join(" ")
    frames = each.end - each.start
    frames >= style.shortest
      and said.char_count() * style.rate.per_second <= frames * style.reading_speed
  })
}

test "the words before a colon are shown, unless they're a name in capitals" {
  line = each(
    "I (like you) said it (twice): no.",
    "אמרתי ל-FBI דבר אחד: לא",
    "我在IBM的时候他说: 不行",
    "HTTP://EXAMPLE.COM",
  )
  expect listed("[0] {line} [99]") == ["0-99 {line}"]
}

test "a speaker's direction isn't shown, even if it's long or has a colon" {
  direction = each("whispering, from the top of the stairs", "to Tom: low")
  expect listed("[0] MARA ({direction}): Come up. [99]") == ["0-99 Come up."]
}

// These are in the page's first limits, where the question needs 37 frames.
test "an end goes back to a cut before the next typed start, if there's still time to read" {
  rest = "ANN: Where were you that night?\n[75] BO: At home. [120]"
  expect Outcome("[35] {rest}", cuts: "72").spans() == [(35, 72), (75, 120)]
  expect Outcome("[36] {rest}", cuts: "72").spans() == [(36, 75), (75, 120)]
  expect Outcome("[35] {rest}", cuts: "72, 75").spans() == [(35, 75), (75, 120)]
  expect Outcome("[35] {rest}", cuts: "72, 76").spans() == [(35, 72), (75, 120)]
}

test "a start goes forward to a cut after a typed end, unless that time is between two words" {
  question = "[24] ANN: Where were you that night?"
  expect Outcome("{question} [72]\nBO: At home, I told you. [120]", cuts: "75").spans()
    == [(24, 72), (75, 120)]
  expect Outcome("{question} [75] At home. [120]", cuts: "72").spans() == [(24, 75), (75, 120)]
}

type Offset = Int where -15 <= it <= 15

test "an edge that meets a neighbor's time takes the nearest cut that leaves time to read" (
  offsets: [Offset; 3],
  spare: Offset,
) {
  (question, room) = ("Where were you that night?", 45 + spare)
  cuts = offsets.map(offset => 100 + offset).sorted()

  end = cuts.filter(cut => 88 <= cut <= 100 and room - (100 - cut) >= 37).max()
  expect Outcome("[{100 - room}] {question}\n[100] Out. [150]", cuts: written(cuts)).spans()
    == [(100 - room, end else 100), (100, 150)]

  start = cuts.filter(cut => 100 <= cut <= 112 and room - (cut - 100) >= 37).min()
  expect Outcome("[50] Well? [100]\n{question} [{100 + room}]", cuts: written(cuts)).spans()
    == [(50, 100), (start else 100, 100 + room)]
}
