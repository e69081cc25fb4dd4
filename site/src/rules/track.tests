// At this pace a character takes two frames to read, so the answers are easy to work out.
const simple = Style { rate: :film, reading_speed: 12, shortest: 10 }

fn timed(text: Str, cuts: [Int] = []) -> List<Text> {
  read = Script(text, simple.rate)
  subtitle(read, cuts, simple).map(each => {
    "{each.start}-{each.end} {each.card.lines(read.words).map(line => line.text).join(" / ")}"
  })
}

expect timed("") == [] and timed("[10] A:\n// Nothing yet") == []

test "the time between two anchors is shared by length" {
  expect timed("[100] aaaaa | bbbbbbbbbb | ccccc [180]")
    == ["100-120 aaaaa", "120-160 bbbbbbbbbb", "160-180 ccccc"]
}

test "a very short line still gets the shortest time" {
  expect timed("[0] a | bbbbbbbbbb [30]") == ["0-10 a", "10-30 bbbbbbbbbb"]
}

test "an open end goes at an easy pace" {
  expect timed("aaaaaaaaaa") == ["0-25 aaaaaaaaaa"]
  expect timed("[100] aaaaaaaaaa") == ["100-125 aaaaaaaaaa"]
  expect timed("aaaaaaaaaa [100]") == ["75-100 aaaaaaaaaa"]
}

test "words run up to the next start, unless it's a long way off" {
  expect timed("[0] aaaaaaaaaa\n[40] b [60]") == ["0-40 aaaaaaaaaa", "40-60 b"]
  expect timed("[0] aaaaaaaaaa\n[41] b [60]") == ["0-25 aaaaaaaaaa", "41-60 b"]
}

expect timed("[0] one [30] two [50] [70] three [99]") == ["0-30 one", "30-50 two", "70-99 three"]

test "an untimed boundary snaps, and a typed one doesn't" {
  expect timed("[10] aaaaa | bbbbb [50]", cuts: [12, 35, 48]) == ["10-35 aaaaa", "35-50 bbbbb"]
  expect timed("[10] aaaaa [30] bbbbb [50]", cuts: [35]) == ["10-30 aaaaa", "30-50 bbbbb"]
  expect timed("[10] aaaaa\n[30] bbbbb [50]", cuts: [27]) == ["10-30 aaaaa", "30-50 bbbbb"]
  expect timed("[10] aaaaa [30]\nbbbbb [50]", cuts: [33]) == ["10-30 aaaaa", "30-50 bbbbb"]
  expect timed("aaaaaaaaaa", cuts: [3, 31]) == ["3-31 aaaaaaaaaa"]
}

test "a snap never leaves a neighbor too short to read" {
  text = "[0] aaaaaaaaaa | bbbbbbbbbb [50]"
  expect timed(text, cuts: [30]) == ["0-30 aaaaaaaaaa", "30-50 bbbbbbbbbb"]
  expect timed(text, cuts: [31]) == ["0-25 aaaaaaaaaa", "25-50 bbbbbbbbbb"]
}

test "anchors hold even with fewer frames than subtitles" {
  expect timed("[10] a | b | c [12]") == ["10-12 a b / c"]
}

test "a subtitle is split at a cut that falls between its clauses" {
  text = "[0] We rowed all night, and the fog never lifted. [120]"
  expect timed(text, cuts: [56]) == ["0-56 We rowed all night,", "56-120 and the fog never lifted."]
  expect timed(text, cuts: [90]) == ["0-120 We rowed all night, / and the fog never lifted."]
}

test "it stays whole if the new boundary couldn't snap" {
  expect timed("[0] We rowed all night, and the fog never lifted. [90]", cuts: [47])
    == ["0-90 We rowed all night, / and the fog never lifted."]
}

test "a pasted space is never a subtitle of its own" {
  blank =
    each("\u{a0}", "\u{2003}", "\u{3000}", "\u{200b}", "\u{feff}", "\u{200e}", "\u{c}", "\u{0}")
  expect timed("[0:01] ANN: Hello there. [0:03]{blank}\n[0:05] BO: Hi. [0:07]")
    == ["24-72 Hello there.", "120-168 Hi."]
}

type Step = say(u8) | speaker(Bool) | start(u8) | end(u8) | bar | empty_line(u8) | blank(u8)

// A script as someone would type it, with the words and times that they meant.
data Typed {
  text: Text = "",
  words: List<Text> = [],
  starts: List<(Int, Int)> = [],
  ends: List<(Int, Int)> = [],
  // Who says each word, and who is speaking now.
  voices: List<Text> = [],
  voice: Text = "",
  // The words that come straight after a bar or an empty line.
  breaks: List<Int> = [],
}

const phrases = [
  "No.", "and the fog never lifted", "Well,", "né à Zürich", "[door slams]", "Is that all?",
  "a-word-that-is-longer-than-some-lines", "we rowed to the far side of the bay.",
]

const blanks = ["", "\t", "\u{a0}", "\u{202f}", "\u{3000}", "\u{200b}", "\u{feff}", " \u{200e} "]

fn type_out(steps: [Step]) -> Typed {
  var typed = Typed {}, frame = 0
  for step in steps {
    if step is :start(later) | :end(later) { frame += Int(later) + 20 }
    match step {
      :say(n) => typed.say(phrases[Int(n) % phrases.size])
      :speaker(is_ann) => {
        typed.voice = if is_ann { "ANN" } else { "BO" }
        typed.text.add("\n{typed.voice}:")
      }
      :bar => typed.force_break("|")
      :empty_line(n) => typed.force_break("\n{blanks[Int(n) % blanks.size]}\n")
      :blank(n) => typed.text.add(blanks[Int(n) % blanks.size])
      :start(_) => {
        typed.starts.push((typed.words.size, frame))
        typed.text.add("\n[{frame}]")
        typed.say("So")
      }
      :end(_) => {
        typed.say("then.")
        typed.text.add("[{frame}]\n")
        typed.ends.push((typed.words.size, frame))
      }
    }

    // This leaves a frame for every word, as long lines would otherwise be allowed.
    frame += 9
  }

  typed
}

fn Typed.say(edit self, phrase: Str) {
  @text.add(" {phrase}")
  for word in phrase.words() {
    @words.push(word)
    @voices.push(@voice)
  }
}

fn Typed.force_break(edit self, mark: Str) {
  @text.add(mark)
  @breaks.push(@words.size)
}

test "what's typed is what's shown, from the text to the lines" (
  steps: List<Step>,
  shots: List<u8>,
  style: Style,
) {
  typed = type_out(steps)
  cuts = List.filled_by(shots.size, i => shots[..i + 1].sum(shot => Int(shot) + 1))
  read = Script(typed.text, style.rate)
  track = subtitle(read, cuts, style)

  lines = track.flat_map(each => each.card.lines(read.words)).map(line => line.text)
  expect lines.map(line => line.trim_prefix("- ")).join(" ") == typed.words.join(" ")
  expect lines.all(line => line.char_count() <= style.line_length or not line.has(' '))
  for start in typed.starts {
    expect track.any(each => (each.card.from, each.start) == start)
  }

  for end in typed.ends { expect track.any(each => (each.card.to, each.end) == end) }
}

test "typed breaks start subtitles, and each line has just its own speaker's words" (
  steps: List<Step>,
  style: Style,
) {
  typed = type_out(steps)
  read = Script(typed.text, style.rate)
  track = subtitle(read, [], style)
  for word in typed.breaks {
    expect word == typed.words.size or track.any(each => each.card.from == word)
  }

  voices = track.flat_map(each => each.card.lines(read.words)).flat_map(line => {
    name: Text = if line.speaker is some(speaker) { read.speakers[speaker] } else { "" }
    List.filled(line.text.trim_prefix("- ").words().list().size, name)
  })

  expect voices == typed.voices
}

test "cuts never make a readable script too fast" (
  steps: List<Step>,
  shots: List<u8>,
  style: Style,
) {
  read = Script(type_out(steps).text, style.rate)
  cuts = List.filled_by(shots.size, i => shots[..i + 1].sum(shot => Int(shot) + 1))
  if can_read(subtitle(read, [], style), read, style) {
    expect can_read(subtitle(read, cuts, style), read, style)
  }
}

fn can_read(track: [Subtitle], read: Script, style: Style) -> Bool {
  track.all(each => {
    said = read.words[each.card.from..each.card.to].map(word => word.text).join(" ")
    frames = each.end - each.start
    frames >= style.shortest
      and said.char_count() * style.rate.per_second <= frames * style.reading_speed
  })
}
