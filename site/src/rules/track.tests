// At this pace a character takes two frames to read, so the answers are easy to work out.
const simple = Style { rate: :film, reading_speed: 12, shortest: 10 }

fn timed(text: Str, cuts: [Int] = []) -> List<Text> {
  read = Script(text, simple.rate)
  subtitle(read, cuts, simple).map(each => {
    "{each.start}-{each.end} {each.card.lines(read.words).map(line => line.text).join(" / ")}"
  })
}

expect timed("") == [] and timed("[10] A:\n// Nothing yet") == []

test "the time between two anchors is shared by length" {
  expect timed("[100] aaaaa | bbbbbbbbbb | ccccc [180]")
    == ["100-120 aaaaa", "120-160 bbbbbbbbbb", "160-180 ccccc"]
}

test "a very short line still gets the shortest time" {
  expect timed("[0] a | bbbbbbbbbb [30]") == ["0-10 a", "10-30 bbbbbbbbbb"]
}

test "an open end goes at an easy pace" {
  expect timed("aaaaaaaaaa") == ["0-25 aaaaaaaaaa"]
  expect timed("[100] aaaaaaaaaa") == ["100-125 aaaaaaaaaa"]
  expect timed("aaaaaaaaaa [100]") == ["75-100 aaaaaaaaaa"]
}

test "words run up to the next start, unless it's a long way off" {
  expect timed("[0] aaaaaaaaaa\n[40] b [60]") == ["0-40 aaaaaaaaaa", "40-60 b"]
  expect timed("[0] aaaaaaaaaa\n[41] b [60]") == ["0-25 aaaaaaaaaa", "41-60 b"]
}

expect timed("[0] one [30] two [50] [70] three [99]") == ["0-30 one", "30-50 two", "70-99 three"]

test "an untimed boundary snaps, and a typed one doesn't" {
  expect timed("[10] aaaaa | bbbbb [50]", cuts: [12, 35, 48]) == ["10-35 aaaaa", "35-50 bbbbb"]
  expect timed("[10] aaaaa [30] bbbbb [50]", cuts: [35]) == ["10-30 aaaaa", "30-50 bbbbb"]
  expect timed("[10] aaaaa\n[30] bbbbb [50]", cuts: [27]) == ["10-30 aaaaa", "30-50 bbbbb"]
  expect timed("[10] aaaaa [30]\nbbbbb [50]", cuts: [33]) == ["10-30 aaaaa", "30-50 bbbbb"]
  expect timed("aaaaaaaaaa", cuts: [3, 31]) == ["3-31 aaaaaaaaaa"]
}

test "a snap never leaves a neighbor too short to read" {
  text = "[0] aaaaaaaaaa | bbbbbbbbbb [50]"
  expect timed(text, cuts: [30]) == ["0-30 aaaaaaaaaa", "30-50 bbbbbbbbbb"]
  expect timed(text, cuts: [31]) == ["0-25 aaaaaaaaaa", "25-50 bbbbbbbbbb"]
}

test "anchors hold even with fewer frames than subtitles" {
  expect timed("[10] a | b | c [12]") == ["10-12 a b / c"]
}
