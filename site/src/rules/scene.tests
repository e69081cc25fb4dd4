import ./helpers { Outcome, pick, written }
import ./markup
import ./tokens { Span }

test "closing punctuation after a time stays with its word" {
  expect Outcome("[0] I was at home [96].").shown() == ["0-96 I was at home."]
  expect Outcome("[0] \"I was at home [96].\"\n[120] Really?", style: Style { gap: 2 }).shown()
    == ["0-96 \"I was at home.\"", "120-145 Really?"]
  expect Outcome("[0] I was at home [48], and then I left. [120]").shown()
    == ["0-48 I was at home,", "48-120 and then I left."]
}

test "punctuation that leads into a word, or has none before it on its line, isn't moved" {
  expect Outcome("[0] Well. [48]...and then I left. [120]").shown()
    == ["0-48 Well.", "48-120 ...and then I left."]
  expect Outcome("[0] Well.\n[48]... [120]").shown() == ["0-25 Well.", "48-120 ..."]
}

type Run = List<u8> where 1 <= it.size <= 3

// Some words, their time and their closing punctuation, and what comes next.
data Ending { words: u8, time: u8, marks: Run, then: u8 }

fn Ending.typed(self, frame: Int, is_time_first: Bool) -> Text {
  words = pick(
    ["No", "né à Zürich", "and on we rowed to the far side of the bay with Dr", "so, OK", "Oh!"],
    @words,
  )

  // The last two are struck out, so the words on each side of them can share a subtitle.
  time = pick([" [{frame}]", "[{frame}]", "\u{a0}[ {frame} ]", " [0]", " [1:75]"], @time)
  closers = ".,;:!?…)\"'“”‘’«»‹›」』".char_list()
  marks = @marks.map(n => "{pick(closers, n)}").join("")
  then = pick([" ", "\t", "|", "\n", "\u{a0}\n", "\nBO: ", " [{frame + 5}] "], @then)
  if is_time_first { words + time + marks + then } else { words + marks + time + then }
}

test "closing punctuation gives the same subtitles and checks on either side of a time" (
  endings: List<(Ending, u8)>,
  style: Style,
) {
  var after = "[0] ", before = "[0] ", frame = 0
  for (ending, frames) in endings {
    frame += Int(frames) + 6
    after.add(ending.typed(frame, true))
    before.add(ending.typed(frame, false))
  }

  expect Outcome(after, style: style).shown() == Outcome(before, style: style).shown()
}

test "a speaker's name isn't shown when a digit follows its colon" {
  mark = each("BO:", "BO (quietly):")
  expect Outcome("[0] ANN: Ready?\n{mark}10 minutes.\nANN: Good.\nBO: Yes. [120]").shown()
    == ["0-68 - Ready? / - 10 minutes.", "68-120 - Good. / - Yes."]
}

test "a colon between two digits is dialogue" {
  line = each("AT 10:30 we left.", "COP 2:10 minutes.")
  expect Outcome("[0] {line} [96]").shown() == ["0-96 {line}"]
}

// This has no time limit of its own, so the usual limit on a test's steps is what holds it.
test "a feature whose end is mistyped is one subtitle that's too brief, with no long wait" {
  (lines, end, frames) = each((1000, "0:40", 960), (2000, "1:20", 1920))
  talk = "\nANN: Where were you on the night of the storm?\nBO: I was at home with my mother and the dog."
  text = "[0] {talk.repeat(lines / 2).trim()} [{end}]"
  outcome = Outcome(text, cuts: written(List.filled_by(lines * 4 / 5, i => 72 * (i + 1))))
  expect outcome.spans() == [(0, frames)]
  expect outcome.scene.rushes.map(rush => rush.label()) == ["too brief"]

  marked = markup.rows(text, outcome.script, outcome.scene)
  expect marked.size == lines and marked[lines / 2].start == frames / 2
}

test "directions before a name make another speaker, but count as the same name in Checks" {
  outcome = Outcome("[0] ANN: Where were you?\n(O.S.) ANN: Hello? [96]")
  expect outcome.shown() == ["0-96 - Where were you? / - Hello?"]
  expect outcome.scene.entries.map(entry => entry.speakers) == ["ANN / (O.S.) ANN"]
}

test "a colon after a time joins its word, and makes no speaker" {
  outcome = Outcome("[0] ANN [0:05]: Hi")
  expect outcome.listed() == ["0-120 ANN:", "120-145 Hi"] and outcome.script.speakers.is_empty()
  expect outcome.checks().map(check => (check.severity, check.place))
    == [(:caution, :script(Span { from: 4, to: 7 }))]
  expect outcome.messages()[0].starts_with("This is shown as dialogue. A speaker goes")
}

test "the frames to add are counted for the breaks that there's time for" {
  expect Outcome("[0] Yes. | No. | Yes. [2]").shown()
    == ["0-2 Yes. No. / Yes.", "Too brief to read. Give it 18 more frames."]
  expect Outcome("[0] Yes. | No. | Yes. [20]").shown()
    == ["0-7 Yes.", "7-14 No.", "14-20 Yes.", "Too brief to read. Give it 40 more frames."]
  expect Outcome("[0] Yes. | No. | Yes. [60]").shown() == ["0-20 Yes.", "20-40 No.", "40-60 Yes."]
}
