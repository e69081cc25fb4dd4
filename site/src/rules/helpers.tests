// Draws scripts and cuts for the tests, and takes them through the steps that the page does.
import ./checks { Check }
import ./cuts as cut_lists { Cuts }
import ./scene { Scene }
import ./script { Script }
import ./style { Style }
import ./timebase { Timebase }

// What the page works out from a script's text, the text of its cuts and a house style.
pub data Outcome { script: Script, cuts: Cuts, style: Style, scene: Scene }

pub fn Outcome.new(text: Str, cuts: Str = "", style: Style = Style {}) -> Outcome {
  timebase = Timebase(style.rate, start: style.start)
  (script, cut_list) = (Script(text, timebase), cut_lists.read(cuts, timebase))
  Outcome { script, cuts: cut_list, style, scene: Scene(script, cut_list, style) }
}

// Each subtitle's start and end.
pub fn Outcome.spans(self) -> List<(Int, Int)> {
  @scene.subtitles.map(each => (each.start, each.end))
}

// Each subtitle's frames and lines, as in "0-48 Top line / bottom line".
pub fn Outcome.listed(self) -> List<Text> {
  @scene.entries.map(entry => {
    "{entry.start}-{entry.end} {entry.lines.map(line => line.text).join(" / ")}"
  })
}

pub fn Outcome.checks(self) -> List<Check> {
  checks.find(@script, @cuts, @scene.subtitles, @scene.rushes, @style)
}

pub fn Outcome.messages(self) -> List<Text> { @checks().map(check => check.message) }

// The subtitles, and then what Checks says.
pub fn Outcome.shown(self) -> List<Text> { @listed() + @messages() }

// The choice that a number stands for, counting round the list as often as it takes.
pub fn pick<T: Copy>(choices: [T], number: Int) -> T { choices[number % choices.size] }

pub type Step = say(u8) | speaker(Bool) | start(u8) | end(u8) | bar | empty_line(u8) | blank(u8)

// A script as someone would type it, with the words and times that they meant.
pub data Typed {
  text: Text = "",
  words: List<Text> = [],
  starts: List<(Int, Int)> = [],
  ends: List<(Int, Int)> = [],
  // Who says each word, and who is speaking now.
  voices: List<Text> = [],
  voice: Text = "",
  // The words that come straight after a bar or an empty line.
  breaks: List<Int> = [],
}

const phrases = [
  "No.", "and the fog never lifted", "Well,", "né à Zürich", "[door slams]", "Is that all?",
  "a-word-that-is-longer-than-some-lines", "we rowed to the far side of the bay.",
]

const blanks = ["", "\t", "\u{a0}", "\u{202f}", "\u{3000}", "\u{200b}", "\u{feff}", " \u{200e} "]

pub fn type_out(steps: [Step]) -> Typed {
  var typed = Typed {}, frame = 0
  for step in steps {
    if step is :start(later) | :end(later) { frame += Int(later) + 20 }
    match step {
      :say(n) => typed.say(pick(phrases, n))
      :speaker(is_ann) => {
        typed.voice = if is_ann { "ANN" } else { "BO" }
        typed.text.add("\n{typed.voice}:")
      }
      :bar => typed.force_break("|")
      :empty_line(n) => typed.force_break("\n{pick(blanks, n)}\n")
      :blank(n) => typed.text.add(pick(blanks, n))
      :start(_) => {
        typed.starts.push((typed.words.size, frame))
        typed.text.add("\n[{frame}]")
        typed.say("So")
      }
      :end(_) => {
        typed.say("then.")
        typed.text.add("[{frame}]\n")
        typed.ends.push((typed.words.size, frame))
      }
    }

    // This leaves a frame for every word, as long lines would otherwise be allowed.
    frame += 9
  }

  typed
}

fn Typed.say(edit self, phrase: Str) {
  @text.add(" {phrase}")
  for word in phrase.words() {
    @words.push(word)
    @voices.push(@voice)
  }
}

fn Typed.force_break(edit self, mark: Str) {
  @text.add(mark)
  @breaks.push(@words.size)
}

// The frames of the cuts between shots of about these lengths.
pub fn cuts_for(shots: [u8]) -> List<Int> {
  List.filled_by(shots.size, i => shots[..i + 1].sum(shot => Int(shot) + 1))
}

// Cuts as they'd be typed.
pub fn written(frames: [Int]) -> Text { frames.map(frame => "{frame}").join(" ") }

const reel_lines = [
  "TITLE: REEL 1",
  "FCM: NON-DROP FRAME",
  "001  A001  V     C        14:10:00:00 14:10:03:00 01:00:00:00 01:00:03:00",
  "* FROM CLIP NAME: CAFÉ 01:00:01:00",
  "002  S001  AA    C        09:00:00:00 09:00:04:00 01:00:01:12 01:00:05:12",
  "003  A002  AA/V  C        15:00:00:28 15:00:04:28 01:00:03:00 01:00:07:00",
  "004  A002  V     C        15:00:04:28 15:00:04:28 01:00:07:00 01:00:07:00",
  "004  A003  V     D    024 16:00:00:00 16:00:03:00 01:00:07:00 01:00:10:00",
  "005  A004  B     C        17:00:00:00 17:00:02:00 01:00:11:00 01:00:13:00",
]

// An edit list from Windows, in Latin-1.
pub fn reel_edl() -> List<u8> {
  (reel_lines.join("\r\n") + "\r\n").bytes.replace("É", [0xc9])
}
