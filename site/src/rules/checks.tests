import ./scene { Scene }

fn checks_of(text: Str, cuts_text: Str = "") -> List<Check> {
  (read, cut_list) = (Script(text, Timebase(:film)), cuts.read(cuts_text, Timebase(:film)))
  timed = Scene(read, cut_list, Style {})
  find(text, read, cut_list, timed.subtitles, timed.rushes, Style {})
}

// Each caution that says this, and the text that pressing it selects.
fn cautioned(text: Str, saying: Str) -> List<Text> {
  checks_of(text)
    .filter(check => check.severity is :caution and check.message.contains(saying))
    .filter_map(check => if check.place is :script(span) {
      some("{span.text_in(text)}")
    } else {
      none
    })
}

type Pick = Int where 0 <= it < 5

data Speech { name: Pick, dressing: Pick, line: Pick }

fn Speech.mark(self) -> Text {
  name = ["ANN", "ANN 2", "OK", "NO! LISTEN TO ME", "ЯНА"][@name]
  ["_:", "_ :", "_ (softly):", "_ (to Bo: low) (V.O.):", "(O.S.) _:"][@dressing].replace("_", name)
}

test "just the names that mark one speech are pointed out" (speeches: [Speech; 6]) {
  // A name in a note or partway along a line marks nobody.
  lines = ["_ so", "_", "| _ né", "_ so\n// ANN: no", "_ so OK: no"]
  text = speeches.map(speech => lines[speech.line].replace("_", speech.mark())).join("\n")
  lone = speeches.filter(speech => speeches.count(other => other.name == speech.name) == 1)
  expect cautioned(text, "name isn't shown") == lone.map(speech => speech.mark())
}

// Each word, and the kind of mark that its caution should explain.
const near_misses = [
  ("[1m30]", "time"), ("[0:O5]", "time"), ("[3", "time"), ("[1m30]:", "time"),
  ("\u{200e}[1m30]", "time"), ("//", "note"), ("//Reel:", "note"), ("Voss:", "speaker"),
  ("WARNING:", "speaker"), ("Élise:", "speaker"), ("(low):", "speaker"), ("警官A:", "speaker"),
  ("Bo:\u{200f}", "speaker"), (":", "speaker"), ("thing:", ""), ("été:", ""), ("12:", ""),
  ("\u{200e}so:", ""), ("[door", ""), ("[", ""), ("/", ""), ("http://x", ""), ("A:B", ""),
]

test "each shown word that's like a mark gets one caution, wherever it is" (
  picks: List<(u8, Pick)>,
) {
  places = [" ", "\nso ", "\nANN: ", "\nANN: so | ", "\n// Note: [1m30]\nso "]
  chosen = picks.map(((word, _)) => near_misses[Int(word) % near_misses.size])
  text = "so" + List.filled_by(picks.size, i => "{places[picks[i].1]}{chosen[i].0}").join("")
  for kind in ["time", "note", "speaker"] {
    expect cautioned(text, "This is shown as dialogue. A {kind} goes")
      == chosen.filter(((_, like)) => like == kind).map(((word, _)) => "{word}")
  }

  expect cautioned(text, "shown as dialogue").size == chosen.count(((_, like)) => like != "")
}

// Each cut, whether it ends with a digit, and whether it starts with just three.
const written_cuts = [
  ("7", true, false), ("48", true, false), ("200", true, true), ("1450", true, false),
  ("200f", false, true), ("0:12,500", true, false), ("100,5s", false, true),
  ("00:00:01:12", true, false),
]

test "a list gets one caution if any comma between its cuts could group digits" (
  picks: [(u8, Pick); 3],
) {
  chosen = picks.map(((cut, _)) => written_cuts[Int(cut) % written_cuts.size])
  gaps = picks.map(((_, gap)) => [",", ", ", " ,", ",,", "\n"][gap])
  text = List.filled_by(3, i => "{gaps[i]}{chosen[i].0}").join("")
  is_doubtful = [1, 2].any(i => chosen[i - 1].1 and gaps[i] == "," and chosen[i].2)
  found = checks_of("", cuts_text: text).map(check => check.severity.name).join(" ")
  expect found == if is_doubtful { "caution" } else { "" }
}

test "the cuts that a subtitle crosses are named as they're written" {
  (listed, named) = each(
    ("30", "the cut at frame 30"),
    ("40 30", "the cuts at frames 30, 40"),
    ("30f 30", "the cut at 30f"),
    ("40 00:00:01:06", "the cuts at 00:00:01:06, 40"),
  )
  expect checks_of("[24] Hello. [48]", cuts_text: listed).map(check => check.message)
    == ["This subtitle stays up across {named}."]
}
