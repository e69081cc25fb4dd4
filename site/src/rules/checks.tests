import ./helpers { Outcome, Step, cuts_for, pick, type_out, written }

// Each caution that says this, and the text that pressing it selects.
fn cautioned(text: Str, saying: Str) -> List<Text> {
  Outcome(text)
    .checks()
    .filter(check => check.severity is :caution and check.message.contains(saying))
    .filter_map(check => if check.place is :script(span) {
      some("{span.text_in(text)}")
    } else {
      none
    })
}

type Pick = Int where 0 <= it < 5

data Speech { name: Pick, dressing: Pick, line: Pick }

fn Speech.mark(self) -> Text {
  name = ["ANN", "ANN 2", "OK", "NO! LISTEN TO ME", "ЯНА"][@name]
  ["_:", "_ :", "_ (softly):", "_ (to Bo: low) (V.O.):", "(O.S.) _:"][@dressing].replace("_", name)
}

test "just the names that mark one speech are pointed out" (speeches: [Speech; 6]) {
  // A name in a note or partway along a line marks nobody.
  lines = ["_ so", "_", "| _ né", "_ so\n// ANN: no", "_ so OK: no"]
  text = speeches.map(speech => lines[speech.line].replace("_", speech.mark())).join("\n")
  lone = speeches.filter(speech => speeches.count(other => other.name == speech.name) == 1)
  expect cautioned(text, "name isn't shown") == lone.map(speech => speech.mark())
}

// Each word, and the kind of mark that its caution should explain.
const near_misses = [
  ("[1m30]", "time"), ("[0:O5]", "time"), ("[3", "time"), ("[1m30]:", "time"),
  ("\u{200e}[1m30]", "time"), ("//", "note"), ("//Reel:", "note"), ("Voss:", "speaker"),
  ("WARNING:", "speaker"), ("Élise:", "speaker"), ("(low):", "speaker"), ("警官A:", "speaker"),
  ("Bo:\u{200f}", "speaker"), (":", "speaker"), ("thing:", ""), ("été:", ""), ("12:", ""),
  ("\u{200e}so:", ""), ("[door", ""), ("[", ""), ("/", ""), ("http://x", ""), ("A:B", ""),
]

test "each shown word that's like a mark gets one caution, wherever it is" (
  picks: List<(u8, Pick)>,
) {
  places = [" ", "\nso ", "\nANN: ", "\nANN: so | ", "\n// Note: [1m30]\nso "]
  chosen = picks.map(((word, _)) => pick(near_misses, word))
  text = "so" + List.filled_by(picks.size, i => "{places[picks[i].1]}{chosen[i].0}").join("")
  for kind in ["time", "note", "speaker"] {
    expect cautioned(text, "This is shown as dialogue. A {kind} goes")
      == chosen.filter(((_, like)) => like == kind).map(((word, _)) => "{word}")
  }

  expect cautioned(text, "shown as dialogue").size == chosen.count(((_, like)) => like != "")
}

// Each cut, whether it ends with a digit, and whether it starts with just three.
const written_cuts = [
  ("7", true, false), ("48", true, false), ("200", true, true), ("1450", true, false),
  ("200f", false, true), ("0:12,500", true, false), ("100,5s", false, true),
  ("00:00:01:12", true, false),
]

test "a list gets one caution if any comma between its cuts could group digits" (
  picks: [(u8, Pick); 3],
) {
  chosen = picks.map(((cut, _)) => pick(written_cuts, cut))
  separators = picks.map(((_, n)) => [",", ", ", " ,", ",,", "\n"][n])
  text = List.filled_by(3, i => "{separators[i]}{chosen[i].0}").join("")
  is_doubtful = [1, 2].any(i => chosen[i - 1].1 and separators[i] == "," and chosen[i].2)
  found = Outcome("", cuts: text).checks().map(check => check.severity.name).join(" ")
  expect found == if is_doubtful { "caution" } else { "" }
}

test "the cuts that a subtitle crosses are named as they're written" {
  (listed, named) = each(
    ("30", "the cut at frame 30"),
    ("40 30", "the cuts at frames 30, 40"),
    ("30f 30", "the cut at 30f"),
    ("40 00:00:01:06", "the cuts at 00:00:01:06, 40"),
  )
  expect Outcome("[24] Hello. [48]", cuts: listed).messages()
    == ["This subtitle stays up across {named}."]
}

test "a gap that's whole needs no look" {
  (text, listed, gap): (Str, Str, style.Gap) = each(
    ("[0] Where were you? | I was at home. [96]", "", 2),
    ("[0] Where were you? | I was at home. [96]", "55", 2),
    ("[0] Where were you? | I was at home. [96]", "55", 12),
    ("[0] Where were you? | I was at home. | All night long? [144]", "", 2),
    ("[0] Where were you?\n[40] I was at home.", "", 2),
    ("[0] Where were you?\n[50] I was at home.", "", 2),
    ("[0] Where were you? [48]\n[50] I was at home.", "", 2),
    ("[0] Where were you? [48] I was at home.", "", 0),
  )
  expect Outcome(text, cuts: listed, style: Style { gap }).checks().is_empty()
}

test "a short gap's caution gives its frames, and the reason" {
  (times, frames, reason) = each(
    ("[48]", "0 frames", "its end is typed"),
    ("[48]\n[50]", "2 frames", "its end is typed"),
    ("\n[23]", "1 frame", "it needs all its time to be read"),
    ("\n[2]", "1 frame", "it lasts only a frame"),
  )
  found = Outcome("[0] Where were you? {times} I was at home.", style: Style { gap: 3 }).checks()
  expect found.filter(check => check.severity is :caution).map(check => check.message)
    == ["This subtitle has {frames} between it and the next, not 3, since {reason}."]
}

test "each pair in the list that's closer than the gap gets one caution, and no other does" (
  steps: List<Step>,
  shots: List<u8>,
  style: Style,
) {
  outcome = Outcome(type_out(steps).text, cuts: written(cuts_for(shots)), style)
  (script, scene) = (outcome.script, outcome.scene)
  var close = List<(Int?, Place)>()
  for i in 1..scene.entries.size {
    (between, card) =
      (scene.entries[i].start - scene.entries[i - 1].end, scene.subtitles[i - 1].card)
    words = Span { from: script.words[card.from].span.from, to: script.words[card.to - 1].span.to }
    if between < style.gap { close.push((between, :script(words))) }
  }

  found = outcome.checks()
    .filter(check => check.severity is :caution and check.message.contains("and the next"))
  expect found.map(check => (check.message.words().list()[3].to_int(), check.place)) == close
}

test "a subtitle lingers from the first frame past seven seconds" {
  expect Outcome("[0] Fine. [168]").checks().is_empty()
  expect Outcome("[0] Fine. [169]").checks().map(check => (check.severity, check.message)) == [
    (:caution, "This subtitle lingers for 7 seconds. If there's a silence here, type its times."),
  ]
}
