import ./scene { Scene }

fn checks_of(text: Str, cuts_text: Str = "") -> List<Check> {
  (read, cut_list) = (Script(text, :film), cuts.read(cuts_text, :film))
  timed = Scene(read, cut_list, Style {})
  find(text, read, cut_list, timed.subtitles, timed.rushes, Style {})
}

// Each caution that says this, and the text that pressing it selects.
fn cautioned(text: Str, saying: Str) -> List<Text> {
  checks_of(text)
    .filter(check => check.severity is :caution and check.message.contains(saying))
    .filter_map(check => check.span.map(span => "{span.text_in(text)}"))
}

type Pick = Int where 0 <= it < 5

data Speech { name: Pick, dressing: Pick, line: Pick }

fn Speech.mark(self) -> Text {
  name = ["ANN", "ANN 2", "OK", "NO! LISTEN TO ME", "ЯНА"][@name]
  ["_:", "_ :", "_ (softly):", "_ (to Bo: low) (V.O.):", "(O.S.) _:"][@dressing].replace("_", name)
}

test "just the names that mark one speech are pointed out" (speeches: [Speech; 6]) {
  // A name in a note or partway along a line marks nobody.
  lines = ["_ so", "_", "| _ né", "_ so\n// ANN: no", "_ so OK: no"]
  text = speeches.map(speech => lines[speech.line].replace("_", speech.mark())).join("\n")
  lone = speeches.filter(speech => speeches.count(other => other.name == speech.name) == 1)
  expect cautioned(text, "name isn't shown") == lone.map(speech => speech.mark())
}
