import ./checks
import ./timebase { Timebase }

// Each subtitle's frames and lines, and then what Checks says.
fn outcome(text: Str, style: Style = Style {}) -> List<Text> {
  (read, no_cuts) = (Script(text, Timebase(style.rate)), cuts.read("", Timebase(style.rate)))
  timed = Scene(read, no_cuts, style)
  found = checks.find(text, read, no_cuts, timed.subtitles, timed.rushes, style)
  listed = timed.entries.map(entry => {
    "{entry.start}-{entry.end} {entry.lines.map(line => line.text).join(" / ")}"
  })

  listed + found.map(check => check.message)
}

test "closing punctuation after a time stays with its word" {
  expect outcome("[0] I was at home [96].") == ["0-96 I was at home."]
  expect outcome("[0] \"I was at home [96].\"\n[120] Really?", style: Style { gap: 2 })
    == ["0-96 \"I was at home.\"", "120-145 Really?"]
  expect outcome("[0] I was at home [48], and then I left. [120]")
    == ["0-48 I was at home,", "48-120 and then I left."]
}

test "punctuation that leads into a word, or has none before it on its line, isn't moved" {
  expect outcome("[0] Well. [48]...and then I left. [120]")
    == ["0-48 Well.", "48-120 ...and then I left."]
  expect outcome("[0] Well.\n[48]... [120]") == ["0-25 Well.", "48-120 ..."]
}
