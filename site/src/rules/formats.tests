import ./helpers { Step, cuts_for, type_out }
import ./script { Script }
import ./style { Style }
import ./track

test "each format reads back as the typed words, on their subtitles' frames" (
  steps: List<Step>,
  shots: List<u8>,
  format: Format,
) {
  typed = type_out([Step.say(0)][..] + steps)
  read = Script(typed.text, Timebase(:film))
  cuts = cuts_for(shots)
  timed = track.subtitle(read, cuts, Style {})
  written = format.write(listing.entries(timed, read, cuts, Style {}), Timebase(:film))

  blocks = written.trim_prefix("WEBVTT\n\n").split_text("\n\n").list()
  expect blocks.size == timed.size
  var shown = List<Text>()
  for index, block in blocks {
    rows = block.lines()
    heading_rows = if format is :list { 1 } else { 2 }
    heading = rows[..heading_rows].join(" ").replace("-->", "")
    fields = heading.words().list()
    expect fields[0] == "{index + 1}"
    expect Timebase(:film).read(fields[1]) == timed[index].start
    expect Timebase(:film).read(fields[2]) == timed[index].end
    for row in rows[heading_rows..] { shown.push(row.trim_prefix("- ")) }
  }

  expect shown.join(" ") == typed.words.join(" ")
}
