import ./helpers { Outcome, Step, cuts_for, type_out, written }

test "each format reads back as the typed words, on their subtitles' frames" (
  steps: List<Step>,
  shots: List<u8>,
  format: Format,
) {
  typed = type_out([Step.say(0)][..] + steps)
  scene = Outcome(typed.text, cuts: written(cuts_for(shots))).scene
  exported = format.write(scene.entries, Timebase(:film))

  blocks = exported.trim_prefix("WEBVTT\n\n").split_text("\n\n").list()
  expect blocks.size == scene.subtitles.size
  var shown = List<Text>()
  for index, block in blocks {
    rows = block.lines()
    heading_rows = if format is :list { 1 } else { 2 }
    heading = rows[..heading_rows].join(" ").replace("-->", "")
    fields = heading.words().list()
    expect fields[0] == "{index + 1}"
    expect Timebase(:film).read(fields[1]) == scene.subtitles[index].start
    expect Timebase(:film).read(fields[2]) == scene.subtitles[index].end
    for row in rows[heading_rows..] { shown.push(row.trim_prefix("- ")) }
  }

  expect shown.join(" ") == typed.words.join(" ")
}
