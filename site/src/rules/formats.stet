// Writes the timed list out as text.
import ./cards { Line }
import ./clock { Rate }
import ./listing { Entry }
import ./timebase { Timebase }

pub table Format | label: Str      | file_name: Str  | preamble: Str {
  srt            | "SRT"           | "subtitles.srt" | ""
  vtt            | "WebVTT"        | "subtitles.vtt" | "WEBVTT\n\n"
  list           | "timecode list" | "subtitles.txt" | ""
}

spec fn escaped(text: [u8]) -> [u8] {
  text.flat_map(byte => match byte {
    '&' => "&amp;".bytes
    '<' => "&lt;".bytes
    '>' => "&gt;".bytes
    else => [byte]
  })
}

// Each of the lines on a row of its own. Only WebVTT changes any character.
spec fn Format.rows(self, lines: [Line]) -> [u8] {
  lines.flat_map(line => (if self is :vtt { escaped(line.text) } else { line.text.bytes }) + "\n")
}

pub fn Format.write(self, entries: [Entry], timebase: Timebase) -> Text {
  // Every line is written once, in order, under its own subtitle's heading.
  claim result
    == @preamble + entries.map(entry => @heading(entry, timebase) + @rows(entry.lines)).join("\n")

  @preamble + entries.map(entry => @heading(entry, timebase) + @text_of(entry.lines)).join("\n")
}

fn Format.heading(self, entry: Entry, timebase: Timebase) -> Text {
  match self {
    :srt => cue(entry, timebase.rate, ",")
    :vtt => cue(entry, timebase.rate, ".")
    :list => spot(entry, timebase)
  }
}

fn cue(entry: Entry, rate: Rate, decimal_mark: Str) -> Text {
  (start, end) =
    (rate.timestamp(entry.start, decimal_mark), rate.timestamp(entry.end, decimal_mark))
  "{entry.number}\n{start} --> {end}\n"
}

fn spot(entry: Entry, timebase: Timebase) -> Text {
  (start, end) = (timebase.timecode(entry.start), timebase.timecode(entry.end))
  row = "{entry.number}  {start}  {end}  {entry.speakers}"
  "{row.trim_end()}\n"
}

fn Format.text_of(self, lines: [Line]) -> Text {
  claim result == @rows(lines)

  var text = ""
  for line in lines {
    if self is :vtt { text.add(escape(line.text)) } else { text.add(line.text) }
    text.add("\n")
  }

  text
}

fn escape(text: Str) -> Text {
  claim result == escaped(text)

  var bytes = List<u8>()
  for byte in text.bytes {
    match byte {
      '&' => bytes.extend("&amp;")
      '<' => bytes.extend("&lt;")
      '>' => bytes.extend("&gt;")
      else => bytes.push(byte)
    }
  }

  bytes.utf8() else panic("only ASCII was replaced")
}

// An export is just headings and lines, so the start changes nothing in SRT or WebVTT.
pub proof fn only_the_list_has_the_start(
  format: Format,
  entry: Entry,
  one: Timebase,
  other: Timebase,
) {
  require format is not :list and one.rate == other.rate
  claim format.heading(entry, one) == format.heading(entry, other)
}
