// Writes the timed list out as text.
import ./clock { Rate }
import ./listing { Entry }

pub table Format | label: Str      | file_name: Str {
  srt            | "SRT"           | "subtitles.srt"
  vtt            | "WebVTT"        | "subtitles.vtt"
  list           | "timecode list" | "subtitles.txt"
}

pub fn Format.write(self, entries: [Entry], rate: Rate) -> Text {
  match self {
    :srt => entries.map(entry => cue(entry, rate, ",", text_of(entry))).join("\n")
    :vtt =>
      "WEBVTT\n\n" + entries.map(entry => cue(entry, rate, ".", escape(text_of(entry)))).join("\n")
    :list => entries.map(entry => spot(entry, rate)).join("\n")
  }
}

fn cue(entry: Entry, rate: Rate, decimal_mark: Str, text: Str) -> Text {
  (start, end) =
    (rate.timestamp(entry.start, decimal_mark), rate.timestamp(entry.end, decimal_mark))
  "{entry.number}\n{start} --> {end}\n{text}\n"
}

fn spot(entry: Entry, rate: Rate) -> Text {
  heading =
    "{entry.number}  {rate.timecode(entry.start)}  {rate.timecode(entry.end)}  {entry.speakers}"
  "{heading.trim_end()}\n{text_of(entry)}\n"
}

fn text_of(entry: Entry) -> Text { entry.lines.map(line => line.text).join("\n") }

fn escape(text: Str) -> Text {
  text.replace("&", "&amp;").replace("<", "&lt;").replace(">", "&gt;")
}
