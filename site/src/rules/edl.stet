// Finds the picture's cuts in a CMX 3600 edit list.
import ./clock { Rate }
import ./timecodes { Fault }

// What's wrong with an event.
pub type Flaw = stops_early | missing_time | backward | unreadable(time: Text, fault: Fault)

// Lines are numbered from 1.
pub type Refusal = no_picture | wrong_frame_mode | bad_event(line: Int, flaw: Flaw)

// Its times are in frames from 00:00:00:00. It blends in if it's a dissolve or a wipe.
data Picture { record_in: Int, record_out: Int, blends_in: Bool }

// DOS may end a file with Ctrl+Z, so control characters count as blanks.
const blanks = ascii_set_where(c => c <= ' ')

// The cuts' timecodes. They don't depend on the reel's start, which may not have been set yet.
pub fn read(file: [u8], rate: Rate) -> List<Text> {
  text = file.utf8_lossy().replace("\r\n", "\n").replace("\r", "\n")
  lines = text.lines()
  if says_drop_frame(lines) == not rate.is_drop_frame { fail Refusal.wrong_frame_mode }
  pictures = pictures_in(lines, rate)
  if pictures.is_empty() { fail Refusal.no_picture }
  cuts_of(pictures).map(cut => timecodes.write(cut, rate))
}

fn says_drop_frame(lines: [Str]) -> Bool? {
  mode = try lines.filter_map(line => line.trim_start().strip_prefix("FCM:")).first()
  words = mode.upper_ascii()
  if words.contains("NON") { return false }
  if words.contains("DROP") { true } else { none }
}

fn pictures_in(lines: [Str], rate: Rate) -> List<Picture> {
  var pictures = List<Picture>()
  for index, line in lines {
    found = picture_on(line, rate) catch flaw { fail Refusal.bad_event(index + 1, flaw) }
    if found is some(picture) { pictures.push(picture) }
  }

  pictures
}

fn picture_on(line: Str, rate: Rate) -> Picture? {
  fields = line.split_in(blanks).filter(field => not field.is_empty())
  if not is_number(try fields.first()) { return none }
  [_, _, track, transition, ..] = fields else fail Flaw.stops_early
  blends_in = transition == "D" or transition.strip_prefix("W").map(is_number) == true
  if not (track == "B" or track.has('V')) or not (transition == "C" or blends_in) { return none }

  // All four are counted, or a source time could be taken for a record time that's missing.
  [_, _, from, to] =
    fields[4..].filter(field => field.has(':') or field.has(';')) else fail Flaw.missing_time
  (record_in, record_out) = (record_time(from, rate), record_time(to, rate))
  if record_out < record_in { fail Flaw.backward }
  Picture { record_in, record_out, blends_in }
}

fn is_number(field: Str) -> Bool {
  not field.is_empty() and field.bytes.all(byte => byte.is_digit())
}

fn record_time(field: Str, rate: Rate) -> Int {
  timecodes.read(field, rate) catch fault { fail Flaw.unreadable(field, fault) }
}

fn cuts_of(pictures: [Picture]) -> List<Int> {
  var edges = Set<Int>(), blends = Set<Int>()
  for picture in pictures {
    edges.add(picture.record_in)
    edges.add(picture.record_out)
    if picture.blends_in { blends.add(picture.record_in) }
  }

  edges.keys().filter(frame => not blends.has(frame)).sorted()
}
