// Finds the picture's cuts in a CMX 3600 edit list.
import ./clock { Rate }
import ./timebase { Timebase }
import ./timecodes { Fault }

// What's wrong with an event.
pub type Flaw = stops_early | missing_time | backward | unreadable(time: Text, fault: Fault)

// Lines are numbered from 1.
pub type Refusal = no_picture | wrong_frame_mode | bad_event(line: Int, flaw: Flaw)

// An event is a line that has these fields, with blanks between them:
//
//   number  reel    track  transition  length  source in and out        record in and out
//   004     TAPE 2  V      D           024     16:00:00:00 16:00:03:00  01:00:07:00 01:00:10:00
//
// The length may be missing. The reel's name may have any number of words, or none, and they may
// look like the other fields. So the transition is the last that comes before the timecodes, the
// track is the field before it, and the times come after it.
data Event { track: Track, effect: Effect, times: List<Str> }

// Any field that's before a transition is a track, however it's spelled. Without a transition, only
// a standard spelling shows that a field is one.
data Track { has_picture: Bool, is_standard: Bool }

// It takes up the fields from..to of its line.
data Transition { effect: Effect, from: Int, to: Int }

// A dissolve or a wipe blends. The picture under a key comes in on a cut, and the key is a title.
type Effect = cut | blend | title

// Its times are in frames from 00:00:00:00.
data Picture { record_in: Int, record_out: Int, blends_in: Bool }

// A line this long could hold a number, a reel, a track and a transition.
const fewest_fields = 4

const in_tracks = ascii_set("ABV/0123456789")

// DOS may end a file with Ctrl+Z, so control characters count as blanks.
const blanks = ascii_set_where(c => c <= ' ')

// The cuts' timecodes. They don't depend on the reel's start, which may not have been set yet.
pub fn read(file: [u8], rate: Rate) -> List<Text> {
  text = file.utf8_lossy().replace("\r\n", "\n").replace("\r", "\n")
  lines = text.lines()

  // A list that doesn't give its frame mode is taken to have the rate's.
  is_drop_frame = says_drop_frame(lines) else rate.is_drop_frame
  if is_drop_frame != rate.is_drop_frame { fail Refusal.wrong_frame_mode }

  pictures = pictures_in(lines, rate)
  if pictures.is_empty() { fail Refusal.no_picture }
  cuts_of(pictures).map(cut => timecodes.write(cut, rate))
}

// It's none if there's no FCM: line, or if the first says neither.
fn says_drop_frame(lines: [Str]) -> Bool? {
  mode = try lines.filter_map(line => line.trim_start().strip_prefix("FCM:")).first()
  words = mode.upper_ascii()
  if words.contains("NON") { return false }
  if words.contains("DROP") { true } else { none }
}

fn pictures_in(lines: [Str], rate: Rate) -> List<Picture> {
  // Every line is taken, or else the first bad one is named.
  claim succeeds == every line in lines { picture_on(line, rate) succeeds }
  claim if succeeds {
    every picture: Picture {
      result.has(picture)
        == any line in lines { picture_on(line, rate) returns found and found == picture }
    }
  }

  claim if fails :bad_event(number, _) {
    1 <= number <= lines.size
      and picture_on(lines[number - 1], rate) fails _
      and every line in lines[..number - 1] { picture_on(line, rate) succeeds }
  }

  var pictures = List<Picture>()
  for index, line in lines {
    found = picture_on(line, rate) catch flaw { fail Refusal.bad_event(index + 1, flaw) }
    if found is some(picture) { pictures.push(picture) }
  }

  pictures
}

fn picture_on(line: Str, rate: Rate) -> Picture? {
  event = try event_on(line)
  if not event.track.has_picture or event.effect is :title { return none }

  // All four are counted, or a source time could be taken for a record time that's missing.
  [_, _, from, to] = event.times else fail Flaw.missing_time
  (record_in, record_out) = (record_time(from, rate), record_time(to, rate))
  if record_out < record_in { fail Flaw.backward }
  Picture { record_in, record_out, blends_in: event.effect is :blend }
}

// It's none for any other line, including one that begins with a number but has no transition.
fn event_on(line: Str) -> Event? {
  fields = line.split_in(blanks).filter(field => not field.is_empty())
  if not is_number(try fields.first()) { return none }
  transition = find_transition(fields)
  if stops_early(fields, transition) { fail Flaw.stops_early }

  Transition { effect, from, to } = try transition
  Event { track: Track(fields[from - 1]), effect, times: fields[to..].filter(is_meant_as_time) }
}

// An event that's cut short has too few fields, or ends at its track. Any transition that's been
// found before that is part of its reel's name.
fn stops_early(fields: [Str], transition: Transition?) -> Bool {
  if fields.size < fewest_fields { return true }
  last = fields[transition?.to else 0..].last() else return false
  Track(last).is_standard and not fields.any(is_timecode)
}

fn Track.new(field: Str) -> Track {
  Track {
    has_picture: field == "B" or field.has('V'),
    is_standard: field == "NONE"
      or (field[0] is 'A' | 'B' | 'V' and field.bytes.all(c => in_tracks.has(c))),
  }
}

fn find_transition(fields: [Str]) -> Transition? {
  var found: Transition? = none
  for from in 2..fields.size {
    if found is not none and is_timecode(fields[from]) { break }
    (effect, size) = first_transition(fields[from..]) else continue
    found = Transition { effect, from, to: from + size }
  }

  found
}

// The transition that these fields begin with, and how many of them it takes up.
fn first_transition(fields: [Str]) -> (Effect, Int)? {
  match fields {
    ["K", "B", ..] => (:cut, 2)
    ["C" | "KB", ..] => (:cut, 1)
    ["K" | "KO", ..] => (:title, 1)
    ["D", ..] => (:blend, 1)
    [name, ..] if name.strip_prefix("W").map(is_number) == true => (:blend, 1)
    else => none
  }
}

// Only a whole timecode shows where the times begin, since a reel may be named "10:30".
fn is_timecode(field: Str) -> Bool { colons_in(field) == 3 }

// After the transition, a damaged one such as "1:00:13" counts too, so that it can be reported.
fn is_meant_as_time(field: Str) -> Bool { colons_in(field) > 0 }

fn colons_in(field: Str) -> Int { field.bytes.count(byte => byte is ':' | ';') }

fn is_number(field: Str) -> Bool {
  not field.is_empty() and field.bytes.all(byte => byte.is_digit())
}

fn record_time(field: Str, rate: Rate) -> Int {
  timecodes.read(field, rate) catch fault { fail Flaw.unreadable(field, fault) }
}

fn cuts_of(pictures: [Picture]) -> List<Int> {
  claim every frame: Int {
    result.has(frame)
      == ((any picture in pictures { picture.record_in == frame or picture.record_out == frame })
        and not any picture in pictures { picture.blends_in and picture.record_in == frame })
  }

  claim every i in 1..result.size { result[i - 1] < result[i] }

  var edges = Set<Int>(), blends = Set<Int>()
  for index, picture in pictures {
    invariant every frame: Int {
      edges.has(frame)
        == any done in pictures[..index] { done.record_in == frame or done.record_out == frame }
    }

    invariant every frame: Int {
      blends.has(frame)
        == any done in pictures[..index] { done.blends_in and done.record_in == frame }
    }

    edges.add(picture.record_in)
    edges.add(picture.record_out)
    if picture.blends_in { blends.add(picture.record_in) }
  }

  edges.keys().filter(frame => not blends.has(frame)).sorted()
}

pub fn Refusal.reason(self, timebase: Timebase) -> Text {
  rate = timebase.rate
  match self {
    :no_picture => "It has no picture event"
    :wrong_frame_mode => {
      mode = if rate.is_drop_frame { "non-drop" } else { "drop-frame" }
      "Its FCM: line says {mode}, but the rate is {rate.label}"
    }
    :bad_event(line, flaw) => "On line {line}, {flaw.reason(timebase)}"
  }
}

fn Flaw.reason(self, timebase: Timebase) -> Text {
  match self {
    :stops_early => "the event stops before its transition"
    :missing_time => "the record in and out can't be found, since there aren't four timecodes"
    :backward => "the record out is before the record in"
    :unreadable(time, fault) => {
      why = timebase.reason_for(fault)
        else "it isn't a timecode at {timebase.rate.label} frames a second"
      "“{time}” can't be read, since {why}"
    }
  }
}
