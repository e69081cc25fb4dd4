import ./helpers { pick, reel_edl }

const reel_cuts: List<Text> = [
  "01:00:00:00", "01:00:03:00", "01:00:10:00", "01:00:11:00", "01:00:13:00",
]

test "a reel's cuts are found, whatever its line ends" {
  expect read(reel_edl().replace("\r\n", each("\r\n", "\n", "\r")), :film) == reel_cuts
}

test "an event with a bad record time refuses the file, by its line" {
  (last, flaw): (Str, Flaw) = each(
    ("", :missing_time),
    ("86712", :missing_time),
    ("01:00:13:00 01:00:14:00", :missing_time),
    ("01:00:10:00", :backward),
    ("01:00:13:24", :unreadable("01:00:13:24", :malformed)),
    ("1:00:13", :unreadable("1:00:13", :malformed)),
    ("01:00:13;00", :unreadable("01:00:13;00", :semicolon)),
  )
  file = reel_edl().replace("01:00:13:00", last).replace("\r\n", each("\r\n", "\n", "\r"))
  expect refusal_of(file, :film) == Refusal.bad_event(9, flaw)
}

fn refusal_of(file: [u8], rate: Rate) -> Refusal? {
  _ = read(file, rate) catch refusal { return refusal }
  none
}

const times = "00:00:00:00 00:00:01:00 00:00:02:00 00:00:03:00"

test "a dissolve's length doesn't stand in for a missing time" {
  expect read("1 A V D 024 00:00:00:00 00:00:01:00 00:00:02:00", :film) fails :bad_event(
    1,
    :missing_time,
  )
}

test "an event of any kind that stops before its transition refuses the file" {
  stub = each("2", "2 A", "2 A V", "2 A AA")
  expect read("1 A V C {times}\n\n{stub}\n3", :film) fails :bad_event(3, :stops_early)
}

expect read("2 A V K B", :film) fails :bad_event(1, :missing_time)

const lone_event = "001 AX V C 00:00:00:00 00:00:02:00 00:00:01:00 00:00:04:18"

test "an unknown frame mode, a comment and a line that doesn't end at a track are ignored" {
  file = each("_", "FCM: PAL\n_", "_\n* 2 shots from camera B", "_\n002 TAPE NO 2")
  expect read(file.replace("_", lone_event), :film) == ["00:00:01:00", "00:00:04:18"]
}

test "an event that's cut off inside its last timecode is read as it stands" {
  expect read(lone_event.trim_suffix("8"), :film) == ["00:00:01:00", "00:00:04:01"]
}

test "a remark that looks like an event that's cut short refuses the file" {
  remark = each("2 shots from camera B", "002 TAPE 2")
  expect refusal_of("{lone_event}\n{remark}", :film)?.reason(Timebase(:film))
    == "On line 2, the event stops before its transition"
}

test "a file needs a picture event" {
  line = each(
    "",
    "TITLE: 1 A V C {times}",
    "1st A V C {times}",
    "2 V AA C {times}",
    "2 A V K O",
    "2 more reels are to follow",
  )
  expect read(line, :film) fails :no_picture
}

test "what follows an event's timecodes isn't taken for its track or transition" {
  expect read("1 A V C {times} {each("TAKE A", "TAKE A C")}", :film)
    == ["00:00:02:00", "00:00:03:00"]
}

test "the first FCM line has to agree with the rate, wherever it is" {
  (rate, mode) = (each(Rate.all), each("DROP FRAME", "NON-DROP FRAME", "NON DROP FRAME"))
  file = "1 A V C {times}\nFCM: {mode}\nFCM: DROP FRAME\nFCM: NON-DROP FRAME"
  agrees = (mode == "DROP FRAME") == (rate is :ntsc_drop)
  expect refusal_of(file, rate) == if agrees { none } else { some(Refusal.wrong_frame_mode) }
}

expect read("1 A V C 0:0:0:0 0:0:0:0 0:0:59:29 0:1:0;2", :ntsc_drop)
  == ["00:00:59;29", "00:01:00;02"]

expect read("1 A V C 0:0:0:0 0:0:0:0 0:0:0:0 0:1:0:0", :ntsc_drop) fails :bad_event(
  1,
  :unreadable(_, :skipped),
)

test "a byte order mark, a tab or a last Ctrl+Z hides no event" {
  expect read("\u{feff}1\tA\tV\tC\t{times}\u{1a}", :film) == ["00:00:02:00", "00:00:03:00"]
}

test "bytes that aren't UTF-8 hide none either" {
  byte = u8(each(128..256))
  file = concat(["* ", [byte], "\n1 A", [byte], " V C {times}"])
  expect read(file, :film) == ["00:00:02:00", "00:00:03:00"]
}

const spaced_reels = """
  001  TAPE 1  V   C  00:00:00:00 00:00:03:00 01:00:00:00 01:00:03:00
  002  CAM B   AA  C  00:00:00:00 00:00:03:00 01:00:01:00 01:00:04:00
  003  TAPE 2  V   C  00:00:00:00 00:00:02:00 01:00:03:00 01:00:05:00
  004  AX      V   C  00:00:00:00 00:00:02:00 01:00:05:00 01:00:07:00
  """

test "a reel's name may have spaces, or be missing" {
  file = spaced_reels.replace("TAPE 1", each("TAPE 1", ""))
  expect read(file, :film) == [0, 3, 5, 7].map(second)
  expect read(file.replace("01:00:03:00 01:00:05:00", "01:00:03:00"), :film) fails :bad_event(
    3,
    :missing_time,
  )
}

test "the picture under a title gives cuts, and the title doesn't" {
  file = """
    001  A001   V  C        00:00:00:00 00:00:03:00 01:00:00:00 01:00:03:00
    002  A002   V  K B      00:00:00:00 00:00:02:00 01:00:03:00 01:00:05:00
    002  TITLE  V  K    000 00:00:00:00 00:00:01:00 01:00:04:00 01:00:05:00
    003  A003   V  K B      00:00:00:00 00:00:02:00 01:00:05:00 01:00:07:00
    003  TITLE  V  K O  000 00:00:01:00 00:00:02:00 01:00:05:00 01:00:06:00
    004  A004   V  C        00:00:00:00 00:00:03:00 01:00:07:00 01:00:10:00
    """
  expect read(file, :film) == [0, 3, 5, 7, 10].map(second)
}

type Pick = Int where 0 <= it < 8
type TransitionPick = Int where 0 <= it < 13
type Reel = List<u8> where it.size <= 3

data Drawn { reel: Reel, track: Pick, transition: TransitionPick, from: Pick, length: Pick }

// A reel's name is made of these, most of which could be taken for another field.
const reel_words = ["TAPE", "1", "V", "B", "AA", "C", "D", "K", "KB", "W001", "REV", "10:30"]

// The first four tracks are the picture's. So are the first seven transitions, of which the first
// three blend in.
const tracks = ["V", "B", "AA/V", "A2/V", "A", "AA", "NONE", "AB"]

const transitions = [
  "D 024", "W001 012", "W19 1", "C", "K B", "KB", "K B (F)", "K", "K 030", "K O 000", "KO", "W",
  "CD",
]

fn Drawn.is_picture(self) -> Bool { @track < 4 and @transition < 7 }

fn Drawn.up_to_track(self) -> Text {
  // A transition that isn't known can't be told from the end of a name such as "V C".
  name = if @transition >= 11 { ["V"] } else { @reel.map(n => pick(reel_words, n)) }

  "001 {name.join(" ")} {tracks[@track]}"
}

fn Drawn.line(self, record: Str) -> Text {
  "{@up_to_track()} {transitions[@transition]} 09;00;00;59 08:00:00:29 {record}"
}

fn second(n: Int) -> Text { "01:00:{n.zero_pad(2)}:00" }

test "the cuts are the edges of picture events, but for where one blends in" (events: List<Drawn>) {
  lines =
    events.map(event => event.line("{second(event.from)} {second(event.from + event.length)}"))
  file = lines.join("\nM2 A 048.0 01:00:20:00\n")
  pictures = events.filter(event => event.is_picture())
  if pictures.is_empty() {
    expect read(file, :pal) fails :no_picture
    return
  }

  cuts = List.filled_by(16, n => n).filter(n => {
    pictures.any(event => event.from == n or event.from + event.length == n)
      and not pictures.any(event => event.from == n and event.transition < 3)
  })

  expect read(file, :pal) == cuts.map(second)
}

test "bad record times refuse the file in any picture event, and in no other" (event: Drawn) {
  (record, flaw): (Str, Flaw) = each(
    ("", :missing_time),
    ("01:00:01:00", :missing_time),
    ("01:00:01:00 01:00:00:00", :backward),
    ("01:00:01:00 01:00:02:25", :unreadable("01:00:02:25", :malformed)),
  )
  expect refusal_of("1 A V C {times}\n{event.line(record)}", :pal)
    == if event.is_picture() { some(Refusal.bad_event(2, flaw)) } else { none }
}

test "an event that stops at its track refuses the file, whatever its reel" (event: Drawn) {
  stub = event.up_to_track()

  // This is as likely to be the picture under a key, with no times.
  if stub.ends_with("K B") { return }
  expect read("1 A V C {times}\n{stub}", :pal) fails :bad_event(2, :stops_early)
}
