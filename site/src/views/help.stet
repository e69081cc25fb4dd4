import icons { Icon }
import widgets/dialog
import widgets/shortcuts
import ./files
import ./keys

const marks = [
  ("MARA: Hello.", "A name in capitals at the start of a line is a speaker. It isn't shown."),
  ("[0:05] Hello.", "A time before words is when they start."),
  ("Hello. [0:08]", "A time straight after words is when they end."),
  ("Hi. [0:06] Bye.", "Between words, it's both. Two times there leave a silence."),
  ("Wait | for it.", "A bar or an empty line starts a new subtitle."),
  ("// Reel 2", "A line that starts this way is a note to yourself."),
  (
    "[300] [12.5s] [0:12.5] [00:00:12:12]",
    "At 24 frames a second with no start set, these are all the same frame. Cuts are written the same ways, without brackets.",
  ),
  (
    "[1:00:00] [01:00:00:00]",
    "Seconds and clock times are real time, as a player shows it. A timecode counts frames, so with no start set, at 23.976 and plain 29.97 the second of these is 3.6 seconds later than the first.",
  ),
]

const reel_topics = [
  (
    "Start timecode",
    "Set it in the house style to the timecode of frame 0, such as 01:00:00:00. Timecodes with frames are then the reel's, and one before the start isn't used. Frame numbers, seconds, clock times, SRT and WebVTT still count from frame 0.",
  ),
  (
    "Drop-frame",
    "The rate 29.97 drop-frame skips the frame labels 00 and 01 as each minute begins, except every tenth. Its timecodes are written 01:00:00;00, and you can type ; or : between any of the numbers, as in 01;00;00;00. No other rate reads a semicolon.",
  ),
  (
    "EDL",
    "Open a CMX 3600 .edl file, or drop it on the script or the cuts. Each picture event's record in and out replace your cuts, except where a dissolve or a wipe begins. Set the rate first, since an EDL doesn't give one, and then take out any edits that can't be seen.",
  ),
]

pub view Help() {
  var is_open = false

  <button class="ghost small" aria-label="Help" on.click={@is_open = true}>
    <Icon name={icons.circle_question_mark}/><span class="wide-only">"Help"</span>
  </button>
  if @is_open {
    <dialog.Sheet
      side={:right}
      class="help"
      aria-label="How to write a script"
      on.close={@is_open = false}
    >
      <header>
        <h2>"How to write a script"</h2>
        <button class="ghost icon" aria-label="Close" on.click={@is_open = false}>
          <Icon name={icons.x}/>
        </button>
      </header>
      <dl class="marks">
        for (example, meaning) in marks key example {
          <dt>{example}</dt>
          <dd>{meaning}</dd>
        }
      </dl>
      <h3>"Your reel"</h3>
      <dl class="marks">
        for (topic, meaning) in reel_topics key topic {
          <dt>{topic}</dt>
          <dd>{meaning}</dd>
        }
      </dl>
      <h3>"Between subtitles"</h3>
      <dl class="marks">
        <dt>"Gap"</dt>
        <dd>
          "Set it in the house style, from 0 to 12 frames. Each subtitle goes out at least that long before the next comes in. The gap comes off the end of the earlier one, so no start moves."
        </dd>
        <dt>"A short gap"</dt>
        <dd>
          "The gap never moves a typed end, makes a subtitle too fast to read, or takes its only frame. Checks lists each pair that's left too close. A time between two words is a typed end too, so to let the gap in, begin a new line with that time."
        </dd>
      </dl>
      <h3>"In the list"</h3>
      <dl class="marks">
        <dt><Icon name={icons.anchor}/>" Anchor"</dt>
        <dd>"Typed, so it never moves."</dd>
        <dt><Icon name={icons.scissors}/>" Scissors"</dt>
        <dd>"On a cut."</dd>
      </dl>
      <h3>"Keys"</h3>
      <shortcuts.Sheet commands={keys.commands}/>
      <button
        on.click={
          @is_open = false
          files.load_sample()
        }
      >
        "Load the sample scene"
      </button>
    </dialog.Sheet>
  }
}
