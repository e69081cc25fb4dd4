import icons { Icon }
import widgets/dialog
import widgets/shortcuts
import ./files
import ./keys

const marks = [
  ("MARA: Hello.", "A name in capitals at the start of a line is a speaker. It isn't shown."),
  ("[0:05] Hello.", "A time before words is when they start."),
  ("Hello. [0:08]", "A time straight after words is when they end."),
  ("Hi. [0:06] Bye.", "Between words, it's both. Two times there leave a silence."),
  ("Wait | for it.", "A bar or an empty line starts a new subtitle."),
  ("// Reel 2", "A line that starts this way is a note to yourself."),
  (
    "[300] [12.5s] [0:12.5] [00:00:12:12]",
    "At 24 frames a second, these are all the same frame. Cuts are written the same ways, without brackets.",
  ),
  (
    "[1:00:00] [01:00:00:00]",
    "Seconds and clock times are real time, as a player shows it. A timecode counts frames, so at 23.976 and 29.97 the second of these is 3.6 seconds later than the first.",
  ),
]

pub view Help() {
  var is_open = false

  <button class="ghost small" aria-label="Help" on.click={@is_open = true}>
    <Icon name={icons.circle_question_mark}/><span class="wide-only">"Help"</span>
  </button>
  if @is_open {
    <dialog.Sheet
      side={:right}
      class="help"
      aria-label="How to write a script"
      on.close={@is_open = false}
    >
      <header>
        <h2>"How to write a script"</h2>
        <button class="ghost icon" aria-label="Close" on.click={@is_open = false}>
          <Icon name={icons.x}/>
        </button>
      </header>
      <dl class="marks">
        for (example, meaning) in marks key example {
          <dt>{example}</dt>
          <dd>{meaning}</dd>
        }
      </dl>
      <h3>"In the list"</h3>
      <dl class="marks">
        <dt><Icon name={icons.anchor}/>" Anchor"</dt>
        <dd>"Typed, so it never moves."</dd>
        <dt><Icon name={icons.scissors}/>" Scissors"</dt>
        <dd>"On a cut."</dd>
      </dl>
      <h3>"Keys"</h3>
      <shortcuts.Sheet commands={keys.commands}/>
      <button
        on.click={
          @is_open = false
          files.load_sample()
        }
      >
        "Load the sample scene"
      </button>
    </dialog.Sheet>
  }
}
