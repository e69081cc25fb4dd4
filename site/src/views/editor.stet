// The script is typed in an ordinary textarea whose text is clear, over a marked-up copy of it. So
// undo, selection and input methods are all the browser's own.
import ../rules/markup { Row }
import ../state/project
import ./voices { voice }

const example = "[0:01] ANNA: Type the dialogue here.\nBEN: And a time, now and then. [0:06]"

pub view Editor() {
  live rows = markup.rows(project.script_text, project.dialogue, project.subtitles, project.rushes)

  <section class="editor light">
    <header>
      <label for="script">"Script"</label>
      <ul class="legend" id="legend">
        <li><code class="speaker voice-1">"NAME:"</code>" speaker"</li>
        <li><code class="time">"[0:05]"</code>" start or end"</li>
        <li><code class="aside">"|"</code>" break"</li>
      </ul>
    </header>
    <div class="scroller">
      <div class="sheet">
        <div class="marked" aria-hidden="true">
          for index, row in @rows key index { <MarkedRow row={row}/> }
        </div>
        <textarea
          id="script"
          aria-describedby="legend"
          spellcheck="false"
          placeholder={example}
          value={project.script_text}
          on.input={project.set_script(value)}
        ></textarea>
      </div>
    </div>
    <CutsField/>
  </section>
}

view MarkedRow(row: Row) {
  <div class="line">
    if row.start is some(frame) {
      <span class="clock">{project.rate.short_clock(frame)}</span>
    }
    for index, piece in row.pieces key index {
      text = piece.span.text_in(row.text)
      match piece.look {
        :space => "{text}"
        :speaker(speaker) => <span class="speaker voice-{voice(speaker)}">{text}</span>
        :time => <span class="time">{text}</span>
        :unused_time => <span class="unused-time">{text}</span>
        :aside => <span class="aside">{text}</span>
        :speech(speech) => {
          <span
            class="speech"
            class.after-break={speech.is_after_break}
            class.rushed={speech.is_rushed}
          >
            {text}
          </span>
          if speech.label is some(label) { <span class="trim"><b>{label}</b></span> }
        }
      }
    }
  </div>
}

view CutsField() {
  <footer>
    <label for="cuts">"Cuts"</label>
    <small id="cuts-hint">"The first frame of each shot, as a number or a timecode"</small>
    <textarea
      id="cuts"
      aria-describedby="cuts-hint"
      aria-invalid={not project.cut_list.unreadable.is_empty()}
      spellcheck="false"
      placeholder="48, 130, 00:00:09:12"
      value={project.cuts_text}
      on.input={project.set_cuts(value)}
    ></textarea>
  </footer>
}
