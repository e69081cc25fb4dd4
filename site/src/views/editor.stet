// The script is typed in an ordinary textarea whose text is clear, over a marked-up copy of it. So
// undo, selection and input methods are all the browser's own.
import ../rules/markup { Row, Speech }
import ../rules/tokens { Span }
import ../state/playback
import ../state/project
import ./caret
import ./files
import ./voices { voice }

const example = "[0:01] ANNA: Type the dialogue here.\nBEN: And a time, now and then. [0:06]"

pub view Editor() {
  live rows = markup.rows(project.script_text, project.script, project.scene)

  task follow_playhead {
    run while playback.leads_caret
    restart on playback.spoken

    word = playback.spoken else return
    caret.select(Span { from: word.from, to: word.from })
    await next_draw()
    caret.show_spoken_word()
  }

  <section class="editor light">
    <header>
      <label for="script">"Script"</label>
      <ul class="legend" id="legend">
        <li><code class="speaker voice-1">"NAME:"</code>" speaker"</li>
        <li><code class="time">"[0:05]"</code>" start or end"</li>
        <li><code class="aside">"|"</code>" break"</li>
      </ul>
    </header>
    <div class="scroller" id="script-scroller">
      <div class="sheet" on.drop={files.open_first(event.files)}>
        <div class="marked" aria-hidden="true">
          for index, row in @rows key index { <MarkedRow row={row}/> }
        </div>
        <textarea
          id="script"
          aria-describedby="legend"
          spellcheck="false"
          placeholder={example}
          value={project.script_text}
          on.paste={caret.paste_with_line_feeds(event)}
          on.input={
            project.set_script(value)
            playback.follow_caret(caret.position())
          }
          on.pointerdown={playback.let_go()}
          on.mouseup={playback.follow_caret(caret.position())}
          on.keydown={if moves_caret(event.key) { playback.let_go() }}
          on.keyup={if moves_caret(event.key) { playback.follow_caret(caret.position()) }}
        ></textarea>
      </div>
    </div>
    <CutsField/>
  </section>
}

fn moves_caret(key: Str) -> Bool {
  key.starts_with("Arrow") or key is "Home" | "End" | "PageUp" | "PageDown"
}

view MarkedRow(row: Row) {
  <div class="line">
    if row.start is some(frame) {
      <span class="clock">{project.rate.short_clock(frame)}</span>
    }
    for index, piece in row.pieces key index {
      (text, column) = (piece.span.text_in(row.text), piece.span.from)
      match piece.look {
        :space => "{text}"
        :speaker(speaker) => <span class="speaker voice-{voice(speaker)}" data-column={column}>
          {text}
        </span>
        :time => <span class="time" data-column={column}>{text}</span>
        :unused_time => <span class="unused-time" data-column={column}>{text}</span>
        :aside => <span class="aside" data-column={column}>{text}</span>
        :speech(speech) => <Words
          text={text}
          from={row.span.from + column}
          column={column}
          speech={speech}
        />
      }
    }
  </div>
}

// `from` is where the text starts in the script, and `column` is where it starts in its line.
view Words(text: Str, from: Int, column: Int, speech: Speech) {
  live is_showing = playback.showing == speech.subtitle

  <span
    class="speech"
    class.after-break={speech.is_after_break}
    class.rushed={speech.is_rushed}
    class.showing={@is_showing}
    data-column={column}
  >
    if @is_showing
        and playback.spoken is some(word)
        and from <= word.from
        and word.to <= from + text.size {
      "{text[..word.from - from]}"
      <mark id="spoken">{text[word.from - from..word.to - from]}</mark>
      "{text[word.to - from..]}"
    } else {
      "{text}"
    }
  </span>
  if speech.label is some(label) { <span class="trim"><b>{label}</b></span> }
}

view CutsField() {
  <footer on.drop={files.drop_on_cuts(event.files)}>
    <label for="cuts">"Cuts"</label>
    <small id="cuts-hint">
      "The first frame of each shot, as a number or a timecode, or drop an EDL here"
    </small>
    <textarea
      id="cuts"
      aria-describedby="cuts-hint"
      aria-invalid={not project.cut_list.unreadable.is_empty()}
      spellcheck="false"
      placeholder="48, 130, {project.timebase.timecode(9 * project.rate.per_second + 12)}"
      value={project.cuts_text}
      on.input={project.set_cuts(value)}
    ></textarea>
  </footer>
}
