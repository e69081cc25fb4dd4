// The table of timed subtitles.
import icons { Icon }
import extra/data_table
import ../rules/listing { Entry, Hold }
import ../state/playback
import ../state/project
import ./voices { voice }

// Leaves the header and part of a row above the one that's playing.
const room_above = 64.0

pub view SubtitleList() {
  live columns = [
    data_table.column("number", "No.", numeric: true),
    data_table.column("times", "In and out", sortable: false, has_data: false),
    data_table.column("text", "Text", sortable: false, has_data: false),
    data_table.column("speed", "Chars/s", numeric: true),
  ]
  live table =
    data_table.table(project.entries, entry => "{entry.number}", @columns, is_paged: false)

  task follow_playhead {
    restart on playback.showing

    index = playback.showing else return

    // A row that has just been clicked shouldn't move out from under the pointer.
    if playback.is_playing or Window.find("#subtitles:hover:focus-within", "id").is_empty() {
      Window.scroll_to_row("subtitles", "{index + 1}", -room_above)
    }
  }

  <data_table.Table
    id="subtitles"
    table={@table}
    label="Timed subtitles"
    empty="Type some dialogue, and its subtitles will be listed here."
    cards={false}
  >
    view row(index, row) {
      <data_table.TableRow table={@table} index={index} row={row} cell={Cell}/>
    }
  </data_table.Table>
}

view Cell(entry: Entry, field: Text) {
  match field {
    "number" => {
      <button
        class="plain row-link"
        aria-label="Go to subtitle {entry.number}"
        aria-current={if playback.showing == entry.number - 1 { some("true") } else { none }}
        on.click={playback.seek(entry.start)}
      >
        "{entry.number}"
      </button>
    }
    "times" => {
      <Edge frame={entry.start} hold={entry.start_hold}/>
      <Edge frame={entry.end} hold={entry.end_hold}/>
    }
    "text" => {
      for index, line in entry.lines key index {
        <div class="said voice-{voice(line.speaker)}" dir="auto" title={entry.speakers}>
          {line.text}
        </div>
      }
    }
    else => <span class="speed" class.hurried={entry.is_hurried}>{entry.speed.to_fixed(1)}</span>
  }
}

view Edge(frame: Int, hold: Hold) {
  <div class="edge {hold.name}">
    {project.timebase.timecode(frame)}
    match hold {
      :typed => <span role="img" aria-label="Typed" data-tip="Typed, so it never moves">
        <Icon name={icons.anchor}/>
      </span>
      :on_cut => <span role="img" aria-label="On a cut" data-tip="On a cut">
        <Icon name={icons.scissors}/>
      </span>
      :free => {}
    }
  </div>
}
