// The blank frame that the subtitles play over, and its controls.
import icons { Icon }
import ../state/playback
import ../state/project

const shot_tints = 4

pub view Preview() {
  <section class="preview" aria-label="Preview">
    <div class="stage"><Picture/></div>
    <Transport/>
  </section>
}

// Each shot has a faint tint, so that the cuts can be seen without any picture.
view Picture() {
  live shot = project.cut_list.shot_at(playback.frame)

  <div
    class="picture tint-{(@shot - 1) % shot_tints}"
    style.--line-length={project.house_style.line_length}
  >
    <span class="shot">"Shot {@shot}"</span>
    <div class="caption">
      if playback.showing is some(index) {
        for row, line in project.entries[index].lines key row {
          <p dir="auto">{line.text}</p>
        }
      }
    </div>
  </div>
}

view Transport() {
  <div class="transport">
    <span class="timecode" role="timer" aria-label="Playhead">
      {project.timebase.timecode(playback.frame)}
    </span>
    <div class="buttons">
      <button class="ghost icon" aria-label="Previous subtitle" on.click={playback.to_previous()}>
        <Icon name={icons.skip_back}/>
      </button>
      <button
        class="primary icon play"
        aria-label={if playback.is_playing { "Pause" } else { "Play" }}
        on.click={playback.toggle()}
      >
        <Icon name={if playback.is_playing { icons.pause } else { icons.play }}/>
      </button>
      <button class="ghost icon" aria-label="Next subtitle" on.click={playback.to_next()}>
        <Icon name={icons.skip_forward}/>
      </button>
    </div>
    <span class="frame-number">"frame {playback.frame}"</span>
  </div>
}
