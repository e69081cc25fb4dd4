// The blank frame that the subtitles play over, and its controls.
import browser
import icons { Icon }
import unicode
import ../state/playback
import ../state/project

const shot_tints = 4

pub view Preview() {
  <section class="preview" aria-label="Preview">
    <div class="stage"><Picture/></div>
    <Transport/>
  </section>
}

// Each shot has a faint tint, so that the cuts can be seen without any picture.
view Picture() {
  live shot = project.cut_list.shot_at(playback.frame)

  <div
    class="picture tint-{(@shot - 1) % shot_tints}"
    style.--line-length={project.house_style.line_length}
  >
    <span class="shot">"Shot {@shot}"</span>
    <Caption/>
  </div>
}

// Lines that keep to the longest line are never wrapped. If their letters are wide, they're drawn
// smaller. Scaling leaves their layout as it is, so it doesn't change what's measured.
view Caption() {
  var scale = 1.0

  live lines = if playback.showing is some(index) { project.entries[index].lines } else { [] }
  live are_whole =
    @lines.all(line => unicode.grapheme_count(line.text) <= project.house_style.line_length)

  fn fit(text: HTMLElement) {
    caption = text.parent_element else panic("it's drawn in the caption")
    observer = ResizeObserver(_ => {
      (room, width) = (caption.client_width, text.client_width)
      @scale = if width > room { F64(room) / F64(width) } else { 1.0 }
    })

    observer.observe(caption)
    observer.observe(text)
  }

  <div class="caption">
    <div class="lines" class.whole={@are_whole} style.scale={@scale} on.mount={fit(element)}>
      for row, line in @lines key row { <p dir="auto">{line.text}</p> }
    </div>
  </div>
}

view Transport() {
  <div class="transport">
    <span class="timecode" role="timer" aria-label="Playhead">
      {project.timebase.timecode(playback.frame)}
    </span>
    <div class="buttons">
      <button class="ghost icon" aria-label="Previous subtitle" on.click={playback.to_previous()}>
        <Icon name={icons.skip_back}/>
      </button>
      <button
        class="primary icon play"
        aria-label={if playback.is_playing { "Pause" } else { "Play" }}
        on.click={playback.toggle()}
      >
        <Icon name={if playback.is_playing { icons.pause } else { icons.play }}/>
      </button>
      <button class="ghost icon" aria-label="Next subtitle" on.click={playback.to_next()}>
        <Icon name={icons.skip_forward}/>
      </button>
    </div>
    <span class="frame-number">"frame {playback.frame}"</span>
  </div>
}
