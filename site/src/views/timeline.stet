// The subtitles and the cuts, laid along the time that's near the playhead.
import browser
import icons { Icon }
import ../rules/listing { Entry }
import ../rules/stretch { Label, Stretch }
import ../state/playback
import ../state/project
import ./voices { voice }

// The seconds between the ruler's marks, at each level of zoom.
const tick_seconds = [1, 2, 5, 10, 20]

// What a cut's icon and margins add to its name, in characters.
const label_trim = 4

var zoom = 1
var first_frame = 0

pub view Timeline(ticks: Int) {
  live tick = tick_seconds[@zoom] * project.rate.per_second
  live shown = Stretch { first: @first_frame, last: @first_frame + ticks * @tick }

  task turn_page {
    restart on playback.frame, @shown

    if not @shown.first <= playback.frame <= @shown.last { start_near_playhead(@tick) }
  }

  <section class="timeline" aria-label="Timeline">
    <header>
      <Overview shown={@shown}/>
      <button
        class="ghost small icon"
        aria-label="Zoom out"
        data-tip="Zoom out"
        disabled={@zoom == tick_seconds.size - 1}
        on.click={@zoom += 1}
      >
        <Icon name={icons.zoom_out}/>
      </button>
      <button
        class="ghost small icon"
        aria-label="Zoom in"
        data-tip="Zoom in"
        disabled={@zoom == 0}
        on.click={@zoom -= 1}
      >
        <Icon name={icons.zoom_in}/>
      </button>
    </header>
    <Lanes shown={@shown} seconds_apart={tick_seconds[@zoom]}/>
  </section>
}

fn start_near_playhead(tick: Int) {
  @first_frame = max(playback.frame - tick / 2, playback.whole.first)
}

// All that can be played, under a slider.
view Overview(shown: Stretch) {
  whole = playback.whole

  <div class="overview">
    <svg
      viewBox="{whole.first} 0 {whole.last - whole.first} 10"
      preserveAspectRatio="none"
      aria-hidden="true"
    >
      <rect class="window" x={shown.first} width={shown.last - shown.first} height="10"/>
      for entry in project.entries {
        <rect
          class="voice-{voice(entry.lines[0].speaker)}"
          class.hurried={entry.is_hurried}
          x={entry.start}
          y="3.5"
          width={entry.end - entry.start}
          height="3"
        />
      }
    </svg>
    <Slider/>
  </div>
}

view Slider() {
  <input
    type="range"
    aria-label="Position"
    aria-valuetext={project.timebase.timecode(playback.frame)}
    min={playback.whole.first}
    max={playback.whole.last}
    value={playback.frame}
    on.input={playback.scrub_to(value)}
  />
}

view Lanes(shown: Stretch, seconds_apart: Int) {
  var is_scrubbing = false

  fn scrub(event: PointerEvent) {
    frames = shown.last - shown.first
    offset = (event.x / event.width * F64(frames)).round().to_int_clamped(0, frames)
    playback.scrub_to(shown.first + offset)
  }

  <div
    class="lanes"
    aria-hidden="true"
    on.pointerdown={
      @is_scrubbing = event.button == 0
      if @is_scrubbing { scrub(event) }
    }
    on.pointermove={if @is_scrubbing { scrub(event) }}
    on.pointerup={@is_scrubbing = false}
    on.pointercancel={@is_scrubbing = false}
  >
    for frame in shown.marks(seconds_apart, project.rate) {
      <span class="tick" style.left="{shown.percent(frame)}%">
        {project.rate.short_clock(frame)}
      </span>
    }
    for entry in project.entries if entry.end > shown.first and entry.start < shown.last {
      <Block entry={entry} shown={shown}/>
    }
    <CutLines shown={shown}/>
    <Playhead shown={shown}/>
  </div>
}

view CutLines(shown: Stretch) {
  // How many of a label's characters would fit across the lanes.
  var columns = 0

  live cuts = project.cut_list.frames.filter(cut => shown.first <= cut <= shown.last)
  live labels = @cuts.map(frame => {
    Label { frame, width: project.cut_list.name_of(frame).size + label_trim }
  })

  live labeled = Set.of(shown.with_room(@labels, @columns).map(label => label.frame))

  fn measure(character: HTMLElement) {
    lanes = character.parent_element else panic("it's drawn in the lanes")
    observer = ResizeObserver(_ => {
      across = lanes.get_bounding_client_rect().width / character.get_bounding_client_rect().width

      // Neither has a width while the timeline is hidden.
      @columns = across.floor().to_int() else 0
    })

    observer.observe(lanes)
    observer.observe(character)
  }

  <span class="character" on.mount={measure(element)}></span>
  for cut in @cuts {
    <span class="cut" style.left="{shown.percent(cut)}%">
      if @labeled.has(cut) {
        <b><Icon name={icons.scissors}/>{project.cut_list.name_of(cut)}</b>
      }
    </span>
  }
}

view Block(entry: Entry, shown: Stretch) {
  <div
    class="block voice-{voice(entry.lines[0].speaker)}"
    class.showing={playback.showing == entry.number - 1}
    class.hurried={entry.is_hurried}
    class.typed-start={entry.start_hold is :typed}
    class.typed-end={entry.end_hold is :typed}
    style.left="{shown.percent(entry.start)}%"
    style.right="{100.0 - shown.percent(entry.end)}%"
  >
    for index, line in entry.lines key index { <span dir="auto">{line.text}</span> }
  </div>
}

view Playhead(shown: Stretch) {
  <span class="playhead" style.left="{shown.percent(playback.frame)}%"></span>
}
