// The house style's controls. The limits are sliders, so the subtitles can be watched as one
// changes.
import icons { Icon }
import widgets/menus
import ../rules/clock { Rate }
import ../rules/style { Style }
import ../state/project { set_style }

pub view Settings() {
  live current = project.house_style

  <menus.Popover
    id="house-style"
    class="ghost small"
    aria-label="House style"
    popup_label="House style settings"
  >
    view label() {
      <Icon name={icons.sliders_horizontal}/>
      <span class="wide-only">"{@current.rate.label} fps · {@current.reading_speed} chars/s"</span>
    }
    <div class="stack">
      <label>
        "Frames a second"
        <select value={@current.rate} on.change={set_style(Style { ..@current, rate: value })}>
          for rate in Rate.all { <option value={rate.name}>{rate.label}</option> }
        </select>
      </label>
      <div class="limit">
        <label for="start">"Start timecode"</label>
        <small id="start-hint">"of frame 0"</small>
        <input
          id="start"
          aria-describedby="start-hint"
          aria-invalid={project.timebase.start_fault is not none}
          autocomplete="off"
          spellcheck="false"
          placeholder={project.timebase.timecode(0)}
          value={@current.start}
          on.input={set_style(Style { ..@current, start: value })}
        />
      </div>
      <div class="limit">
        <label for="reading-speed">"Reading speed"</label>
        <small>"{@current.reading_speed} characters a second"</small>
        <input
          id="reading-speed"
          type="range"
          min="5"
          max="30"
          value={@current.reading_speed}
          on.input={set_style(Style { ..@current, reading_speed: value })}
        />
      </div>
      <div class="limit">
        <label for="line-length">"Longest line"</label>
        <small>"{@current.line_length} characters"</small>
        <input
          id="line-length"
          type="range"
          min="16"
          max="60"
          value={@current.line_length}
          on.input={set_style(Style { ..@current, line_length: value })}
        />
      </div>
      <div class="limit">
        <label for="shortest">"Shortest subtitle"</label>
        <small>{@current.shortest.with_noun("frame", "frames")}</small>
        <input
          id="shortest"
          type="range"
          min="1"
          max="60"
          value={@current.shortest}
          on.input={set_style(Style { ..@current, shortest: value })}
        />
      </div>
      <div class="limit">
        <label for="reach">"Farthest snap to a cut"</label>
        <small>{@current.reach.with_noun("frame", "frames")}</small>
        <input
          id="reach"
          type="range"
          min="0"
          max="30"
          value={@current.reach}
          on.input={set_style(Style { ..@current, reach: value })}
        />
      </div>
      <div class="limit">
        <label for="gap">"Gap between subtitles"</label>
        <small>{@current.gap.with_noun("frame", "frames")}</small>
        <input
          id="gap"
          type="range"
          min="0"
          max="12"
          value={@current.gap}
          on.input={set_style(Style { ..@current, gap: value })}
        />
      </div>
    </div>
  </menus.Popover>
}

pub action edit_start() {
  skip if running

  menus.open_menu("house-style")
  await Window.wait_for_match("#start")
  Window.focus("start")
}
