// The house style's controls. The limits are sliders, so the subtitles can be watched as one
// changes.
import icons { Icon }
import widgets/menus
import ../rules/clock { Rate }
import ../rules/style { Range, Style }
import ../state/project { set_style }

pub view Settings() {
  live current = project.house_style

  <menus.Popover
    id="house-style"
    class="ghost small"
    aria-label="House style"
    popup_label="House style settings"
  >
    view label() {
      <Icon name={icons.sliders_horizontal}/>
      <span class="wide-only">"{@current.rate.label} fps · {@current.reading_speed} chars/s"</span>
    }
    <div class="stack">
      <label>
        "Frames a second"
        <select value={@current.rate} on.change={set_style(Style { ..@current, rate: value })}>
          for rate in Rate.all { <option value={rate.name}>{rate.label}</option> }
        </select>
      </label>
      <div class="limit">
        <label for="start">"Start timecode"</label>
        <small id="start-hint">"of frame 0"</small>
        <input
          id="start"
          aria-describedby="start-hint"
          aria-invalid={project.timebase.start_fault is not none}
          autocomplete="off"
          spellcheck="false"
          placeholder={project.timebase.timecode(0)}
          value={@current.start}
          on.input={set_style(Style { ..@current, start: value })}
        />
      </div>
      <LimitSlider
        id="reading-speed"
        label="Reading speed"
        shown="{@current.reading_speed} characters a second"
        range={style.reading_speeds}
        amount={@current.reading_speed}
        on.input={set_style(Style { ..@current, reading_speed: value })}
      />
      <LimitSlider
        id="line-length"
        label="Longest line"
        shown="{@current.line_length} characters"
        range={style.line_lengths}
        amount={@current.line_length}
        on.input={set_style(Style { ..@current, line_length: value })}
      />
      <LimitSlider
        id="shortest"
        label="Shortest subtitle"
        shown={@current.shortest.with_noun("frame", "frames")}
        range={style.shortest_times}
        amount={@current.shortest}
        on.input={set_style(Style { ..@current, shortest: value })}
      />
      <LimitSlider
        id="reach"
        label="Farthest snap to a cut"
        shown={@current.reach.with_noun("frame", "frames")}
        range={style.reaches}
        amount={@current.reach}
        on.input={set_style(Style { ..@current, reach: value })}
      />
      <LimitSlider
        id="gap"
        label="Gap between subtitles"
        shown={@current.gap.with_noun("frame", "frames")}
        range={style.gap_sizes}
        amount={@current.gap}
        on.input={set_style(Style { ..@current, gap: value })}
      />
    </div>
  </menus.Popover>
}

// `shown` is the amount in words.
view LimitSlider(id: HtmlName, label: Str, shown: Str, range: Range, amount: Int, on.input: Int) {
  <div class="limit">
    <label for={id}>{label}</label>
    <small>{shown}</small>
    <input
      id={id}
      type="range"
      min={range.least}
      max={range.most}
      value={amount}
      on.input={on.input(value)}
    />
  </div>
}

pub action edit_start() {
  skip if running

  menus.open_menu("house-style")
  await Window.wait_for_match("#start")
  Window.focus("start")
}
