// The keyboard shortcuts.
import widgets/shortcuts { Command }
import ../state/playback

pub type Shortcut = play | play_from_script | frame_back | frame_forward | previous | next

pub const commands: List<Command<Shortcut>> = [
  Command { id: :play, label: "Play or pause", keys: "space" },
  Command { id: :play_from_script, label: "Play or pause, while typing", keys: "mod+enter" },
  Command { id: :frame_back, label: "Back a frame", keys: "left" },
  Command { id: :frame_forward, label: "Forward a frame", keys: "right" },
  Command { id: :previous, label: "Previous subtitle", keys: "up" },
  Command { id: :next, label: "Next subtitle", keys: "down" },
]

var listener = shortcuts.Listener()

pub fn press(event: KeyEvent) {
  if is_for_a_control(event.key) { return }
  match @listener.press(event, commands) else return {
    :play | :play_from_script => if not event.repeat { playback.toggle() }
    :frame_back => playback.scrub_to(playback.frame - 1)
    :frame_forward => playback.scrub_to(playback.frame + 1)
    :previous => playback.to_previous()
    :next => playback.to_next()
  }
}

// Space still presses a button, and the arrows still move sliders, tabs and dividers.
fn is_for_a_control(key: Str) -> Bool {
  if key == " " { return has_focus("button:not(.row-link)") }
  key.starts_with("Arrow")
    and has_focus("input, [role=tab], [role=separator], [aria-haspopup], .floating-panel")
}

fn has_focus(selector: Str) -> Bool {
  not Window.find(":is({selector}):focus-within", "id").is_empty()
}
