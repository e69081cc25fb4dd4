// Starts a new script, opens or saves one, or takes its cuts from an EDL. The browser holds just
// one at a time.
import browser
import icons { Icon }
import json
import uploads
import widgets/dialog
import widgets/toasts
import ../rules/edl
import ../rules/spaces
import ../state/playback
import ../state/project { Project }
import ../state/sample

pub view FileButtons() {
  <button class="ghost small" aria-label="New" on.click={start_blank()}>
    <Icon name={icons.file_plus}/><span class="wide-only">"New"</span>
  </button>
  <uploads.FileButton
    class="ghost small"
    aria-label="Open"
    data-tip="Open a saved project, a script in plain text, or an EDL"
    accept=".json,.txt,.edl"
    multiple={false}
    on.files={open_first(value)}
  >
    <Icon name={icons.folder_open}/><span class="wide-only">"Open"</span>
  </uploads.FileButton>
  <button
    class="ghost small"
    aria-label="Save"
    data-tip="Save the script, cuts and style in one file"
    on.click={save()}
  >
    <Icon name={icons.save}/><span class="wide-only">"Save"</span>
  </button>
}

action start_blank() {
  skip if running

  if await replace_with(in_house_style("")) { Window.focus("script") }
}

pub action load_sample() {
  skip if running

  _ = await replace_with(in_house_style(sample.script, cuts: sample.cuts))
}

pub action open_first(files: List<File>) {
  skip if running

  file = files.first() else return
  if is_edl(file) { return await take_cuts_from(file) }
  name = Files.name(file)
  if await Files.read_text(file) is some(text) and project_in(name, text) is some(opened) {
    _ = await replace_with(opened)
  } else {
    toasts.show("{name} isn't a saved project or a script in UTF-8 text.", kind: :error)
  }
}

// A file that's dropped on the cuts isn't meant to replace the script.
pub fn drop_on_cuts(files: List<File>) {
  file = files.first() else return
  if is_edl(file) { return open_first(files) }
  toasts.show("{Files.name(file)} isn't an EDL, whose name would end in .edl.", kind: :error)
}

fn is_edl(file: File) -> Bool { Files.name(file).lower_ascii().ends_with(".edl") }

fn take_cuts_from(file: File) {
  name = Files.name(file)
  bytes =
    await Files.read_bytes(file) else return toasts.show("{name} couldn't be read.", kind: :error)
  cuts = edl.read(bytes, project.rate) catch refusal {
    // It stays long enough to find the line.
    reason = refusal.reason(project.timebase)
    return toasts.show("{name} wasn't used. {reason}.", kind: :error, duration: 20s)
  }

  count = cuts.size.with_noun("cut", "cuts")
  if project.has_own_cuts {
    is_sure = await dialog.confirm(
      "Replace your cuts?",
      detail: "{name} has {count}. Yours will be lost, unless you've saved them to a file.",
      accept: "Replace",
      is_destructive: true,
    )
    if not is_sure { return }
  }

  project.set_cuts(cuts.join(", "))
  toasts.show("Found {count} in {name}.", kind: :success)
}

fn project_in(file_name: Str, text: Str) -> Project? {
  if text.is_blank() { return none }
  is_json = file_name.lower_ascii().ends_with(".json")
  opened = if is_json { try project.from_json(text) } else { in_house_style(text) }
  Project { ..opened, script: spaces.with_line_feeds(opened.script) }
}

fn in_house_style(script: Str, cuts: Str = "") -> Project {
  Project { script, cuts, style: project.house_style }
}

fn save() {
  Files.download(File([json.encode(project.everything)], "subtitle-script.json"))
}

// Returns false if the editor chose to keep their work.
fn replace_with(next: Project) -> Bool {
  if project.has_own_work {
    is_sure = await dialog.confirm(
      "Replace this script?",
      detail: "Its dialogue and cuts will be lost, unless you've saved them to a file.",
      accept: "Replace",
      is_destructive: true,
    )
    if not is_sure { return false }
  }

  project.set_everything(next)
  playback.reset()
  true
}
