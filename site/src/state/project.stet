// What the editor has typed, which is saved in the browser, and all that follows from it.
import json { Json }
import router
import storage
import ../rules/checks
import ../rules/cuts
import ../rules/scene { Scene }
import ../rules/script { Script }
import ../rules/spaces
import ../rules/style { Style }
import ../rules/timebase { Timebase }
import ./sample

// This is how work is saved, so its `script` and `cuts` are the text that was typed.
pub data Project { script: Text = "", cuts: Text = "", style: Style = Style {} }
Project is Json

data HasScript is Json { script: Text }

live saved = storage.slot(
  "project",
  Project { script: sample.script, cuts: sample.cuts },
  from_text: from_json,
  area: :unsent,
  on.outside_change: @held = none,
)

// Only a change to the script may replace saved work that can't be read. Others wait here for one.
var held: Project? = none

pub live is_unreadable = @saved.is_unreadable
pub live everything = @held else @saved.value
pub live script_text = spaces.with_line_feeds(@everything.script)
pub live cuts_text = @everything.cuts
pub live house_style = @everything.style
pub live rate = @house_style.rate
pub live timebase = Timebase(@rate, start: @house_style.start)

pub live has_own_cuts = not (@cuts_text.is_blank() or @cuts_text == sample.cuts)

pub live has_own_work =
  not (@script_text.is_blank() or @script_text == sample.script) or @has_own_cuts

pub live script = Script(@script_text, @timebase)
pub live cut_list = cuts.read(@cuts_text, @timebase)
pub live scene = Scene(@script, @cut_list, @house_style)
pub live subtitles = @scene.subtitles
pub live entries = @scene.entries
pub live rushes = @scene.rushes

pub live findings = checks.find(@script, @cut_list, @subtitles, @rushes, @house_style)

pub live problem_count = @findings.count(check => check.severity is :problem)

task guard_unsaved_work {
  run while @saved.has_failed or @held is not none

  await router.ask_before_leaving("Your latest changes aren't saved. Leave anyway?")
}

pub fn set_script(text: Str) {
  if @is_unreadable {
    return set_everything(Project { ..@everything, script: text })
  }

  @saved.change(it => it.script = text)
}

pub fn set_cuts(text: Str) {
  if @is_unreadable {
    @held = Project { ..@everything, cuts: text }
  } else {
    @saved.change(it => it.cuts = text)
  }
}

pub fn set_style(chosen: Style) {
  if @is_unreadable {
    @held = Project { ..@everything, style: chosen }
  } else {
    @saved.change(it => it.style = chosen)
  }
}

pub fn set_everything(take next: Project) {
  @held = none

  // The slot writes over text that it can't read only when its value changes.
  if @is_unreadable and next == @saved.value {
    @saved.set(Project { ..next, script: next.script + "\n" })
  }

  @saved.set(next)
}

// Each of a project's fields has a default, so any other JSON object would read as an empty one.
pub fn from_json(text: Str) -> Project? {
  _ = try json.try_decode<HasScript>(text)
  json.try_decode<Project>(text)
}

test "whatever is saved reads back" (written: Project) {
  expect from_json(json.encode(written)) == written
}
