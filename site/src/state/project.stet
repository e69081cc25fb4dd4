// What the editor has typed, which is saved in the browser, and all that follows from it.
import json { Json }
import storage
import ../rules/checks
import ../rules/cuts
import ../rules/scene { Scene }
import ../rules/script { Script }
import ../rules/spaces
import ../rules/style { Style }
import ./sample

pub data Project { script: Text = "", cuts: Text = "", style: Style = Style {} }
Project is Json

live saved =
  storage.slot("project", Project { script: sample.script, cuts: sample.cuts }, area: :unsent)

pub live everything = @saved.value
pub live script_text = spaces.with_line_feeds(@saved.value.script)
pub live cuts_text = @saved.value.cuts
pub live house_style = @saved.value.style
pub live rate = @house_style.rate

pub live has_own_work = not (@script_text.is_blank() or @script_text == sample.script)
  or not (@cuts_text.is_blank() or @cuts_text == sample.cuts)

pub live dialogue = Script(@script_text, @rate)
pub live cut_list = cuts.read(@cuts_text, @rate)
pub live timed = Scene(@dialogue, @cut_list, @house_style)
pub live subtitles = @timed.subtitles
pub live entries = @timed.entries
pub live rushes = @timed.rushes
pub live findings = checks.find(@script_text, @dialogue, @cut_list, @subtitles, @rushes, @house_style)
pub live problem_count = @findings.count(check => check.severity is :problem)

pub fn set_script(text: Str) { @saved.change(it => it.script = text) }

pub fn set_cuts(text: Str) { @saved.change(it => it.cuts = text) }

pub fn set_style(chosen: Style) { @saved.change(it => it.style = chosen) }

pub fn set_everything(next: Project) { @saved.set(next) }
