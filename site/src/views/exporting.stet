// The buttons that copy or download the timed list.
import browser
import icons { Icon }
import widgets/menus
import widgets/toasts
import ../rules/formats { Format }
import ../state/project

pub view ExportButtons() {
  <div class="row export">
    <button class="primary small" disabled={project.entries.is_empty()} on.click={copy_as(:srt)}>
      <Icon name={icons.clipboard}/>"Copy SRT"
    </button>
    <menus.Menu
      class="ghost small icon"
      aria-label="More ways to export"
      data-tip="More ways to export"
      disabled={project.entries.is_empty()}
    >
      view label() { <Icon name={icons.chevron_down}/> }
      for format in Format.all {
        <menus.MenuItem on.click={copy_as(format)}>"Copy as {format.label}"</menus.MenuItem>
      }
      <hr/>
      for format in Format.all {
        <menus.MenuItem on.click={download_as(format)}>"Download {format.label}"</menus.MenuItem>
      }
    </menus.Menu>
  </div>
}

action copy_as(format: Format) {
  queue if running

  if await Clipboard.write(format.write(project.entries, project.timebase)) {
    report("Copied", format)
  } else {
    toasts.show("This browser wouldn't copy the list. Download it instead.", kind: :error)
  }
}

fn download_as(format: Format) {
  Files.download(File([format.write(project.entries, project.timebase)], format.file_name))
  report("Downloaded", format)
}

fn report(verb: Str, format: Format) {
  done = "{verb} {project.entries.size.with_noun("subtitle", "subtitles")} as {format.label}"
  if project.problem_count == 0 { return toasts.show("{done}.", kind: :success) }
  problems = project.problem_count.with_noun("problem", "problems")
  toasts.show("{done}, with {problems} still in Checks.", kind: :warning)
}
