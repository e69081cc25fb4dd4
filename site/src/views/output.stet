// The pane under the preview, with a tab for the timed list and one for the checks.
import widgets/tabs
import ../state/project
import ./check_list { CheckList }
import ./exporting { ExportButtons }
import ./list { SubtitleList }

type Tab = subtitles | checks

var open = Tab.subtitles

pub view Output() {
  <section class="output">
    <header>
      <tabs.Tabs
        id="output"
        aria-label="Results"
        items={Tab.all}
        selected={@open}
        on.select={@open = value}
      >
        view label(tab) {
          match tab {
            :subtitles => {
              "Subtitles " <span class="badge">"{project.entries.size}"</span>
            }
            :checks => {
              "Checks "
              <span class="badge" class.danger={project.problem_count > 0}>
                "{project.findings.size}"
              </span>
            }
          }
        }
      </tabs.Tabs>
      <ExportButtons/>
    </header>
    <tabs.Panel id="output" class="panel">
      match @open {
        :subtitles => <SubtitleList/>
        :checks => <CheckList/>
      }
    </tabs.Panel>
  </section>
}
