import site
import extra/panes { Pane, Panes }
import widgets/dialog
import widgets/toasts
import widgets/tooltips
import ./state/project
import ./views/editor { Editor }
import ./views/keys
import ./views/output { Output }
import ./views/preview { Preview }
import ./views/timeline { Timeline }
import ./views/top_bar { TopBar }

// The first screen depends on what's saved in the browser, so it can't be drawn ahead of time.
const config = site.Config { base: "./", render: :in_browser }

const columns = [
  Pane { label: "Script pane", least: 360 },
  Pane { label: "Results pane", least: 420 },
]

const one_column = [Pane { label: "Script pane" }]
const rows = [Pane { label: "Preview pane", least: 180 }, Pane { label: "List pane", least: 120 }]
const wide_screen = "(min-width: 860px)"

var is_wide = Window.matches_media(wide_screen)

task follow_width {
  loop {
    await Window.wait_for(["resize"])
    @is_wide = Window.matches_media(wide_screen)
  }
}

view Page() {
  <div class="app dark" class.is-stacked={not @is_wide} on.keydown={keys.press(event)}>
    <TopBar/>
    if project.is_unreadable {
      <p class="alert warning" role="alert">
        "Your saved work couldn't be read. It's left as it is, and nothing is saved over it until you edit or replace the script."
      </p>
    }
    <main>
      if not @is_wide {
        <Preview/>
        <Timeline ticks={4}/>
      }
      // Both layouts share this editor, since a new one would have no undo history.
      <Panes panes={if @is_wide { columns[..] } else { one_column[..] }}>
        view pane(index) {
          if index == 0 { <Editor/> } else { <Results/> }
        }
      </Panes>
      if @is_wide { <Timeline ticks={10}/> } else { <Output/> }
    </main>
    <dialog.ConfirmDialog/>
    <toasts.ToastList/>
    <tooltips.Tooltips/>
  </div>
}

view Results() {
  <Panes panes={rows} is_stacked={true}>
    view pane(index) {
      if index == 0 { <Preview/> } else { <Output/> }
    }
  </Panes>
}
