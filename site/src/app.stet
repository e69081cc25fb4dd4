import site
import extra/panes { Pane, Panes }
import ./views/editor { Editor }
import ./views/preview { Preview }

// The first screen depends on what's saved in the browser, so it can't be drawn ahead of time.
const config = site.Config { base: "./", render: :in_browser }

const columns = [
  Pane { label: "Script pane", least: 360 },
  Pane { label: "Results pane", least: 420 },
]

const wide_screen = "(min-width: 860px)"

var is_wide = Window.matches_media(wide_screen)

task follow_width {
  loop {
    await Window.wait_for(["resize"])
    @is_wide = Window.matches_media(wide_screen)
  }
}

view Page() {
  <div class="app dark" class.is-stacked={not @is_wide}>
    <main>
      if @is_wide {
        <Panes panes={columns}>
          view pane(index) {
            if index == 0 { <Editor/> } else { <Preview/> }
          }
        </Panes>
      } else {
        <Preview/>
        <Editor/>
      }
    </main>
  </div>
}
