// The checks. Pressing one selects the text that it's about.
import icons { Icon }
import ../rules/checks { Check }
import ../state/playback
import ../state/project
import ./caret
import ./settings

pub view CheckList() {
  <div class="checks">
    if project.findings.is_empty() {
      <p class="all-clear"><Icon name={icons.circle_check}/>"Nothing needs a look."</p>
    }
    <ul>
      for index, check in project.findings key index row_height 56 {
        <li>
          <button class="plain check {check.severity.name}" on.click={visit(check)}>
            <Icon name={if check.severity is :problem { icons.circle_alert } else { icons.info }}/>
            <span class="message">{check.message}</span>
            if check.place is :script(span) {
              <small>{span.text_in(project.script_text).first_chars(160)}</small>
            }
          </button>
        </li>
      }
    </ul>
  </div>
}

fn visit(check: Check) {
  match check.place {
    :script(span) => {
      playback.follow_caret(span.from)
      caret.edit_span(span)
    }
    :cuts => Window.focus("cuts")
    :start => settings.edit_start()
  }
}
