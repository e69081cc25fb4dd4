import icons { Icon }
import ./files { FileButtons }
import ./help { Help }
import ./settings { Settings }

pub view TopBar() {
  <header>
    <h1><Icon name={icons.captions}/>"Subtitle Script Editor"</h1>
    <p>"Type the dialogue and a few times. The rest is worked out."</p>
    <div class="tools">
      <FileButtons/>
      <Settings/>
      <Help/>
    </div>
  </header>
}
