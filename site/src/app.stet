// A synthesizer whose wave is whatever an orbit crosses on a slice of millefiori glass.
import site
import widgets/toasts { ToastList }
import widgets/tooltips { Tooltips }
import ./state/commands
import ./state/keepsakes
import ./state/keys
import ./state/player
import ./state/speaker { BrowserSpeaker, Speaker }
import ./state/studio
import ./views/glass { Lighting }
import ./views/keyboard { Keyboard }
import ./views/overtone_chart { OvertoneChart }
import ./views/play_bar { PlayBar }
import ./views/shaping_panel { ShapingPanel }
import ./views/shelf { Shelf }
import ./views/stage { Stage }
import ./views/toolbar { Toolbar }
import ./views/tools { Tools }
import ./views/travel_bar { TravelBar }
import ./views/wave_chart { WaveChart }

const config = site.Config { wasm: ["site/src/rules/survey"] }

with Speaker = BrowserSpeaker {}

// Nothing starts or stops a note, other than a change to the keys that are down.
claim never uses Speaker.send except [keys.changed_aloud, player.send_setting]

// No flower is swapped for another, other than by the code that looks after the shelf.
claim never uses studio.replace_flower except [keepsakes.replace_own]
claim never uses studio.step except [keepsakes.step]

view Page() {
  <div
    class="instrument dark"
    on.keydown={commands.key_down(event)}
    on.keyup={player.key_up(event)}
  >
    <Lighting/>
    <header>
      <h1>"Glass Flower " <small>"Synthesizer"</small></h1>
      <Shelf/>
      <Toolbar/>
    </header>
    <main>
      <div class="middle">
        <Stage/>
        <TravelBar/>
      </div>
      <Tools/>
      <div class="readouts">
        <WaveChart/>
        <OvertoneChart/>
        <ShapingPanel/>
      </div>
    </main>
    <footer>
      <PlayBar/>
      <Keyboard/>
    </footer>
    <Tooltips/>
    <ToastList/>
  </div>
}
