// Explains the instrument, and lists its keys.
import widgets/dialog { Dialog }
import widgets/shortcuts
import ../state/commands
import ../state/motion { slow_motion }

pub view Help(on.close) {
  <Dialog class="help" aria-label="How it works" on.close={on.close()}>
    <h2 tabindex="-1" autofocus>"How it works"</h2>
    <p>
      "Glassworkers bundle colored rods so that every slice shows the same flower. Here each color stands for a height in a sound wave, from cobalt at the bottom to ruby at the top."
    </p>
    <p>
      "A key sends a point round the white orbit, and the colors that it crosses become the tone. You see it {slow_motion} times slower than you hear it."
    </p>
    <h3>"Things to try"</h3>
    <ul>
      <li>
        "Slide the orbit off center. The symmetry breaks, and the canceled overtones come in."
      </li>
      <li>"Center it again. The lap now repeats, so the point slows to keep the key in tune."</li>
      <li>"Squeeze it on a flower of six, and then of five. Only the even one still repeats."</li>
      <li>"Shrink it until it fits in one color. A flat wave is silent."</li>
    </ul>
    <h3>"Body"</h3>
    <p>
      "A small nudge to the orbit can take the key's own pitch out of the sound, and leave only glassy overtones. Body fills it in with a pure tone. Where that pitch is weaker than Body, it's brought up to Body, and nothing else changes. Try it on Lotus with a Squeeze of 2%. An orbit within one color stays silent."
    </p>
    <h3>"Travel"</h3>
    <p>
      "Travel gives the orbit a Start, which is the white ring, and an End, which is the dashed pink one. Each note sets off from Start when it's struck, passes 17 stops in all, and reaches End after Time. With Return it goes back and forth. A short Time is a pluck, as on Zinnia, and a long one is a sweep."
    </p>
    <p>
      "Choose Start or End under the slice to move and shape it. They share one tilt. The charts follow the newest note that's held, and Breathe waits until Travel is off."
    </p>
    <h3>"Keys"</h3>
    <p>
      "The row from A to ; is the white keys, and the row above is the black ones. With the focus on the keys, the arrows pick any one and Enter plays it. With the focus on the slice, the arrows move the orbit or a rod, Enter adds a rod and Delete removes one."
    </p>
    <p>
      "The piano goes by place, and shows the letters of an English keyboard. Octave down, Octave up, Hold and the tune go by place too: they're the keys where an English keyboard has Z, X, C and V. Undo and Redo go by letter."
    </p>
    <shortcuts.Sheet commands={commands.all}/>
    <footer><button class="primary" on.click={on.close()}>"Back to the glass"</button></footer>
  </Dialog>
}
