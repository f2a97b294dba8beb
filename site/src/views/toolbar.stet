// The buttons in the top right corner.
import icons { Icon }
import ../state/commands
import ../state/sharing
import ../state/studio
import ./help { Help }

pub view Toolbar() {
  var shows_help = false

  <div class="toolbar">
    <button
      class="ghost icon"
      aria-label="Undo"
      data-tip="Undo"
      disabled={not studio.can_undo}
      on.click={commands.run(:undo)}
    >
      <Icon name={icons.undo_2}/>
    </button>
    <button
      class="ghost icon"
      aria-label="Redo"
      data-tip="Redo"
      disabled={not studio.can_redo}
      on.click={commands.run(:redo)}
    >
      <Icon name={icons.redo_2}/>
    </button>
    <button
      class="ghost icon"
      aria-label="Copy link"
      data-tip="Copy a link to this flower"
      on.click={sharing.copy_link()}
    >
      <Icon name={icons.link}/>
    </button>
    <button
      class="ghost icon"
      aria-label="Help"
      data-tip="How it works"
      on.click={@shows_help = true}
    >
      <Icon name={icons.circle_question_mark}/>
    </button>
  </div>
  if @shows_help { <Help on.close={@shows_help = false}/> }
}
