// The buttons in the top right corner.
import icons { Icon }
import ../state/commands
import ../state/sharing
import ../state/studio

pub view Toolbar() {
  <div class="toolbar">
    <button
      class="ghost icon"
      aria-label="Undo"
      data-tip="Undo"
      disabled={not studio.can_undo}
      on.click={commands.run(:undo)}
    >
      <Icon name={icons.undo_2}/>
    </button>
    <button
      class="ghost icon"
      aria-label="Redo"
      data-tip="Redo"
      disabled={not studio.can_redo}
      on.click={commands.run(:redo)}
    >
      <Icon name={icons.redo_2}/>
    </button>
    <button
      class="ghost icon"
      aria-label="Copy link"
      data-tip="Copy a link to this flower"
      on.click={sharing.copy_link()}
    >
      <Icon name={icons.link}/>
    </button>
  </div>
}
