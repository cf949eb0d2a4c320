import icons { Icon }
import widgets/shortcuts { Command }
import ../state

type Step = back | forward

const commands: List<Command<Step>> = [
  Command { id: Step.back, label: "Undo", keys: "mod+z" },
  Command { id: Step.forward, label: "Redo", keys: "mod+shift+z" },
]

var listener = shortcuts.Listener()

pub fn press_undo_keys(key: KeyEvent) {
  match @listener.press(key, commands) else return {
    :back => state.undo()
    :forward => state.redo()
  }
}

pub view UndoButtons() {
  <div class="undo-buttons">
    <button
      class="ghost icon"
      aria-label="Undo"
      data-tip="Undo"
      disabled={not state.can_undo}
      on.click={state.undo()}
    >
      <Icon name={icons.undo_2}/>
    </button>
    <button
      class="ghost icon"
      aria-label="Redo"
      data-tip="Redo"
      disabled={not state.can_redo}
      on.click={state.redo()}
    >
      <Icon name={icons.redo_2}/>
    </button>
  </div>
}
