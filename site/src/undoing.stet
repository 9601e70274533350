// Undo and Redo, which go through the changes to a building's beams, sketch and trade.
import icons { Icon }
import ./yard

pub view UndoButtons() {
  <button class="ghost small" disabled={not yard.can_undo} on.click={yard.undo()}>
    <Icon name={icons.undo_2}/>"Undo"
  </button>
  <button class="ghost small" disabled={not yard.can_redo} on.click={yard.redo()}>
    <Icon name={icons.redo_2}/>"Redo"
  </button>
}
