// The buttons under the sheet.
import icons { Icon }
import ./desk
import ./drawing
import ./journey
import ./reshaping
import ./sharing { ShareButton }
import ./sign_store

pub view Tools() {
  <div class="tools" class.crowded={desk.is_reshaping}>
    if drawing.is_ruling {
      <button class="small primary" on.click={drawing.lift_pen()}>"Lift the pen"</button>
      <button class="small ghost" on.click={drawing.abandon()}>"Cancel"</button>
    } else {
      <ReshapingButtons/>
      <button class="small" on.click={desk.use_picture()}>"Use the old picture"</button>
      <button class="small ghost" disabled={desk.sign is none} on.click={desk.erase()}>
        <Icon name={icons.eraser}/>"Erase"
      </button>
      <UndoButtons/>
      <ShareButton/>
    }
    if sign_store.can_bring_back {
      <button class="small bring-back" on.click={desk.bring_back()}>"Bring back my signs"</button>
    }
  </div>
}

// "Reshape" and "Done" are one button, so that it keeps the focus.
view ReshapingButtons() {
  <button
    class="small"
    class.primary={desk.is_reshaping}
    disabled={desk.sign is none}
    on.click={desk.toggle_reshaping()}
  >
    if desk.is_reshaping { "Done" } else { "Reshape" }
  </button>
  if desk.is_reshaping {
    <button class="small" disabled={not reshaping.can_remove} on.click={desk.remove_point()}>
      "Remove point"
    </button>
  }
}

view UndoButtons() {
  <button
    class="small ghost"
    disabled={not sign_store.history.can_undo() and reshaping.held is none}
    on.click={desk.retrace(:back, journey.rack)}
  >
    <Icon name={icons.undo_2}/>"Undo"
  </button>
  <button
    class="small ghost"
    disabled={not sign_store.history.can_redo() or reshaping.held is not none}
    on.click={desk.retrace(:forward, journey.rack)}
  >
    <Icon name={icons.redo_2}/>"Redo"
  </button>
}
