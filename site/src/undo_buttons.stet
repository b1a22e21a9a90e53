import icons { Icon }
import ./revisions

pub view UndoButtons(...div) {
  <div class="row" style.--gap="0.25rem" ...>
    <button
      class="icon"
      aria-label="Undo"
      data-tip="Undo"
      disabled={not revisions.can_undo}
      on.click={revisions.step_back()}
    >
      <Icon name={icons.undo_2}/>
    </button>
    <button
      class="icon"
      aria-label="Redo"
      data-tip="Redo"
      disabled={not revisions.can_redo}
      on.click={revisions.step_forward()}
    >
      <Icon name={icons.redo_2}/>
    </button>
  </div>
}
