import icons { Icon }
import ./notebook

pub view UndoButtons(...div) {
  <div class="row" style.--gap="0.25rem" ...>
    <button
      class="icon"
      aria-label="Undo"
      data-tip="Undo"
      disabled={not notebook.can_undo}
      on.click={notebook.step_back()}
    >
      <Icon name={icons.undo_2}/>
    </button>
    <button
      class="icon"
      aria-label="Redo"
      data-tip="Redo"
      disabled={not notebook.can_redo}
      on.click={notebook.step_forward()}
    >
      <Icon name={icons.redo_2}/>
    </button>
  </div>
}
