import icons { Icon }
import ./survey

pub view UndoButtons(...div) {
  <div class="row" style.--gap="0.25rem" ...>
    <button
      class="icon"
      aria-label="Undo"
      data-tip="Undo"
      disabled={not survey.can_undo}
      on.click={survey.step_back()}
    >
      <Icon name={icons.undo_2}/>
    </button>
    <button
      class="icon"
      aria-label="Redo"
      data-tip="Redo"
      disabled={not survey.can_redo}
      on.click={survey.step_forward()}
    >
      <Icon name={icons.redo_2}/>
    </button>
  </div>
}
