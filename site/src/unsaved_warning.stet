import ./notebook
import ./survey_book

// The notice of a failed save doesn't come back once it's dismissed, however many more fail. This
// stays for as long as anything could be lost.
pub view UnsavedWarning() {
  if not (notebook.has_failed_to_save or survey_book.has_failed_to_save) { return }
  <div class="alert warning unsaved screen-only">
    <div class="row">
      <p>
        "Your latest changes aren't saved, and will be lost if this page closes. Free some space on this device, or download the CSV of each finished stop."
      </p>
      <button on.click={save_again()}>"Try saving again"</button>
    </div>
  </div>
}

fn save_again() {
  survey_book.save_again()
  notebook.save_again()
}
