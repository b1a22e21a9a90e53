import ./address
import ./notebook
import ./survey_book

// Moves the open stop to another survey, or to none.
pub view SurveyPicker() {
  id = address.stop_id else return

  if id == notebook.example_id or survey_book.surveys.all.is_empty() { return }

  <label class="beside screen-only">
    "Survey"
    <select value={survey_book.surveys.id_for(id) else ""} on.change={move(id, value)}>
      <option value="">"No survey"</option>
      for survey in survey_book.surveys.all.values() {
        <option value={survey.id}>{survey.name}</option>
      }
    </select>
  </label>
}

fn move(stop: Str, choice: Text) {
  claim never uses Storage.set_file

  survey_book.change(it => it.move(stop, if choice.is_empty() { none } else { choice }))
}
