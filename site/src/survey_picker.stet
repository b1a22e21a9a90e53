import ./notebook

// Moves the open stop to another survey, or to none.
pub view SurveyPicker() {
  id = notebook.open_id else return

  if id == notebook.example_id or notebook.surveys.all.is_empty() { return }

  <label class="beside screen-only">
    "Survey"
    <select value={notebook.surveys.id_for(id) else ""} on.change={move(id, value)}>
      <option value="">"No survey"</option>
      for survey in notebook.surveys.all.values() {
        <option value={survey.id}>{survey.name}</option>
      }
    </select>
  </label>
}

fn move(stop: Str, choice: Text) {
  claim never uses Storage.set_file

  notebook.change_surveys(it => it.move(stop, if choice.is_empty() { none } else { choice }))
}
