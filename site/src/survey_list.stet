// The first screen's surveys, and the way to make one.
import icons { Icon }
import unicode
import widgets/dialog
import ./density { Radius }
import ./notebook
import ./radius_field { RadiusField }
import ./survey_book
import ./surveys { Survey, usual_radius }

pub view SurveyList() {
  var is_adding = false

  <section class="stack">
    <div class="row">
      <hgroup>
        <h2>"Your surveys"</h2>
        <p>"A survey gives each species' birds per hectare, over a group of stops."</p>
      </hgroup>
      <button class="end" on.click={@is_adding = true}>
        <Icon name={icons.plus}/>"New survey"
      </button>
    </div>
    if not survey_book.surveys.all.is_empty() {
      <ul class="tiles" tabindex="-1">
        for survey in survey_book.surveys.all.values().reversed() { <SurveyCard survey={survey}/> }
      </ul>
    }
  </section>
  if @is_adding { <NewSurvey on.close={@is_adding = false}/> }
}

view SurveyCard(survey: Survey) {
  live stops = notebook.entries_in(survey.id).size

  <li class="tile survey">
    <div class="about">
      <a href="?survey={survey.id}">{survey.name}</a>
      <span class="muted">"{@stops.with_noun("stop", "stops")}, within {survey.radius} m"</span>
    </div>
    <button class="ghost icon" aria-label="Delete {survey.name}" on.click={ask_to_remove(survey)}>
      <Icon name={icons.trash_2}/>
    </button>
  </li>
}

view NewSurvey(on.close) {
  var name = ""
  var radius: Radius = usual_radius
  live trimmed = unicode.trim(@name)

  <dialog.Dialog aria-label="Make a survey" on.close={on.close()}>
    <form on.submit={survey_book.add(@trimmed, @radius)}>
      <h2>"Make a survey"</h2>
      <label>"Name" <input autofocus value={edit @name}/></label>
      <RadiusField radius={@radius} on.choose={@radius = value}/>
      <footer>
        <button type="button" on.click={on.close()}>"Cancel"</button>
        <button class="primary" disabled={@trimmed.is_empty()}>"Make survey"</button>
      </footer>
    </form>
  </dialog.Dialog>
}

action ask_to_remove(survey: Survey) {
  skip if running

  claim never uses Storage.set_file

  detail = "Its stops are kept, with all their birds, and will be in no survey."
  if await dialog.confirm("Delete {survey.name}?", detail, accept: "Delete", is_destructive: true) {
    survey_book.change(it => it.remove(survey.id))
  }
}
