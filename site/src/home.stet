// The first screen: what the page is for, and the surveys and stops so far.
import icons { Icon }
import ./address
import ./all_species { AllSpecies }
import ./diagram { Diagram }
import ./example { example_stop }
import ./notebook
import ./stop_card { StopCard }
import ./survey_book
import ./survey_list { SurveyList }
import ./unsaved_warning { UnsavedWarning }

pub view Home() {
  live is_first_visit = notebook.entries.is_empty() and survey_book.surveys.all.is_empty()

  <title>"Dawn Bird Point Count"</title>
  <main class="home">
    <Welcome is_first_visit={@is_first_visit}/>
    <div class="content">
      <UnsavedWarning/>
      if address.stop_id is not none {
        <p class="alert warning">"That stop isn't saved in this browser."</p>
      } else if address.survey_id is not none {
        <p class="alert warning">"That survey isn't saved in this browser."</p>
      }
      if survey_book.is_unreadable {
        <p class="alert warning">
          "Your saved surveys couldn't be read, so their stops are in none."
        </p>
      }
      if notebook.unreadable_count > 0 {
        <p class="alert warning">
          "{notebook.unreadable_count.with_noun("saved stop", "saved stops")} couldn't be read."
        </p>
      }
      if @is_first_visit { <HowItWorks/> }
      <SurveyList/>
      <Stops/>
      <AllSpecies entries={notebook.entries}/>
    </div>
  </main>
}

view Welcome(is_first_visit: Bool) {
  <header class="sky dark">
    <div class="welcome" class.first-visit={is_first_visit}>
      <div class="stack">
        <h1>"Dawn Bird Point Count"</h1>
        <p>
          "Stand still for ten minutes and tap what you hear. Find out how many birds made all those calls, and how many went unnoticed."
        </p>
        <div class="row">
          <button class="sun" on.click={notebook.add_stop(none)}>
            <Icon name={icons.plus}/>"New stop"
          </button>
          <a class="button" href="?stop={notebook.example_id}">"See an example"</a>
        </div>
      </div>
      if is_first_visit {
        <Diagram stop={example_stop()} role="img" aria-label="An example stop"/>
      }
    </div>
  </header>
}

view HowItWorks() {
  <ol class="steps">
    <li>
      <Icon name={icons.ear}/>
      <h2>"Tap each call"</h2>
      <p>"Face north, pick a species, and tap the direction and rough distance of its call."</p>
    </li>
    <li>
      <Icon name={icons.bird}/>
      <h2>"Tell birds apart"</h2>
      <p>
        "When a call is near an earlier one, say whether it's the same bird. Two that sing at once stay two."
      </p>
    </li>
    <li>
      <Icon name={icons.trending_down}/>
      <h2>"See what you missed"</h2>
      <p>
        "The faster new birds stop turning up, the fewer are left. If they don't taper off, there's no estimate."
      </p>
    </li>
  </ol>
}

// A count that's under way is listed even if it's in a survey, so that it isn't forgotten.
view Stops() {
  live listed = notebook.entries.filter(entry => {
    survey_book.surveys.id_for(entry.id) is none or entry.stop.timer is :running(_) | :paused(_)
  })

  if @listed.is_empty() { return }
  <section class="stack">
    <h2>"Your stops"</h2>
    <ul class="tiles" tabindex="-1">
      for entry in @listed.reversed() {
        <StopCard id={entry.id} stop={entry.stop}>
          if survey_book.surveys.survey_of(entry.id) is some(survey) {
            <small class="muted note">"In {survey.name}"</small>
          }
        </StopCard>
      }
    </ul>
  </section>
}
