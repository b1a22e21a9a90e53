// The first screen: what the page is for, and the surveys and stops so far.
import icons { Icon }
import locale
import widgets/dialog
import ./all_species { AllSpecies }
import ./diagram { Diagram }
import ./example { example_stop }
import ./missed
import ./notebook
import ./periods { clock_text }
import ./stop { Stop }
import ./survey_list { SurveyList }
import ./unsaved_warning { UnsavedWarning }

pub view Home() {
  live is_first_visit = notebook.entries.is_empty() and notebook.surveys.all.is_empty()

  <title>"Dawn Bird Point Count"</title>
  <main class="home">
    <Welcome is_first_visit={@is_first_visit}/>
    <div class="content">
      <UnsavedWarning/>
      if notebook.open_id is not none {
        <p class="alert warning">"That stop isn't saved in this browser."</p>
      } else if notebook.open_survey_id is not none {
        <p class="alert warning">"That survey isn't saved in this browser."</p>
      }
      if notebook.are_surveys_unreadable {
        <p class="alert warning">"Your saved surveys couldn't be read, so their stops are in none."</p>
      }
      if notebook.unreadable_count > 0 {
        <p class="alert warning">
          "{notebook.unreadable_count.with_noun("saved stop", "saved stops")} couldn't be read."
        </p>
      }
      if @is_first_visit { <HowItWorks/> }
      <SurveyList/>
      if not notebook.entries.is_empty() { <Stops/> }
      <AllSpecies stops={notebook.stops}/>
    </div>
  </main>
}

view Welcome(is_first_visit: Bool) {
  <header class="sky dark">
    <div class="welcome" class.first-visit={is_first_visit}>
      <div class="stack">
        <h1>"Dawn Bird Point Count"</h1>
        <p>
          "Stand still for ten minutes and tap what you hear. Find out how many birds made all those calls, and how many went unnoticed."
        </p>
        <div class="row">
          <button class="sun" on.click={notebook.add_stop()}>
            <Icon name={icons.plus}/>"New stop"
          </button>
          <a class="button" href="?stop={notebook.example_id}">"See an example"</a>
        </div>
      </div>
      if is_first_visit {
        <Diagram stop={example_stop()} role="img" aria-label="An example stop"/>
      }
    </div>
  </header>
}

view HowItWorks() {
  <ol class="steps">
    <li>
      <Icon name={icons.ear}/>
      <h2>"Tap each call"</h2>
      <p>"Face north, pick a species, and tap the direction and rough distance of its call."</p>
    </li>
    <li>
      <Icon name={icons.bird}/>
      <h2>"Tell birds apart"</h2>
      <p>
        "When a call is near an earlier one, say whether it's the same bird. Two that sing at once stay two."
      </p>
    </li>
    <li>
      <Icon name={icons.trending_down}/>
      <h2>"See what you missed"</h2>
      <p>
        "The faster new birds stop turning up, the fewer are left. If they don't taper off, there's no estimate."
      </p>
    </li>
  </ol>
}

view Stops() {
  <section class="stack">
    <h2>"Your stops"</h2>
    <ul class="tiles" tabindex="-1">
      for entry in notebook.entries.reversed() { <StopCard id={entry.id} stop={entry.stop}/> }
    </ul>
  </section>
}

view StopCard(id: Str, stop: Stop) {
  <li class="tile stop">
    <div class="sky dark thumbnail"><Diagram stop={stop} aria-hidden="true"/></div>
    <div class="about">
      <a href="?stop={id}">{stop.name}</a>
      <small class="muted">{locale.date_time(stop.began)}</small>
      <span>{stop.sightings.count.first_calls().size.with_noun("bird", "birds")}</span>
      <Progress stop={stop}/>
    </div>
    <button
      class="ghost icon"
      aria-label="Delete {stop.name}"
      on.click={ask_to_remove(id, stop.name)}
    >
      <Icon name={icons.trash_2}/>
    </button>
  </li>
}

view Progress(stop: Stop) {
  live verdict = stop.verdict()

  time = clock_text(stop.timer.elapsed(notebook.now))

  match stop.timer.phase(notebook.now) {
    :ready => <span class="badge">"Not started"</span>
    :listening => <span class="badge success">"Counting, {time}"</span>
    :paused => <span class="badge warning">"Paused at {time}"</span>
    :lapsed => <span class="badge warning">"Time ran out"</span>
    :ended => if @verdict is :estimated(estimate) {
      <span class="badge">{missed.headline(estimate)}</span>
    } else if stop.timer == :incomplete {
      <span class="badge">"Incomplete"</span>
    } else if not stop.timer.is_complete() {
      <span class="badge">"Ended at {time}"</span>
    }
  }
}

action ask_to_remove(id: Text, name: Text) {
  skip if running

  detail = "Its calls, flyovers and notes can't be brought back."
  if await dialog.confirm("Delete {name}?", detail, accept: "Delete", is_destructive: true) {
    notebook.remove_stop(id)
  }
}
