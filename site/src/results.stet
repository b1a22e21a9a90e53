// What a finished stop yields.
import icons { Icon }
import locale
import ./address
import ./bird_table { BirdTable }
import ./decline_chart { DeclineChart }
import ./downloads { DownloadButton }
import ./field_aids { Device }
import ./flyover_table { FlyoverTable }
import ./missed { Method, Missed }
import ./notebook { Entry }
import ./question_card { QuestionCard }
import ./replay { Replay }
import ./stop { Sightings, Stop }
import ./survey_picker { SurveyPicker }
import ./timekeeping
import ./undo_buttons { UndoButtons }
import ./unsaved_warning { UnsavedWarning }

pub view Results(id: Text, stop: Stop, on.inspect: Int) {
  live verdict = stop.verdict()
  live seconds_listened = stop.timer.elapsed(timekeeping.now)

  <div class="results">
    <UnsavedWarning/>
    <div class="row toolbar">
      <p class="muted">
        if address.stop_id == notebook.example_id {
          "This is a made-up example. Changes to it aren't saved."
        } else {
          {locale.date_time(stop.began, :long)}
        }
      </p>
      <SurveyPicker/>
      <div class="row screen-only">
        <UndoButtons/>
        <DownloadButton entries={[Entry { id, stop }]} name={stop.name}/>
        <button on.click={Device.print()}><Icon name={icons.printer}/>"Print"</button>
      </div>
    </div>
    <div class="pair">
      <Replay stop={stop} on.inspect={on.inspect(value)}/>
      <div class="stack findings">
        <QuestionCard stop={stop}/>
        <Totals sightings={stop.sightings}/>
        <Missed verdict={@verdict} seconds_listened={@seconds_listened}/>
        if stop.timer.ran_ten_minutes() { <FullOrIncomplete is_full={stop.timer.is_full()}/> }
        <div>
          <h3>"New birds in each two minutes"</h3>
          <DeclineChart stop={stop} estimate={@verdict.estimate()}/>
        </div>
        <Method/>
      </div>
    </div>
    <BirdTable stop={stop} on.inspect={on.inspect(value)}/>
    <div class="pair">
      <FlyoverTable sightings={stop.sightings}/>
      <Notes notes={stop.notes}/>
    </div>
  </div>
}

view Totals(sightings: Sightings) {
  <dl class="totals">
    <div><dt>"Distinct birds"</dt><dd>"{sightings.count.first_calls().size}"</dd></div>
    <div><dt>"Species"</dt><dd>"{sightings.species_counted().size}"</dd></div>
    <div><dt>"Calls"</dt><dd>"{sightings.count.calls.size}"</dd></div>
    <div><dt>"Flew over"</dt><dd>{sightings.birds_overhead().with_commas()}</dd></div>
  </dl>
}

// The page can't know that the surveyor walked off and left it open, so she can say so here.
view FullOrIncomplete(is_full: Bool) {
  <div class="row screen-only">
    <span class="muted">
      if is_full { "Didn't listen for all ten minutes?" } else { "Listened for all ten minutes?" }
    </span>
    <button
      on.click={if event.click_count <= 1 { notebook.change(it => it.set_full(not is_full)) }}
    >
      if is_full { "Call it incomplete" } else { "Make it a full count" }
    </button>
  </div>
}

view Notes(notes: Text) {
  <section>
    <hgroup>
      <h2>"Notes"</h2>
      <p>"Wind, rain, a loud river, howler monkeys: whatever made it harder to hear."</p>
    </hgroup>
    <textarea
      aria-label="Notes"
      value={notes}
      on.input={notebook.change(it => it.notes = copy value)}
    ></textarea>
  </section>
}
