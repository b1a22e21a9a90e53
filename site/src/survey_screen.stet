// The screen of one survey: its figures, and the stops that they do and don't come from.
import icons { Icon }
import ./add_stops { AddStops }
import ./birds { open_questions }
import ./density { Figures }
import ./density_table { DensityTable }
import ./downloads { DownloadButton, DownloadTableButton }
import ./field_aids { Device }
import ./notebook { Entry }
import ./radius_field { RadiusField }
import ./screen_header { ScreenHeader }
import ./stop_card { StopCard }
import ./survey_book
import ./surveys { Survey }
import ./timekeeping
import ./timer { Timer }
import ./unsaved_warning { UnsavedWarning }

pub view SurveyScreen(survey: Survey) {
  live entries = notebook.entries_in(survey.id)
  live figures = density.figures_for(@entries.map(entry => entry.stop), survey.radius)
  live used = @entries.filter(entry => entry.stop.timer.is_full())
  live left_out = @entries.filter(entry => not entry.stop.timer.is_full())
  live unreadable = notebook.unreadable_in(survey.id)
  live flagged = @used.filter(entry => not open_questions(entry.stop.sightings.count).is_empty())

  <main class="screen">
    <ScreenHeader
      name={survey.name}
      name_label="Survey name"
      rename_tip="Rename this survey"
      on.rename={survey_book.change(it => it.rename(survey.id, value))}
    >
      <button class="primary screen-only" on.click={notebook.add_stop(survey.id)}>
        "New stop"
      </button>
    </ScreenHeader>
    <div class="sections">
      <UnsavedWarning/>
      <Toolbar survey={survey} entries={@entries} figures={@figures}/>
      <Effort survey={survey} stops={@entries.size + @unreadable} figures={@figures}/>
      if @unreadable > 0 {
        <p class="alert warning">
          "This leaves out {@unreadable.with_noun("saved stop", "saved stops")} that couldn't be read."
        </p>
      }
      if not @flagged.is_empty() {
        <p class="alert warning flag">
          "There are unanswered questions at {@flagged.map(entry => entry.stop.name).join(", ")}. Until they're answered, those calls count as new birds."
        </p>
      }
      if @figures is some(figures) { <DensityTable species={figures.rows}/> }
      <FullCounts entries={@used} flagged={Set.of(@flagged.map(entry => entry.id))}/>
      <LeftOut entries={@left_out}/>
      <AddStops survey_id={survey.id}/>
    </div>
  </main>
}

view Toolbar(survey: Survey, entries: [Entry], figures: Figures?) {
  live finished = entries.filter(entry => entry.stop.timer.has_ended())

  <div class="row screen-only">
    <RadiusField
      class="beside"
      radius={survey.radius}
      on.choose={survey_book.change(it => it.set_radius(survey.id, value))}
    />
    <div class="row end">
      if figures is some(found) { <DownloadTableButton survey={survey} figures={found}/> }
      if not @finished.is_empty() {
        <DownloadButton entries={@finished} name="{survey.name} stops" label="Download stops"/>
      }
      <button on.click={Device.print()}><Icon name={icons.printer}/>"Print"</button>
    </div>
  </div>
}

view Effort(survey: Survey, stops: Int, figures: Figures?) {
  <dl class="stats">
    <div><dt>"Radius"</dt><dd>"{survey.radius} m"</dd></div>
    <div><dt>"Stops used"</dt><dd>"{figures?.full_counts else 0} of {stops}"</dd></div>
    if figures is some(found) {
      <div><dt>"Area"</dt><dd>"{found.hectares.to_fixed(2)} ha"</dd></div>
    }
  </dl>
  if figures is none {
    <p class="empty">"This survey has no full counts, so there are no figures."</p>
  }
}

view FullCounts(entries: [Entry], flagged: Set<Text>) {
  if entries.is_empty() { return }
  <section class="used">
    <hgroup>
      <h2>"Full counts"</h2>
      <p>"Each adds one circle to the area, even if nothing was heard."</p>
    </hgroup>
    <ul class="tiles" tabindex="-1">
      for entry in entries {
        <StopCard id={entry.id} stop={entry.stop}>
          if flagged.has(entry.id) { <span class="badge warning">"Unanswered questions"</span> }
        </StopCard>
      }
    </ul>
  </section>
}

view LeftOut(entries: [Entry]) {
  if entries.is_empty() { return }
  <section class="left-out">
    <hgroup>
      <h2>"Left out"</h2>
      <p>"A survey uses only counts that were listened to for all ten minutes."</p>
    </hgroup>
    <ul class="tiles" tabindex="-1">
      for entry in entries {
        <StopCard id={entry.id} stop={entry.stop}>
          <small class="note">
            "Left out, since {why_left_out(entry.stop.timer, timekeeping.now)}."
          </small>
        </StopCard>
      }
    </ul>
  </section>
}

fn why_left_out(timer: Timer, now: Moment) -> Str {
  match timer.phase(now) {
    :ready => "it hasn't started"
    :listening => "it's still running"
    :paused => "it's paused"
    :lapsed => "it's waiting for your answer"
    :ended => if timer == :incomplete { "it's incomplete" } else { "it ended early" }
  }
}
