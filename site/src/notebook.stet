// All the stops and surveys, which are saved in the browser, and the one that's open.
import page
import router
import storage
import ./density { Radius }
import ./endings
import ./example { example_stop }
import ./revisions
import ./stop { Stop, next_stop }
import ./surveys { Survey, Surveys }

pub const example_id = "example"

live saved = storage.records<Stop>("stops", on.outside_change: revisions.forget())

// These are kept apart from the stops, so that nothing done to a survey can touch a bird. This area
// outlasts a crash.
live saved_surveys = storage.slot("surveys", Surveys(), area: :unsent)

pub live surveys = @saved_surveys.value

// The example can be changed like any stop, but it's never saved.
var sample = example_stop()

pub data Entry { key id: Text, stop: Stop }

// Oldest first.
pub live entries = @saved.all
  .map((id, stop) => Entry { id, stop: endings.applied_to(stop) })
  .sorted_by(it => it.stop.began)

// The stops that pass a test as they were saved, before any ending is applied to them.
pub fn saved_where(is_wanted: fn(Stop) -> Bool) -> List<Entry> {
  var found = List<Entry>()
  for id, stop in @saved.all {
    if is_wanted(stop) { found.push(Entry { id, stop }) }
  }

  found
}

pub live stops = @entries.map(entry => entry.stop)

// The stops of a survey, or those in none.
pub fn entries_in(survey_id: Text?) -> List<Entry> {
  @entries.filter(entry => @surveys.id_for(entry.id) == survey_id)
}

pub fn unreadable_in(survey_id: Text) -> Int {
  @saved.unreadable.count(id => @surveys.id_for(id) == survey_id)
}

pub live is_loading = @saved.is_loading
pub live unreadable_count = @saved.unreadable.size
pub live are_surveys_unreadable = @saved_surveys.is_unreadable
pub live has_failed_to_save = @saved.has_failed or @saved_surveys.has_failed

pub live open_id = router.query("stop")

pub live open: Stop? = match @open_id {
  some(id) => if id == example_id { @sample } else { @saved.all.get(id).map(endings.applied_to) }
  none => none
}

pub live open_survey_id = router.query("survey")

pub live open_survey: Survey? = if @open_survey_id is some(id) {
  @surveys.all.get(id)
} else {
  none
}

pub live survey_of_open_stop: Survey? = if @open_id is some(id) {
  @surveys.survey_of(id)
} else {
  none
}

pub fn change(make_change: fn(edit Stop)) {
  id = @open_id else return
  var stop = copy (@open else return)
  make_change(edit stop)
  if id == example_id { @sample = stop } else { @saved.set(id, stop) }
}

// Changes a saved stop that needn't be the open one.
pub fn change_saved(id: Str, make_change: fn(edit Stop)) { @saved.change(id, make_change) }

pub fn add_stop(survey_id: Text?) {
  id = page.uuid()
  @saved.set(id, next_stop(@stops, Clock.now()))
  if survey_id is not none { change_surveys(it => it.move(id, survey_id)) }
  router.push("?stop={id}")
}

pub fn change_surveys(make_change: pure fn(edit Surveys)) {
  // Stops are saved as files, so this can't change or lose a bird.
  claim never uses Storage.set_file

  @saved_surveys.change(make_change)
}

pub fn add_survey(name: Str, radius: Radius) {
  claim never uses Storage.set_file

  id = page.uuid()
  change_surveys(it => it.add(Survey { id, name, radius }))
  router.push("?survey={id}")
}

pub fn save_again() {
  if @saved_surveys.has_failed {
    change_surveys(_ => {})
  }

  if not @saved.has_failed { return }

  // Saving any stop also saves all the others that are waiting.
  latest = copy (@entries.last() else return)
  @saved.set(latest.id, latest.stop)
}

pub fn remove_stop(id: Str) {
  @saved.remove(id)
  if @surveys.id_for(id) is not none { change_surveys(it => it.move(id, none)) }
}
