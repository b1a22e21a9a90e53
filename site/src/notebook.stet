// All the stops, which are saved in the browser, and the one that's open.
import page
import storage
import ./address
import ./endings
import ./example { example_stop }
import ./revisions
import ./stop { Stop, next_stop }
import ./survey_book

live saved = storage.records<Stop>("stops", on.outside_change: revisions.forget())

pub live is_loading = @saved.is_loading
pub live unreadable_count = @saved.unreadable.size
pub live has_failed_to_save = @saved.has_failed

pub const example_id = "example"

// The example can be changed like any stop, but it's never saved.
var sample = example_stop()

pub data Entry { key id: Text, stop: Stop }

// Oldest first.
pub live entries = @saved.all
  .map((id, stop) => Entry { id, stop: endings.applied_to(stop) })
  .sorted_by(it => it.stop.began)

pub live stops = @entries.map(entry => entry.stop)

pub live open: Stop? = match address.stop_id {
  some(id) => if id == example_id { @sample } else { @saved.all.get(id).map(endings.applied_to) }
  none => none
}

// The stops of a survey, or those in none.
pub fn entries_in(survey_id: Text?) -> List<Entry> {
  @entries.filter(entry => survey_book.surveys.id_for(entry.id) == survey_id)
}

pub fn unreadable_in(survey_id: Text) -> Int {
  @saved.unreadable.count(id => survey_book.surveys.id_for(id) == survey_id)
}

// The stops that pass a test as they were saved, before any ending is applied to them.
pub fn saved_where(is_wanted: fn(Stop) -> Bool) -> List<Entry> {
  var found = List<Entry>()
  for id, stop in @saved.all {
    if is_wanted(stop) { found.push(Entry { id, stop }) }
  }

  found
}

// Changes the open stop. To make that a step that can be undone, use `revisions.revise`.
pub fn change(make_change: fn(edit Stop)) {
  id = address.stop_id else return
  var stop = copy (@open else return)
  make_change(edit stop)
  if id == example_id { @sample = stop } else { @saved.set(id, stop) }
}

// Changes a saved stop that needn't be the open one.
pub fn change_saved(id: Str, make_change: fn(edit Stop)) { @saved.change(id, make_change) }

pub fn add_stop(survey_id: Text?) {
  id = page.uuid()
  @saved.set(id, next_stop(@stops, Clock.now()))
  if survey_id is not none { survey_book.change(it => it.move(id, survey_id)) }
  address.go_to_stop(id)
}

pub fn remove_stop(id: Str) {
  @saved.remove(id)
  if survey_book.surveys.id_for(id) is not none { survey_book.change(it => it.move(id, none)) }
}

pub fn save_again() {
  if not @saved.has_failed { return }

  // Saving any stop also saves all the others that are waiting.
  latest = copy (@entries.last() else return)
  @saved.set(latest.id, latest.stop)
}
