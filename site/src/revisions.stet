// Undo and Redo, and the changes that they cover: this tab's, to what's noticed at the open stop.
import extra/undo
import ./address
import ./notebook
import ./periods { Second }
import ./stop { Sightings }

var history = undo.History<Sightings>.new()
pub live can_undo = @history.can_undo()
pub live can_redo = @history.can_redo()

// Changes what's been noticed at the open stop, as one step that can be undone.
pub fn revise(make_change: fn(edit Sightings)) {
  change_sightings(it => @history.change(edit it, make_change))
}

// The same for a button whose place is then taken by another, such as the next question's. The
// second half of a double click is ignored, so that it can't press that one too.
pub fn revise_once(click: PointerEvent, make_change: fn(edit Sightings)) {
  if click.click_count <= 1 { revise(make_change) }
}

// Returns false if the call can't be given that time.
pub fn correct_time(call: Int, second: Int) -> Bool {
  var stop = copy (notebook.open else return false)
  if not stop.correct_time(call, second, Clock.now()) { return false }
  revise(it => it = copy stop.sightings)
  true
}

pub fn step_back() {
  if @can_undo { change_sightings(it => @history.undo(edit it)) }
}

pub fn step_forward() {
  if @can_redo { change_sightings(it => @history.redo(edit it)) }
}

fn change_sightings(make_change: fn(edit Sightings)) {
  notebook.change(stop => make_change(edit stop.sightings))
}

// The time of the latest record that the open stop has, or that Undo or Redo could give it.
pub fn latest_within_reach() -> Second {
  var sightings = copy (notebook.open else return 0).sightings, steps = copy @history
  while steps.can_redo() { steps.redo(edit sightings) }
  var latest = sightings.last_second()
  while steps.undo(edit sightings) { latest = max(latest, sightings.last_second()) }
  latest
}

// This is for when another tab has saved a stop, since Undo could then erase its work.
pub fn forget() { @history.clear() }

task forget_on_leaving_a_stop {
  restart on address.stop_id

  forget()
}
