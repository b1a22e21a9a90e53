// The clock that ticks while a count runs, and starting and pausing one.
import storage
import ./address
import ./endings
import ./notebook
import ./timer { Watch }

// The time of the latest tick.
pub var now = Clock.now()

pub live is_counting = notebook.stops.any(stop => stop.timer.phase(@now) == :listening)

// Every open tab renews this as it ticks. It's kept apart from the stops, since a tab that was
// frozen would save its old copy of a stop over a newer one.
live watch = storage.slot("watch", Watch {}, shows_notice: false)

task keep_time {
  run while @is_counting

  loop {
    await sleep(250ms)
    tick()
  }
}

pub action tick() {
  // Time that passes never rewrites a stop, so a tab that's left open can't erase another's calls.
  claim never uses Storage.set_file

  moment = Clock.now()
  last_look = replace(edit @now, moment)
  @watch.change(it => it.look(moment))
  endings.notice(last_look, moment, @watch.value)
}

// Starts or resumes the open stop. Nobody can listen at two points at once, so any other is paused.
pub fn run() {
  // A new watch on a count that's already running would hide an absence.
  if notebook.open?.timer is :running(_) { return }

  moment = Clock.now()
  @now = moment
  others = notebook.entries.filter(it => it.id != address.stop_id and it.stop.timer is :running(_))
  for entry in others {
    notebook.change_saved(entry.id, stop => stop.pause(@watch.value, moment))
  }

  notebook.change(stop => {
    if stop.timer == :ready { stop.began = moment }
    stop.timer.run(moment)
  })

  @watch.set(Watch { timer: notebook.open?.timer, last_look: moment })
}

pub fn pause() {
  notebook.change(stop => stop.pause(@watch.value, Clock.now()))
}
