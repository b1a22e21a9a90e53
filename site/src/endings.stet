// What happens at 10:00, and the other ways that a count ends.
//
// If the page has watched a count all the way to 10:00, it's a full one. Otherwise it has lapsed,
// and waits for the surveyor to say whether she listened. She can also end it early herself.
import storage
import widgets/toasts
import ./address
import ./field_aids { Device }
import ./notebook
import ./periods { Second }
import ./revisions
import ./stop { Stop }
import ./timekeeping
import ./timer { Endings, Watch }

// The ends that a tab has seen. They're kept apart from the stops, since every open tab notes them,
// and one that was frozen would save its old copy of a stop over a newer one. If one is lost, its
// count has only lapsed.
live seen =
  storage.slot("endings", Endings {}, shows_notice: false, on.outside_change: timekeeping.tick())

// A saved stop as the page shows it. A count that was watched to its end is still saved as running.
pub fn applied_to(stop: Stop) -> Stop { Stop { ..stop, timer: @seen.value.applied_to(stop.timer) } }

// Notes and announces each count whose time ran out between these two looks at the clock.
pub fn notice(last_look: Moment, now: Moment, watch: Watch) {
  // This goes by the stops as they were saved, so that the end is announced here even if another
  // tab has noted it first.
  for entry in notebook.saved_where(stop => stop.timer.has_just_run_out(last_look, now)) {
    (timer, was_watched) = (entry.stop.timer, entry.stop.was_watched(watch, now))
    @seen.change(it => it.note(timer, was_watched))
    announce_time_up(entry.id)
  }
}

var last_ended: Text? = none

action announce_time_up(id: Text) {
  restart if running

  @last_ended = id
  Device.buzz()
  toasts.show("Ten minutes are up.", kind: :success)
  await sleep(1.5s)
}

// The results take the pad's place with no warning, so for a moment they mustn't take its taps.
pub live has_just_ended = announce_time_up.running and @last_ended == address.stop_id

// Whether the open stop has lapsed for an absence that was over before its time ran out.
pub live was_back_by_the_end =
  notebook.open is some(stop) and @seen.value.came_after_absence(stop.timer)

// Ends the open count at `second`, or at any later record that it has or could get back.
pub fn end_early(second: Second) {
  ends_at = max(second, revisions.latest_within_reach())
  notebook.change(stop => stop.end_early(ends_at))
}

// For a lapsed count, when she says that she listened to all of it.
pub fn end_as_full() { notebook.change(stop => stop.end_at_ten_minutes(true)) }

// For a lapsed count, when she says that she missed some of it.
pub fn end_as_incomplete() { notebook.change(stop => stop.end_at_ten_minutes(false)) }

// For a lapsed count, when she says that she stopped early. Nobody knows when that was.
pub fn end_at_last_record() { end_early(0) }
