// All the stops and surveys, which are saved in the browser, and the one that's open.
import page
import router
import storage
import widgets/toasts
import ./density { Radius }
import ./example { example_stop }
import ./field_aids { Device }
import ./periods { Second }
import ./revisions
import ./stop { Stop, next_stop }
import ./surveys { Survey, Surveys }
import ./timer { Endings, Watch }

pub const example_id = "example"

live saved = storage.records<Stop>("stops", on.outside_change: revisions.forget())

// These are kept apart from the stops, since every open tab notes them, and one that was frozen
// would save its old copy of a stop over a newer one. If one is lost, its count has only lapsed.
live endings = storage.slot("endings", Endings {}, shows_notice: false, on.outside_change: tick())

// Every open tab renews this as it ticks, so it's kept apart from the stops too.
live watch = storage.slot("watch", Watch {}, shows_notice: false)

// So are these, so that nothing done to a survey can touch a bird. This area outlasts a crash.
live saved_surveys = storage.slot("surveys", Surveys(), area: :unsent)

pub live surveys = @saved_surveys.value

fn with_ending(stop: Stop) -> Stop {
  Stop { ..stop, timer: @endings.value.applied_to(stop.timer) }
}

// The example can be changed like any stop, but it's never saved.
var sample = example_stop()

pub var now = Clock.now()

pub data Entry { key id: Text, stop: Stop }

// Oldest first.
pub live entries =
  @saved.all.map((id, stop) => Entry { id, stop: with_ending(stop) }).sorted_by(it => it.stop.began)

pub live stops = @entries.map(entry => entry.stop)

// The stops of a survey, or those in none.
pub fn entries_in(survey_id: Text?) -> List<Entry> {
  @entries.filter(entry => @surveys.id_for(entry.id) == survey_id)
}

pub fn unreadable_in(survey_id: Text) -> Int {
  @saved.unreadable.count(id => @surveys.id_for(id) == survey_id)
}

pub live is_counting = @stops.any(stop => stop.timer.phase(@now) == :listening)

pub live is_loading = @saved.is_loading
pub live unreadable_count = @saved.unreadable.size
pub live are_surveys_unreadable = @saved_surveys.is_unreadable
pub live has_failed_to_save = @saved.has_failed or @saved_surveys.has_failed

pub live open_id = router.query("stop")

pub live open: Stop? = match @open_id {
  some(id) => if id == example_id { @sample } else { @saved.all.get(id).map(with_ending) }
  none => none
}

pub live open_survey_id = router.query("survey")

pub live open_survey: Survey? = if @open_survey_id is some(id) {
  @surveys.all.get(id)
} else {
  none
}

pub live survey_of_open_stop: Survey? = if @open_id is some(id) {
  @surveys.survey_of(id)
} else {
  none
}

// Whether the open stop has lapsed for an absence that was over before its time ran out.
pub live was_back_by_the_end = @open is some(stop) and @endings.value.came_after_absence(stop.timer)

task keep_time {
  run while @is_counting

  loop {
    await sleep(250ms)
    tick()
  }
}

action tick() {
  // Time that passes never rewrites a stop, so a tab that's left open can't erase another's calls.
  claim never uses Storage.set_file

  moment = Clock.now()
  last_look = replace(edit @now, moment)
  @watch.change(it => it.look(moment))

  // These are the stops as they were saved, so that the end is announced here even if another tab
  // has noted it first.
  for id, stop in @saved.all {
    if not stop.timer.has_just_run_out(last_look, moment) { continue }
    (timer, was_watched) = (stop.timer, stop.was_watched(@watch.value, moment))
    @endings.change(it => it.note(timer, was_watched))
    announce_time_up(id)
  }
}

var last_ended: Text? = none

action announce_time_up(id: Text) {
  restart if running

  @last_ended = id
  Device.buzz()
  toasts.show("Ten minutes are up.", kind: :success)
  await sleep(1.5s)
}

// The results take the pad's place with no warning, so for a moment they mustn't take its taps.
pub live has_just_ended = announce_time_up.running and @last_ended == @open_id

pub fn change(make_change: fn(edit Stop)) {
  id = @open_id else return
  var stop = copy (@open else return)
  make_change(edit stop)
  if id == example_id { @sample = stop } else { @saved.set(id, stop) }
}

pub fn add_stop(survey_id: Text?) {
  id = page.uuid()
  @saved.set(id, next_stop(@stops, Clock.now()))
  if survey_id is not none { change_surveys(it => it.move(id, survey_id)) }
  router.push("?stop={id}")
}

pub fn change_surveys(make_change: pure fn(edit Surveys)) {
  // Stops are saved as files, so this can't change or lose a bird.
  claim never uses Storage.set_file

  @saved_surveys.change(make_change)
}

pub fn add_survey(name: Str, radius: Radius) {
  claim never uses Storage.set_file

  id = page.uuid()
  change_surveys(it => it.add(Survey { id, name, radius }))
  router.push("?survey={id}")
}

pub fn save_again() {
  if @saved_surveys.has_failed {
    change_surveys(_ => {})
  }

  if not @saved.has_failed { return }

  // Saving any stop also saves all the others that are waiting.
  latest = copy (@entries.last() else return)
  @saved.set(latest.id, latest.stop)
}

pub fn remove_stop(id: Str) {
  @saved.remove(id)
  if @surveys.id_for(id) is not none { change_surveys(it => it.move(id, none)) }
}

// Starts or resumes the open stop. Nobody can listen at two points at once, so any other is paused.
pub fn run() {
  // A new watch on a count that's already running would hide an absence.
  if @open?.timer is :running(_) { return }

  moment = Clock.now()
  @now = moment
  for entry in @entries.filter(it => it.id != @open_id and it.stop.timer is :running(_)) {
    @saved.change(entry.id, stop => stop.pause(@watch.value, moment))
  }

  change(stop => {
    if stop.timer == :ready { stop.began = moment }
    stop.timer.run(moment)
  })

  @watch.set(Watch { timer: @open?.timer, last_look: moment })
}

pub fn pause() { change(stop => stop.pause(@watch.value, Clock.now())) }

// Ends the open count at `second`, or at any later record that it has or could get back.
pub fn end_early(second: Second) {
  ends_at = max(second, revisions.latest_within_reach())
  change(stop => stop.end_early(ends_at))
}

// For a lapsed count, when she says that she listened to all of it.
pub fn end_as_full() { change(stop => stop.end_at_ten_minutes(true)) }

// For a lapsed count, when she says that she missed some of it.
pub fn end_as_incomplete() { change(stop => stop.end_at_ten_minutes(false)) }

// For a lapsed count, when she says that she stopped early. Nobody knows when that was.
pub fn end_at_last_record() { end_early(0) }
