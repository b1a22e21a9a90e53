// All the surveys, which are saved in the browser, and the one that's open.
import page
import storage
import ./address
import ./density { Radius }
import ./surveys { Survey, Surveys }

// The surveys are kept apart from the stops, so that nothing done to one can touch a bird. This
// area outlasts a crash.
live saved = storage.slot("surveys", Surveys(), area: :unsent)

pub live surveys = @saved.value
pub live is_unreadable = @saved.is_unreadable
pub live has_failed_to_save = @saved.has_failed

pub live open: Survey? = if address.survey_id is some(id) { @surveys.all.get(id) } else { none }

pub live survey_of_open_stop: Survey? = if address.stop_id is some(id) {
  @surveys.survey_of(id)
} else {
  none
}

pub fn change(make_change: pure fn(edit Surveys)) {
  // Stops are saved as files, so this can't change or lose a bird.
  claim never uses Storage.set_file

  @saved.change(make_change)
}

pub fn add(name: Str, radius: Radius) {
  claim never uses Storage.set_file

  id = page.uuid()
  change(it => it.add(Survey { id, name, radius }))
  address.go_to_survey(id)
}

pub fn save_again() {
  if @saved.has_failed {
    change(_ => {})
  }
}
