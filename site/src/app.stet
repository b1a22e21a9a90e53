import site
import widgets/dialog
import widgets/toasts
import widgets/tooltips
import ./address
import ./field_aids { BrowserDevice, Device, KeepAwake }
import ./home { Home }
import ./notebook
import ./stop_screen { StopScreen }
import ./survey_book
import ./survey_screen { SurveyScreen }
import ./surveys
import ./timekeeping

// There's no signal in the forest, so the page opens without one after its first visit.
const config = site.Config { offline: site.Offline {} }

with Device = BrowserDevice {}

// A morning's fieldwork can't be done again, so no stop is deleted without asking.
claim before notebook.remove_stop(_) { dialog.confirm returned true }

// Nor is a survey.
claim before surveys.Surveys.remove(_, _) { dialog.confirm returned true }

view Page() {
  if address.stop_id is some(id) and notebook.open is some(stop) {
    <StopScreen key={id} id={id} stop={stop}/>
  } else if not notebook.is_loading {
    if survey_book.open is some(survey) {
      <SurveyScreen key={survey.id} survey={survey}/>
    } else {
      <Home/>
    }
  }
  <dialog.ConfirmDialog/>
  <toasts.ToastList/>
  <tooltips.Tooltips/>
  <KeepAwake is_wanted={timekeeping.is_counting}/>
}
