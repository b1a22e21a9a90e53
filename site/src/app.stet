import widgets/dialog
import widgets/toasts
import ./home { Home }
import ./stop_screen { StopScreen }
import ./survey

// A morning's fieldwork can't be done again, so no stop is deleted without asking.
claim before survey.remove_stop(_) { dialog.confirm returned true }

view Page() {
  if survey.open is some(stop) {
    <StopScreen key={survey.open_id} stop={stop}/>
  } else if not survey.is_loading {
    <Home/>
  }
  <dialog.ConfirmDialog/>
  <toasts.ToastList/>
}
