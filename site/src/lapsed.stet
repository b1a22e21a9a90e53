// Asks whether the surveyor listened, in the place of a lapsed count's results.
import ./endings
import ./survey_picker { SurveyPicker }

pub view Lapsed() {
  harm = "Minutes that nobody listened to would look quiet, and make the estimate of missed birds too low."

  <section class="card stack lapsed">
    <h2>"Did you listen for all ten minutes?"</h2>
    if endings.was_back_by_the_end {
      <p>"This page seems to have been closed or asleep for part of the count. {harm}"</p>
      <div class="row">
        <button on.click={endings.end_as_full()}>"Yes, all ten minutes"</button>
        <button on.click={endings.end_as_incomplete()}>"No, I missed some"</button>
      </div>
    } else {
      <p>"The time ran out while this page was closed or asleep. {harm}"</p>
      <div class="row">
        <button on.click={endings.end_as_full()}>"Yes, to the end"</button>
        <button on.click={endings.end_at_last_record()}>"No, I stopped early"</button>
      </div>
    }
    <SurveyPicker/>
  </section>
}
