// The screen of one survey.
import ./add_stops { AddStops }
import ./notebook
import ./radius_field { RadiusField }
import ./screen_header { ScreenHeader }
import ./stop_card { StopCard }
import ./surveys { Survey }
import ./unsaved_warning { UnsavedWarning }

pub view SurveyScreen(survey: Survey) {
  live entries = notebook.entries_in(survey.id)

  <main class="screen">
    <ScreenHeader
      name={survey.name}
      name_label="Survey name"
      rename_tip="Rename this survey"
      on.rename={notebook.change_surveys(it => it.rename(survey.id, value))}
    >
      <button class="primary screen-only" on.click={notebook.add_stop(survey.id)}>"New stop"</button>
    </ScreenHeader>
    <div class="sections">
      <UnsavedWarning/>
      <div class="row toolbar screen-only">
        <RadiusField
          class="beside"
          radius={survey.radius}
          on.choose={notebook.change_surveys(it => it.set_radius(survey.id, value))}
        />
      </div>
      <ul class="tiles" tabindex="-1">
        for entry in @entries { <StopCard id={entry.id} stop={entry.stop}/> }
      </ul>
      <AddStops survey_id={survey.id}/>
    </div>
  </main>
}
