// The screen of one survey.
import ./notebook
import ./radius_field { RadiusField }
import ./screen_header { ScreenHeader }
import ./surveys { Survey }
import ./unsaved_warning { UnsavedWarning }

pub view SurveyScreen(survey: Survey) {
  <main class="screen">
    <ScreenHeader
      name={survey.name}
      name_label="Survey name"
      rename_tip="Rename this survey"
      on.rename={notebook.change_surveys(it => it.rename(survey.id, value))}
    />
    <div class="sections">
      <UnsavedWarning/>
      <div class="row toolbar screen-only">
        <RadiusField
          radius={survey.radius}
          on.choose={notebook.change_surveys(it => it.set_radius(survey.id, value))}
        />
      </div>
    </div>
  </main>
}
