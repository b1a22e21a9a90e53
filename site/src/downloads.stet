// The buttons that download a CSV.
import icons { Icon }
import ./density { Figures }
import ./notebook { Entry }
import ./report
import ./survey_book
import ./surveys { Survey }

pub view DownloadButton(entries: [Entry], name: Str, label: Str = "Download CSV", ...button) {
  <button on.click={download(name, spreadsheet_of(entries))} ...>
    <Icon name={icons.download}/>{label}
  </button>
}

pub view DownloadTableButton(survey: Survey, figures: Figures) {
  <button
    on.click={download("{survey.name} densities", report.density_spreadsheet(survey, figures))}
  >
    <Icon name={icons.download}/>"Download table"
  </button>
}

fn spreadsheet_of(entries: [Entry]) -> Text {
  report.spreadsheet(
    entries.map(it => (it.stop, survey_book.surveys.survey_of(it.id)?.name else ""))
  )
}

fn download(name: Str, text: Str) {
  Files.download(Files.from_bytes("{name}.csv", "text/csv", text.bytes))
}
