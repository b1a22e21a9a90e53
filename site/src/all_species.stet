// The species of all the finished stops, whatever survey they're in.
import extra/data_table { column }
import ./downloads { DownloadButton }
import ./notebook { Entry }
import ./report
import ./tables { SpeciesName, one_page }

pub view AllSpecies(entries: [Entry]) {
  var query = one_page
  live finished = entries.filter(entry => entry.stop.timer.has_ended())
  live rows = report.species_totals(@finished.map(entry => entry.stop))
  live columns = [
    column("species", "Species", cell_class: "wrap"),
    column("stops", "Stops"),
    column("birds", "Birds"),
    column("flew_over", "Flew over"),
  ]
  live table =
    data_table.table(@rows, row => row.species, @columns, @query, on.query: @query = value)

  if @finished.is_empty() { return }
  <section class="all-species">
    <div class="row">
      <hgroup>
        <h2>"All species"</h2>
        <p>
          "From {@finished.size.with_noun("finished stop", "finished stops")}. They're kept only in this browser, so download a copy."
        </p>
      </hgroup>
      <DownloadButton entries={@finished} name="Point counts" class="end"/>
    </div>
    <data_table.Table table={@table} label="All species" empty="No birds were heard." cards={false}>
      view cell(row, field) {
        if field == "species" {
          <SpeciesName name={row.species}/>
        } else {
          "{@table.cell_text(row, field)}"
        }
      }
    </data_table.Table>
  </section>
}
