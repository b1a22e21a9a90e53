// A survey's species, with one row for each.
import fields
import extra/data_table { column }
import ./density { SpeciesFigures, density_text }
import ./missed
import ./removal { fewest_birds }
import ./tables { SpeciesName, one_page }

pub data Row {
  species: Text,
  stops: Int,
  birds: Int,
  new: Text,
  heard: Text,
  missed: Text,
  estimated: Text,
  range: Text,
}

pub Row is fields.Fields

fn row_of(figures: SpeciesFigures) -> Row {
  estimate = figures.finding.density()
  Row {
    species: figures.species,
    stops: figures.stops,
    birds: figures.birds,
    new: figures.new.map(birds => "{birds}").join(", "),
    heard: density_text(figures.heard),
    missed: estimate.map(it => missed.share_text(it.share_missed)) else "",
    estimated: estimate.map(it => density_text(it.best)) else figures.finding.why_none(),
    range: estimate?.range_text() else "",
  }
}

pub view DensityTable(species: [SpeciesFigures]) {
  var query = one_page
  live rows = species.map(row_of)
  live columns = [
    column("species", "Species", sortable: false, cell_class: "wrap"),
    column("stops", "Stops", sortable: false),
    column("birds", "Birds", sortable: false),
    column("new", "New by period", sortable: false, numeric: true),
    column("heard", "Heard per ha", sortable: false, numeric: true),
    column("missed", "Missed", sortable: false, numeric: true),
    column("estimated", "Estimated per ha", sortable: false, numeric: true),
    column("range", "95% range", sortable: false, numeric: true),
  ]
  live table =
    data_table.table(@rows, row => row.species, @columns, @query, on.query: @query = value)

  <section class="densities">
    <hgroup>
      <h2>"Birds per hectare"</h2>
      <p>
        "A bird counts if its first call was within the radius, or on it. Flyovers never count."
      </p>
    </hgroup>
    <data_table.Table
      table={@table}
      class="compact-cards"
      label="Birds per hectare"
      empty="No birds were heard within the radius."
    >
      view cell(row, field) {
        if field == "species" {
          <SpeciesName name={row.species}/>
        } else {
          "{@table.cell_text(row, field)}"
        }
      }
    </data_table.Table>
    <p class="muted caveat">
      "A species gets an estimate if it has at least {fewest_birds} birds, and its new birds in each two minutes are declining. The range covers only birds missed at these stops, and not differences between places or misjudged distances."
    </p>
  </section>
}
