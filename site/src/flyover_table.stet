// The birds that passed overhead, which are listed apart from the count.
import fields
import icons { Icon }
import extra/data_table { column }
import ./notebook
import ./periods { clock_text }
import ./revisions
import ./spot { compass_point }
import ./stop { FlockSize, Sightings }
import ./tables { one_page }

pub data Row { index: Int, species: Text, size: FlockSize, heading: Text, time: Text }
pub Row is fields.Fields

fn rows_of(sightings: Sightings) -> List<Row> {
  var rows = List<Row>()
  for index, flyover in sightings.flyovers {
    (heading, time) = (compass_point(flyover.heading), clock_text(flyover.second))
    rows.push(Row { index, species: flyover.species, size: flyover.size, heading, time })
  }

  rows
}

pub view FlyoverTable(sightings: Sightings) {
  var query = one_page
  live columns = [
    column("species", "Species", sortable: false, cell_class: "wrap"),
    column("size", "Birds", sortable: false),
    column("heading", "To", sortable: false),
    column("time", "At", sortable: false),
    data_table.actions_column("Remove", width: 48),
  ]
  live table = data_table.table(
    rows_of(sightings),
    row => "{row.index}",
    @columns,
    @query,
    on.query: @query = value,
  )

  <section class="flyovers">
    <hgroup>
      <h2>"Flyovers"</h2>
      <p>"Birds that only passed overhead are left out of the count and the estimate."</p>
    </hgroup>
    <data_table.Table table={@table} label="Flyovers" empty="Nothing flew over." cards={false}>
      view cell(row, field) {
        match field {
          "size" => <FlockSizeField row={row}/>
          "actions" => <RemoveButton row={row}/>
          else => "{@table.cell_text(row, field)}"
        }
      }
    </data_table.Table>
  </section>
}

// The size is saved as it's typed, since the time may run out first. All its digits are one step
// for Undo.
view FlockSizeField(row: Row) {
  var has_undo_step = false

  fn resize(size: FlockSize) {
    if @has_undo_step {
      notebook.change(stop => stop.sightings.flyovers[row.index].size = size)
    } else if size != row.size {
      revisions.revise(it => it.flyovers[row.index].size = size)
      @has_undo_step = true
    }
  }

  // allow(form-timing): a size has no sign or point to lose, and typing "1,200" is tested.
  <input
    class="screen-only"
    inputmode="numeric"
    style.width="4rem"
    style.text-align="end"
    aria-label="Birds in flyover {row.index + 1}"
    value={row.size}
    on.input={resize(value)}
    on.blur={@has_undo_step = false}
  />
  <span class="paper-only">{row.size.with_commas()}</span>
}

view RemoveButton(row: Row) {
  <button
    class="ghost icon screen-only"
    aria-label="Remove flyover {row.index + 1}"
    on.click={revisions.revise_once(event, it => _ = it.flyovers.remove(row.index))}
  >
    <Icon name={icons.x}/>
  </button>
}
