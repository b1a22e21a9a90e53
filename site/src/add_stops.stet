// The stops that are in no survey, to tick and add to one.
import fields
import locale
import extra/data_table { column }
import ./notebook
import ./survey_book
import ./tables { one_page }

pub data Row { id: Text, name: Text, began: Moment }
pub Row is fields.Fields

pub view AddStops(survey_id: Text) {
  var query = one_page
  live rows =
    notebook.entries_in(none).map(it => Row { id: it.id, name: it.stop.name, began: it.stop.began })
  live columns = [column("name", "Stop", cell_class: "wrap"), column("began", "Began")]
  live table = data_table.table(
    @rows,
    row => row.id,
    @columns,
    @query,
    selectable: true,
    on.query: @query = value,
  )

  // This leaves out a stop that another tab has moved or deleted since it was ticked.
  live chosen = @table.selected_rows().map(row => row.id)

  fn add_chosen() {
    move_all(@chosen, survey_id)
    @table.clear_selection()
  }

  if @rows.is_empty() { return }
  <section class="screen-only add-stops">
    <div class="row">
      <hgroup>
        <h2>"Add stops"</h2>
        <p>"These are in no survey. Tick those that belong in this one."</p>
      </hgroup>
      <button class="end" disabled={@chosen.is_empty()} on.click={add_chosen()}>
        "Add {@chosen.size.with_noun("stop", "stops")}"
      </button>
    </div>
    <data_table.Table table={@table} label="Stops in no survey" cards={false}>
      view cell(row, field) {
        if field == "name" { {row.name} } else { {locale.date_time(row.began)} }
      }
    </data_table.Table>
  </section>
}

fn move_all(stops: [Text], survey_id: Text) {
  claim never uses Storage.set_file

  survey_book.change(it => {
    for stop in stops { it.move(stop, survey_id) }
  })
}
