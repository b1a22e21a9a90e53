// The distinct birds of a stop, with one row for each.
import fields
import extra/data_table { column }
import ./birds { Bird, birds_in }
import ./periods { Period, Second, clock_text, minutes_of }
import ./spot { Bearing, Meters, Spot, compass_point }
import ./stop { Stop }
import ./tables { SpeciesName, one_page }

pub data Row {
  id: Int,
  number: Int,
  species: Text,
  period: Period,
  second: Second,
  meters: Meters,
  bearing: Bearing,
  calls: Int,
  sang_with: Text,
}

pub Row is fields.Fields

fn row_of(bird: Bird) -> Row {
  Row {
    id: bird.id,
    number: bird.number,
    species: bird.first.species,
    period: bird.period(),
    second: bird.first.second,
    meters: bird.first.spot.meters,
    bearing: bird.first.spot.bearing,
    calls: bird.calls.size,
    sang_with: bird.sang_with.map(number => "Bird {number}").join(", "),
  }
}

pub view BirdTable(stop: Stop, on.inspect: Int) {
  var query = one_page
  live rows = birds_in(stop.sightings.count).map(row_of)
  live columns = [
    column("number", "Bird"),
    column("species", "Species", cell_class: "wrap card-top"),
    column("period", "Period"),
    column("second", "First heard"),
    column("meters", "Distance"),
    column("bearing", "Direction"),
    column("calls", "Calls"),
    column("sang_with", "At once with"),
  ]
  live table =
    data_table.table(@rows, row => "{row.id}", @columns, @query, on.query: @query = value)

  <section class="birds">
    <hgroup>
      <h2>"Distinct birds"</h2>
      <p>
        "Each counts once, in the period and at the place where it was first heard."
        <span class="screen-only">" Tap a number to correct it."</span>
      </p>
    </hgroup>
    <data_table.Table
      table={@table}
      class="compact-cards"
      label="Distinct birds"
      empty="No birds were heard."
    >
      view cell(row, field) {
        match field {
          "number" => <button
            aria-label="Open bird {row.number}"
            on.click={on.inspect(row.id)}
            class="dot tinted"
            style.--hue={stop.hue_of(row.species)}
          >
            "{row.number}"
          </button>
          "species" => <SpeciesName name={row.species}/>
          "period" => "{minutes_of(row.period)} min"
          "second" => "{clock_text(row.second)}"
          "meters" => "{Spot { bearing: row.bearing, meters: row.meters }.distance_text()}"
          "bearing" => "{compass_point(row.bearing)} {row.bearing}°"
          else => "{@table.cell_text(row, field)}"
        }
      }
    </data_table.Table>
  </section>
}
