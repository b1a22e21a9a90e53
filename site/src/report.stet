// What's reported across stops: totals for each species, and a spreadsheet.
import csv
import fields
import ./birds { birds_in }
import ./periods { period_of }
import ./stop { Stop }

pub data SpeciesTotal { species: Text, stops: Int = 0, birds: Int = 0, flew_over: Int = 0 }
pub SpeciesTotal is fields.Fields

// A species that only flew over a stop doesn't count as heard there.
pub fn species_totals(stops: [Stop]) -> List<SpeciesTotal> {
  var totals = Map<Text, SpeciesTotal>()
  for stop in stops {
    heard = stop.sightings.count.first_calls().map(call => call.species)
    for species in Set.of(heard) {
      edit total = totals.get_or_insert(species, SpeciesTotal { species })
      total.stops += 1
      total.birds += heard.count(it => it == species)
    }

    for flyover in stop.sightings.flyovers {
      species = flyover.species
      totals.get_or_insert(species, SpeciesTotal { species }).flew_over += flyover.size
    }
  }

  totals.values().sorted_by(it => (-it.birds, it.species[..]))
}

// One row of the spreadsheet. `record` is "stop", "bird" or "flyover", and decides which of the
// other cells are filled.
data Record {
  stop: Text,
  began: Moment,
  record: Text,
  species: Text = "",
  bird: Int? = none,
  individuals: Int? = none,
  period: Int? = none,
  second: Int? = none,
  bearing: Int? = none,
  meters: Int? = none,
  is_over_100_m: Bool? = none,
  calls: Int? = none,
  at_once_with: Text = "",
  seconds_listened: Int? = none,
  share_missed: F64? = none,
  notes: Text = "",
}

Record is csv.Csv

pub fn spreadsheet(stops: [Stop]) -> Text {
  var writer = csv.Writer.for_people(',')
  writer.write_header<Record>()
  for record in stops.flat_map(records_of) {
    writer.write_record(record) catch _ { panic("a record fits its own header") }
  }

  // Excel needs this mark to read accents.
  "\u{feff}{writer.take_text()}"
}

// A stop has a row of its own, so that one where nothing was heard still shows.
fn records_of(stop: Stop) -> List<Record> {
  shared = Record { stop: stop.name, began: stop.began, record: "stop" }
  summary = Record {
    ..shared,
    seconds_listened: if stop.timer is :ended(seconds) { seconds } else { none },
    share_missed: stop.verdict().estimate()?.share_missed.round_to(3),
    notes: stop.notes,
  }

  birds = birds_in(stop.sightings.count).map(bird => Record {
    ..shared,
    record: "bird",
    species: bird.first.species,
    bird: bird.number,
    individuals: 1,
    period: bird.period() + 1,
    second: bird.first.second,
    bearing: bird.first.spot.bearing,
    meters: if bird.first.spot.is_beyond_plot() { none } else { bird.first.spot.meters },
    is_over_100_m: bird.first.spot.is_beyond_plot(),
    calls: bird.calls.size,
    at_once_with: bird.sang_with.map(number => "{number}").join(" "),
  })

  flyovers = stop.sightings.flyovers.map(flyover => Record {
    ..shared,
    record: "flyover",
    species: flyover.species,
    individuals: flyover.size,
    period: period_of(flyover.second) + 1,
    second: flyover.second,
    bearing: flyover.heading,
  })

  [summary] + birds + flyovers
}
