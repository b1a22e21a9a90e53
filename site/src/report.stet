// What's reported across stops: totals for each species, and the spreadsheets.
import csv
import fields
import ./birds { birds_in }
import ./density { Figures, SpeciesFigures }
import ./periods { period_of }
import ./stop { Flyover, Stop }
import ./surveys { Survey }

pub data SpeciesTotal { species: Text, stops: Int = 0, birds: Int = 0, flew_over: Int = 0 }
pub SpeciesTotal is fields.Fields

// How many birds of a species were counted at a stop. A bird is known by its first call.
spec fn counted_at(stop: Stop, species: Str) -> Int {
  stop.sightings.count.calls.values()
    .count(call => call.bird == call.id and call.species == species)
}

spec fn overhead_in(flyovers: [Flyover], species: Str) -> Int {
  flyovers.sum(flyover => if flyover.species == species { flyover.size } else { 0 })
}

spec fn is_total_of(total: SpeciesTotal, species: Str, stops: [Stop]) -> Bool {
  total.birds == stops.sum(stop => counted_at(stop, species))
    and total.stops == stops.count(stop => counted_at(stop, species) > 0)
    and total.flew_over == stops.sum(stop => overhead_in(stop.sightings.flyovers, species))
}

// A species that only flew over a stop doesn't count as heard there.
pub fn species_totals(stops: [Stop]) -> List<SpeciesTotal> {
  claim every total in result {
    is_total_of(total, total.species, stops) and total.birds + total.flew_over > 0
  }

  // No species is listed twice, and none is left out.
  claim every i, one in result {
    every j, other in result { i == j or one.species != other.species }
  }

  claim every species: Text {
    result.any(it => it.species == species) or is_total_of(SpeciesTotal { species }, species, stops)
  }

  var totals = Map<Text, SpeciesTotal>()
  for at, stop in stops {
    invariant every species: Text { is_total_of(so_far(totals, species), species, stops[..at]) }
    invariant is_tidy(totals)

    add_birds(edit totals, stop)
    add_flyovers(edit totals, stop)
  }

  totals.values().sorted_by(it => (-it.birds, it.species[..]))
}

spec fn so_far(totals: Map<Text, SpeciesTotal>, species: Text) -> SpeciesTotal {
  totals.get(species) else SpeciesTotal { species }
}

// Each total is kept under its own species, and has at least one bird.
spec fn is_tidy(totals: Map<Text, SpeciesTotal>) -> Bool {
  every species, total in totals {
    total.species == species and total.birds + total.flew_over > 0
  }
}

fn add_birds(edit totals: Map<Text, SpeciesTotal>, stop: Stop) {
  proved require is_tidy(totals)
  claim is_tidy(totals)
  claim every species: Text {
    (before, after) = (so_far(old totals, species), so_far(totals, species))
    after.birds == before.birds + counted_at(stop, species)
      and after.stops == before.stops + Int(counted_at(stop, species) > 0)
      and after.flew_over == before.flew_over
  }

  heard = stop.sightings.count.first_calls().map(call => call.species)
  prove every name: Text { heard.count(it => it == name) == counted_at(stop, name) }
  prove every name: Text { heard.has(name) == (counted_at(stop, name) > 0) }
  distinct = Set.of(heard)
  for species in distinct {
    invariant is_tidy(totals)
    invariant every name: Text {
      (before, after) = (so_far(old totals, name), so_far(totals, name))
      is_done = heard.has(name) and not _rest.has(name)
      after.birds == before.birds + (if is_done { counted_at(stop, name) } else { 0 })
        and after.stops == before.stops + Int(is_done)
        and after.flew_over == before.flew_over
    }

    edit total = totals.get_or_insert(species, SpeciesTotal { species })
    total.stops += 1
    total.birds += heard.count(it => it == species)
  }
}

fn add_flyovers(edit totals: Map<Text, SpeciesTotal>, stop: Stop) {
  proved require is_tidy(totals)
  claim is_tidy(totals)
  claim every species: Text {
    (before, after) = (so_far(old totals, species), so_far(totals, species))
    after.flew_over == before.flew_over + overhead_in(stop.sightings.flyovers, species)
      and after.birds == before.birds
      and after.stops == before.stops
  }

  for at, flyover in stop.sightings.flyovers {
    invariant is_tidy(totals)
    invariant every name: Text {
      (before, after) = (so_far(old totals, name), so_far(totals, name))
      after.flew_over == before.flew_over + overhead_in(stop.sightings.flyovers[..at], name)
        and after.birds == before.birds
        and after.stops == before.stops
    }

    species = flyover.species
    totals.get_or_insert(species, SpeciesTotal { species }).flew_over += flyover.size
  }
}

// One row of the spreadsheet. `record` is "stop", "bird" or "flyover", and decides which of the
// other cells are filled.
data Record {
  stop: Text,
  began: Moment,
  record: Text,
  species: Text = "",
  bird: Int? = none,
  individuals: Int? = none,
  period: Int? = none,
  second: Int? = none,
  bearing: Int? = none,
  meters: Int? = none,
  is_over_100_m: Bool? = none,
  calls: Int? = none,
  at_once_with: Text = "",
  seconds_listened: Int? = none,
  share_missed: F64? = none,
  notes: Text = "",
  survey: Text,
}

Record is csv.Csv

// Each stop comes with the name of its survey, which is empty if it's in none.
pub fn spreadsheet(stops: [(Stop, Text)]) -> Text {
  csv_text(stops.flat_map(((stop, survey)) => records_of(stop, survey)))
}

fn csv_text<T: csv.Csv>(records: [T]) -> Text {
  var writer = csv.Writer.for_people(',')
  writer.write_header<T>()
  for record in records {
    writer.write_record(record) catch _ { panic("a record fits its own header") }
  }

  // Excel needs this mark to read accents.
  "\u{feff}{writer.take_text()}"
}

// A stop has a row of its own, so that one where nothing was heard still shows.
fn records_of(stop: Stop, survey: Str) -> List<Record> {
  spec heard = birds_in(stop.sightings.count)
  claim result.size == 1 + heard.size + stop.sightings.flyovers.size
  claim every row in result { row.survey == survey }

  // The stop's row has a share missed just when there's an estimate, and no other row has one.
  claim result[0].record == "stop" and result[0].individuals is none
  claim every i, row in result {
    (row.share_missed is not none) == (i == 0 and stop.verdict() is :estimated(_))
  }

  // Nobody knows how much of an incomplete count was heard.
  claim if stop.timer == :incomplete {
    every row in result { row.share_missed is none and row.seconds_listened is none }
  }

  // Then each bird has a row, as one individual in its first period. Periods are numbered from 1.
  claim every i, bird in heard {
    row = result[1 + i]
    row.record == "bird"
      and row.species == bird.first.species
      and row.individuals == 1
      and row.period == bird.first.second / 120 + 1
  }

  claim every i, flyover in stop.sightings.flyovers {
    row = result[1 + heard.size + i]
    row.record == "flyover" and row.species == flyover.species and row.individuals == flyover.size
  }

  shared = Record { stop: stop.name, began: stop.began, record: "stop", survey }
  summary = Record {
    ..shared,
    seconds_listened: if stop.timer is :ended(seconds) { seconds } else { none },
    share_missed: stop.verdict().estimate()?.share_missed.round_to(3),
    notes: stop.notes,
  }

  birds = birds_in(stop.sightings.count).map(bird => Record {
    ..shared,
    record: "bird",
    species: bird.first.species,
    bird: bird.number,
    individuals: 1,
    period: bird.period() + 1,
    second: bird.first.second,
    bearing: bird.first.spot.bearing,
    meters: if bird.first.spot.is_beyond_plot() { none } else { bird.first.spot.meters },
    is_over_100_m: bird.first.spot.is_beyond_plot(),
    calls: bird.calls.size,
    at_once_with: bird.sang_with.map(number => "{number}").join(" "),
  })

  flyovers = stop.sightings.flyovers.map(flyover => Record {
    ..shared,
    record: "flyover",
    species: flyover.species,
    individuals: flyover.size,
    period: period_of(flyover.second) + 1,
    second: flyover.second,
    bearing: flyover.heading,
  })

  [summary] + birds + flyovers
}

type Figure = Decimal(4)

fn four_decimals(value: F64) -> Figure {
  Figure.read(value.to_fixed(4)) else panic("no density is that large")
}

// One row of a survey's table.
data DensityRecord {
  survey: Text,
  radius_m: Int,
  full_counts: Int,
  species: Text,
  stops: Int,
  birds: Int,
  new_in_period_1: Int,
  new_in_period_2: Int,
  new_in_period_3: Int,
  new_in_period_4: Int,
  new_in_period_5: Int,
  heard_per_ha: Figure,
  share_missed: Figure?,
  estimated_per_ha: Figure?,
  lowest_per_ha: Figure?,
  highest_per_ha: Figure?,
  why_no_estimate: Text,
}

DensityRecord is csv.Csv

pub fn density_spreadsheet(survey: Survey, figures: Figures) -> Text {
  csv_text(figures.rows.map(row => density_record(survey, figures.full_counts, row)))
}

fn density_record(survey: Survey, full_counts: Int, row: SpeciesFigures) -> DensityRecord {
  // What isn't given is left empty, and never passes for a figure.
  spec is_estimated = row.finding is :estimated(_)
  claim every cell in [result.share_missed, result.estimated_per_ha, result.lowest_per_ha] {
    (cell is not none) == is_estimated
  }

  claim (result.highest_per_ha is not none)
    == (row.finding is :estimated(density) and density.highest is not none)

  estimate = row.finding.density()
  DensityRecord {
    survey: survey.name,
    radius_m: survey.radius,
    full_counts,
    species: row.species,
    stops: row.stops,
    birds: row.birds,
    new_in_period_1: row.new[0],
    new_in_period_2: row.new[1],
    new_in_period_3: row.new[2],
    new_in_period_4: row.new[3],
    new_in_period_5: row.new[4],
    heard_per_ha: four_decimals(row.heard),
    share_missed: estimate.map(it => four_decimals(it.share_missed)),
    estimated_per_ha: estimate.map(it => four_decimals(it.best)),
    lowest_per_ha: estimate.map(it => four_decimals(it.lowest)),
    highest_per_ha: (estimate?.highest).map(four_decimals),
    why_no_estimate: row.finding.why_none(),
  }
}
