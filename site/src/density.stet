// A survey's figures: each species' birds per hectare, from the full counts among its stops.
import math
import text_search
import ./count { Call }
import ./periods { period_count, period_of }
import ./removal { Estimate, NewBirds, Share }
import ./species { unidentified }
import ./stop { Stop }

// In meters.
pub type Radius = Int where it == 25 or it == 50 or it == 100

const square_meters_per_hectare = 10_000.0

// Birds per hectare, allowing for those that were missed. `highest` is none if there's no ceiling.
pub data Density { share_missed: Share, best: F64, lowest: F64, highest: F64? }

pub type Finding = estimated(Density) | too_few | not_declining | unidentified

pub fn Finding.density(self) -> Density? {
  if self is :estimated(density) { density } else { none }
}

pub fn Finding.why_none(self) -> Text {
  match self {
    :estimated(_) => ""
    :too_few => "Too few birds"
    :not_declining => "Not declining"
    :unidentified => "Not a species"
  }
}

// `stops` are those where it was heard within the radius, and `heard` is in birds per hectare.
pub data SpeciesFigures {
  species: Text,
  stops: Size,
  birds: Int,
  new: NewBirds,
  heard: F64,
  finding: Finding,
}

pub data Figures { full_counts: Size, hectares: F64, rows: List<SpeciesFigures> }

// How many birds of a species a survey takes from a stop, of those first heard from second `from`
// until `to`. A bird is known by its first call.
spec fn taken_from(stop: Stop, radius: Int, species: Str, from: Int, to: Int) -> Int {
  if stop.timer != :ended(600) { return 0 }
  stop.sightings.count.calls.values().count(call => {
    call.bird == call.id
      and call.species == species
      and call.spot.meters <= radius
      and from <= call.second < to
  })
}

spec fn is_tally_of(row: SpeciesFigures, stops: [Stop], radius: Int) -> Bool {
  row.birds == stops.sum(stop => taken_from(stop, radius, row.species, 0, 600))
    and row.stops == stops.count(stop => taken_from(stop, radius, row.species, 0, 600) > 0)
    and every period in 0..5 {
      row.new[period] == stops.sum(
        stop => taken_from(stop, radius, row.species, period * 120, period * 120 + 120)
      )
    }
}

// There's an estimate just when a species' own new birds meet a stop's conditions. Otherwise the
// reason that's given is a true one.
spec fn is_sound(finding: Finding, species: Str, new: NewBirds, heard: F64) -> Bool {
  is_species = species != "Unidentified Bird"
  match finding {
    :unidentified => not is_species
    :too_few => is_species and new.sum() < 5
    :not_declining => is_species and new.sum() >= 5 and not removal.meets_conditions(new)
    :estimated(density) => is_species
      and new.sum() >= 5
      and removal.meets_conditions(new)
      and density.best == heard / (1.0 - density.share_missed)
      and density.best >= heard
      and density.lowest >= heard
  }
}

spec fn is_worked_out(row: SpeciesFigures, hectares: F64) -> Bool {
  row.birds == row.new.sum()
    and row.heard == F64(row.birds) / hectares
    and is_sound(row.finding, row.species, row.new, row.heard)
    and identical(row.finding, finding_for(row.species, row.new, row.heard))
}

pub fn figures_for(stops: [Stop], radius: Radius) -> Figures? {
  spec circles = stops.count(stop => stop.timer == :ended(600))
  claim (result is none) == (circles == 0)
  claim if result is some(figures) {
    figures.full_counts == circles
      and figures.hectares == F64(circles) * math.pi * F64(radius * radius) / 10_000.0
  }

  // Each row has just its own species' birds, and its densities come from nothing else.
  claim if result is some(figures) {
    every row in figures.rows {
      is_tally_of(row, stops, radius) and row.birds > 0 and is_worked_out(row, figures.hectares)
    }
  }

  // No species is listed twice, and none is left out.
  claim if result is some(figures) {
    every i, one in figures.rows {
      every j, other in figures.rows { i == j or one.species != other.species }
    }
  }

  claim if result is some(figures) {
    every species: Text {
      figures.rows.any(row => row.species == species)
        or every stop in stops { taken_from(stop, radius, species, 0, 600) == 0 }
    }
  }

  // Allowing for missed birds never gives fewer than were heard.
  claim if result is some(figures) {
    every row in figures.rows {
      if row.finding is :estimated(density) {
        row.new[4] < row.new[0] and density.best >= row.heard and density.lowest >= row.heard
      }
    }
  }

  full_counts = stops.count(stop => stop.timer.is_full())
  if full_counts == 0 { return none }
  hectares = area_of(full_counts, radius)
  var rows = rows_for(stops, radius, hectares)
  rows.sort_by(row => (-row.birds, text_search.fold(row.species)))
  Figures { full_counts, hectares, rows }
}

fn rows_for(stops: [Stop], radius: Radius, hectares: F64) -> List<SpeciesFigures> {
  proved require 0.1 <= hectares <= 1e20
  claim every row in result {
    is_tally_of(row, stops, radius) and row.birds > 0 and is_worked_out(row, hectares)
  }

  claim every i, one in result {
    every j, other in result { i == j or one.species != other.species }
  }

  claim every species: Text {
    result.any(row => row.species == species)
      or every stop in stops { taken_from(stop, radius, species, 0, 600) == 0 }
  }

  counted = stops.map(stop => birds_used(stop, radius))
  names = species_in(counted)
  var rows = List<SpeciesFigures>()
  for name in names {
    invariant every row in rows {
      is_tally_of(row, stops, radius) and row.birds > 0 and is_worked_out(row, hectares)
    }

    invariant every species: Text {
      rows.any(row => row.species == species) == (names.has(species) and not _rest.has(species))
    }

    invariant every i, one in rows {
      every j, other in rows { i == j or one.species != other.species }
    }

    row = row_for(name, counted, hectares)
    prove row.birds > 0
    prove row.birds == stops.sum(stop => taken_from(stop, radius, name, 0, 600))
    prove row.stops == stops.count(stop => taken_from(stop, radius, name, 0, 600) > 0)
    prove every period in 0..5 {
      row.new[period]
        == stops.sum(stop => taken_from(stop, radius, name, period * 120, period * 120 + 120))
    }

    prove is_tally_of(row, stops, radius)
    rows.push(row)
  }

  rows
}

// In hectares.
fn area_of(circles: Size, radius: Radius) -> F64 {
  claim if circles > 0 { 0.1 <= result <= 1e20 }

  F64(circles) * math.pi * F64(radius * radius) / square_meters_per_hectare
}

// The first call of each bird that a full count first heard within the radius, or on it.
fn birds_used(stop: Stop, radius: Radius) -> List<Call> {
  claim every species: Text {
    result.count(bird => bird.species == species) == taken_from(stop, radius, species, 0, 600)
  }

  claim every species: Text {
    every period in 0..5 {
      result.count(bird => bird.species == species and period_of(bird.second) == period)
        == taken_from(stop, radius, species, period * 120, period * 120 + 120)
    }
  }

  if not stop.timer.is_full() { return [] }
  stop.sightings.count.first_calls().filter(call => call.spot.meters <= radius)
}

fn species_in(counted: [List<Call>]) -> Set<Text> {
  claim every species: Text {
    result.has(species) == any birds in counted { birds.any(bird => bird.species == species) }
  }

  Set.of(counted.flat_map(birds => birds.map(bird => bird.species)))
}

// `counted` has a list of birds for each stop.
fn row_for(species: Text, counted: [List<Call>], hectares: F64) -> SpeciesFigures {
  proved require 0.1 <= hectares <= 1e20
  claim result.species == species and is_worked_out(result, hectares)
  claim result.birds == counted.sum(birds => birds.count(bird => bird.species == species))
  claim result.stops == counted.count(birds => birds.count(bird => bird.species == species) > 0)
  claim identical(result.new, new_birds_of(species, counted))

  new = new_birds_of(species, counted)
  birds: Int = new.sum()
  stops = counted.count(one => one.any(bird => bird.species == species))
  heard = F64(birds) / hectares
  finding = finding_for(species, new, heard)
  SpeciesFigures { species, stops, birds, new, heard, finding }
}

fn new_birds_of(species: Text, counted: [List<Call>]) -> NewBirds {
  claim result.sum() == counted.sum(birds => birds.count(bird => bird.species == species))
  claim every period in 0..5 {
    result[period] == counted.sum(
      birds => birds.count(bird => bird.species == species and period_of(bird.second) == period)
    )
  }

  var new: List<Size> = List.filled(period_count, 0)
  for at, heard in counted {
    invariant every period in 0..5 {
      new[period] == counted[..at].sum(
        birds => birds.count(bird => bird.species == species and period_of(bird.second) == period)
      )
    }

    add_new_birds(edit new, species, heard)
  }

  new
}

fn add_new_birds(edit new: List<Size>, species: Text, birds: [Call]) {
  proved require new.size == 5
  claim new.size == 5
  claim new.sum() == old new.sum() + birds.count(bird => bird.species == species)
  claim every period in 0..5 {
    new[period]
      == (old new)[period]
        + birds.count(bird => bird.species == species and period_of(bird.second) == period)
  }

  for bird in birds {
    if bird.species == species { new[period_of(bird.second)] += 1 }
  }
}

fn finding_for(species: Str, new: NewBirds, heard: F64) -> Finding {
  proved require 0.0 <= heard <= 1e30
  claim is_sound(result, species, new, heard)

  // These may be of several species, each with its own chance of being heard.
  if species == unidentified { return :unidentified }
  match removal.judge(new, true) {
    :estimated(estimate) => :estimated(density_from(estimate, heard))
    :too_few => :too_few
    :not_declining => :not_declining
    :cut_short | :incomplete => panic("a survey uses only full counts")
  }
}

fn density_from(estimate: Estimate, heard: F64) -> Density {
  Density {
    share_missed: estimate.share_missed,
    best: with_missed(heard, estimate.share_missed),
    lowest: with_missed(heard, estimate.least_share),
    highest: estimate.most_share.map(share => with_missed(heard, share)),
  }
}

fn with_missed(heard: F64, share_missed: Share) -> F64 {
  claim if 0.0 <= heard <= 1e30 { result >= heard }

  heard / (1.0 - share_missed)
}

pub fn density_text(per_hectare: F64) -> Text {
  if per_hectare < 0.01 { "under 0.01" } else { per_hectare.to_fixed(2) }
}

pub fn Density.range_text(self) -> Text {
  highest = @highest else return "{density_text(@lowest)} or more"
  "{density_text(@lowest)} to {density_text(highest)}"
}
