// A survey's figures: each species' birds per hectare, from the full counts among its stops.
import math
import text_search
import ./count { Call }
import ./periods { period_count, period_of }
import ./removal { Estimate, NewBirds, Share }
import ./species { unidentified }
import ./stop { Stop }

// In meters.
pub type Radius = Int where it == 25 or it == 50 or it == 100

const square_meters_per_hectare = 10_000.0

// Birds per hectare, allowing for those that were missed. `highest` is none if there's no ceiling.
pub data Density { share_missed: Share, best: F64, lowest: F64, highest: F64? }

pub type Finding = estimated(Density) | too_few | not_declining | unidentified

pub fn Finding.density(self) -> Density? {
  if self is :estimated(density) { density } else { none }
}

pub fn Finding.why_none(self) -> Text {
  match self {
    :estimated(_) => ""
    :too_few => "Too few birds"
    :not_declining => "Not declining"
    :unidentified => "Not a species"
  }
}

// `stops` are those where it was heard within the radius, and `heard` is in birds per hectare.
pub data SpeciesFigures {
  species: Text,
  stops: Size,
  birds: Int,
  new: NewBirds,
  heard: F64,
  finding: Finding,
}

pub data Figures { full_counts: Size, hectares: F64, rows: List<SpeciesFigures> }

pub fn figures_for(stops: [Stop], radius: Radius) -> Figures? {
  counted = stops.filter(stop => stop.timer.is_complete()).map(stop => birds_within(stop, radius))
  if counted.is_empty() { return none }
  hectares = F64(counted.size) * math.pi * F64(radius * radius) / square_meters_per_hectare
  names = Set.of(counted.flat_map(birds => birds.map(bird => bird.species)))
  var rows = List<SpeciesFigures>()
  for name in names { rows.push(row_for(name, counted, hectares)) }
  rows.sort_by(row => (-row.birds, text_search.fold(row.species)))
  Figures { full_counts: counted.size, hectares, rows }
}

// The first call of each bird that was first heard within the radius, or on it.
fn birds_within(stop: Stop, radius: Radius) -> List<Call> {
  stop.sightings.count.first_calls().filter(call => call.spot.meters <= radius)
}

// `counted` has a list of birds for each full count.
fn row_for(species: Text, counted: [List<Call>], hectares: F64) -> SpeciesFigures {
  own = counted.flat_map(birds => birds.filter(bird => bird.species == species))
  new: NewBirds =
    List.filled_by(period_count, period => own.count(bird => period_of(bird.second) == period))
  stops = counted.count(birds => birds.any(bird => bird.species == species))
  heard = F64(own.size) / hectares
  finding = finding_for(species, new, heard)
  SpeciesFigures { species, stops, birds: own.size, new, heard, finding }
}

fn finding_for(species: Str, new: NewBirds, heard: F64) -> Finding {
  // These may be of several species, each with its own chance of being heard.
  if species == unidentified { return :unidentified }
  match removal.judge(new, true) {
    :estimated(estimate) => :estimated(density_from(estimate, heard))
    :too_few => :too_few
    :not_declining => :not_declining
    :cut_short | :incomplete => panic("a survey uses only full counts")
  }
}

fn density_from(estimate: Estimate, heard: F64) -> Density {
  Density {
    share_missed: estimate.share_missed,
    best: with_missed(heard, estimate.share_missed),
    lowest: with_missed(heard, estimate.least_share),
    highest: estimate.most_share.map(share => with_missed(heard, share)),
  }
}

fn with_missed(heard: F64, share_missed: Share) -> F64 { heard / (1.0 - share_missed) }

pub fn density_text(per_hectare: F64) -> Text {
  if per_hectare < 0.01 { "under 0.01" } else { per_hectare.to_fixed(2) }
}

pub fn Density.range_text(self) -> Text {
  highest = @highest else return "{density_text(@lowest)} or more"
  "{density_text(@lowest)} to {density_text(highest)}"
}
