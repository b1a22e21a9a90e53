import ./helpers { toucan, wren }
import ./periods { Second }
import ./prepared_stops { add_bird, stop_with }
import ./stop { Flyover }
import ./survey_cases {
  antbird, lone_motmots, motmot, river_stops, unfinished_stops, wrens_near_and_far,
}
import ./timer { Timer }

fn rows_at(stops: [Stop], radius: Radius) -> List<SpeciesFigures> {
  (figures_for(stops, radius) else panic("there are no figures")).rows
}

fn describe(row: SpeciesFigures) -> Text {
  finding = match row.finding {
    :estimated(it) => "{it.share_missed.to_fixed(2)}, {density_text(it.best)}, {it.range_text()}"
    :too_few => "too few"
    :not_declining => "not declining"
    :unidentified => "unidentified"
  }

  new = row.new.map(birds => "{birds}").join(" ")
  "{row.species}: {row.stops}, {row.birds}, {new}, {density_text(row.heard)}, {finding}"
}

test "each species is judged by its own sums, over the area of every full count" {
  expect figures_for(river_stops(), 50)?.hectares.to_fixed(2) == "2.36"
  expect rows_at(river_stops(), 50).map(describe) == [
    "{wren}: 2, 16, 8 4 2 1 1, 6.79, 0.05, 7.12, 6.82 to 10.32",
    "{antbird}: 2, 10, 2 2 2 2 2, 4.24, not declining",
    "{toucan}: 1, 3, 2 1 0 0 0, 1.27, too few",
  ]
}

test "only full counts have a say, and with none there are no figures" {
  var stops = river_stops() + unfinished_stops()
  expect figures_for(stops, 50) == figures_for(river_stops(), 50)
  stops[2].set_full(false)
  expect figures_for(stops, 50)?.hectares.to_fixed(2) == "1.57"
  expect describe(rows_at(stops, 50)[0])
    == "{wren}: 2, 16, 8 4 2 1 1, 10.19, 0.05, 10.69, 10.23 to 15.49"

  for edit stop in stops { stop.set_full(false) }
  expect figures_for(stops, 50) is none and figures_for([], 50) is none
}

test "a bird counts if its first call was within the radius or on it, and a flyover never does" {
  (radius, wrens): (Radius, Text) =
    each((25, "1, 1 0 0 0 0, 5.09"), (50, "2, 2 0 0 0 0, 2.55"), (100, "4, 4 0 0 0 0, 1.27"))

  expect rows_at([wrens_near_and_far()], radius).map(describe) == ["{wren}: 1, {wrens}, too few"]
}

test "a species can have an estimate though no stop has one, but unidentified birds can't" {
  expect lone_motmots().all(stop => stop.verdict() == :too_few)
  expect rows_at(lone_motmots(), 50).map(describe) == [
    "{motmot}: 6, 6, 3 1 1 1 0, 1.27, 0.06, 1.35, 1.27 or more",
    "Unidentified Bird: 6, 6, 6 0 0 0 0, 1.27, unidentified",
  ]
}

test "species that tie are in order of name, whatever its case or accents" {
  names = ["Bay Wren", "antpitta sp.", "Águila", "Zeledon's Antbird"]
  stop = stop_with("A", names.map(name => (Text(name), [if name[0] == 'Z' { 2 } else { 1 }])))
  expect rows_at([stop], 50).map(row => row.species)
    == ["Zeledon's Antbird", "Águila", "antpitta sp.", "Bay Wren"]
}

test density_text {
  0.0099 => "under 0.01"
  0.01   => "0.01"
  6.7906 => "6.79"
}

// What follows is a plain model, written from README.md. It never looks inside a stop.

table Kind | species: Str {
  bay_wren | "Bay Wren"
  tinamou  | "Great Tinamou"
  unknown  | "Unidentified Bird"
}

table Place | meters: Int {
  at_0      | 0
  at_25     | 25
  at_26     | 26
  at_50     | 50
  at_51     | 51
  at_100    | 100
  at_101    | 101
}

// Birds that are first heard together. Each calls again at 9:59, from `later`.
data Flock { kind: Kind, size: Int where 1 <= it <= 6, second: Second, first: Place, later: Place }

data Visit { is_full: Bool, otherwise: Timer, flocks: List<Flock> where it.size <= 6 }
type Visits = List<Visit> where it.size <= 5

fn Visit.timer(self) -> Timer {
  if @is_full { :ended(600) } else { @otherwise }
}

fn Visit.stop(self) -> Stop {
  var stop = stop_with("A", [], timer: @timer())
  for flock in @flocks {
    species = flock.kind.species
    stop.sightings.flyovers.push(Flyover { species, second: flock.second, heading: 0 })
    for _ in 0..flock.size {
      bird = add_bird(edit stop, species, flock.second, meters: flock.first.meters)
      repeat = add_bird(edit stop, species, 599, meters: flock.later.meters)
      stop.sightings.count.merge(bird, repeat)
    }
  }

  stop
}

test "the figures agree with a plain model" (visits: Visits) {
  radius: Radius = each(25, 50, 100)
  full = visits.filter(visit => visit.timer() == :ended(600))
  found = figures_for(visits.map(visit => visit.stop()), radius)
  expect (found is none) == full.is_empty()
  figures = found else return
  hectares = F64(full.size) * 3.14159265358979 * (F64(radius) / 100.0).powi(2)
  expect figures.full_counts == full.size and figures.hectares.is_near(hectares, 1e-9)
  expect figures.rows == figures.rows.sorted_by(row => (-row.birds, row.species[..]))

  for kind in Kind.all {
    var new: List<Size> = [0, 0, 0, 0, 0], stops = 0
    for visit in full {
      flocks = visit.flocks.filter(it => it.kind == kind and it.first.meters <= radius)
      if not flocks.is_empty() { stops += 1 }
      for flock in flocks { new[flock.second / 120] += flock.size }
    }

    rows = figures.rows.filter(row => row.species == kind.species)
    expect rows.size == min(stops, 1)
    row = rows.first() else continue
    expect row.stops == stops and row.new == new and row.birds == new.sum()
    expect row.heard.is_near(F64(new.sum()) / hectares, 1e-9)

    // One stop with the same five sums has the same estimate, apart from its rounding.
    estimate = if kind == :unknown { none } else { removal.judge(new, true).estimate() }
    expect row.finding.density()?.share_missed == estimate?.share_missed
    (some(density), some(whole)) = (row.finding.density(), estimate) else continue
    missed = [density.lowest, density.best].map(it => (it - row.heard) * hectares)
    expect (missed[0] - F64(whole.fewest_missed)).abs() <= 0.5001
    expect (missed[1] - F64(whole.missed)).abs() <= 0.5001
    expect (density.highest is none) == (whole.most_missed is none)
    expect row.heard <= density.lowest <= density.best <= (density.highest else density.best)
  }
}
