// The stops and the steps that the tests of surveys share.
import test_tabs { BrowserTab }
import ./helpers { toucan, wren }
import ./periods { Second }
import ./prepared_stops { add_bird, open_first_screen, stop_with }
import ./spot { Meters }
import ./stop { Flyover, Stop }

pub const antbird = "Chestnut-backed Antbird"
pub const motmot = "Rufous Motmot"

// Three full counts, with nothing heard at the last.
pub fn river_stops() -> List<Stop> {
  [
    stop_with("A", [(wren, [5, 2, 1, 0, 1]), (antbird, [1, 0, 1, 0, 1])]),
    stop_with("B", [(wren, [3, 2, 1, 1, 0]), (antbird, [1, 2, 1, 2, 1]), (toucan, [2, 1])]),
    stop_with("C", []),
  ]
}

// Three stops that aren't full counts.
pub fn unfinished_stops() -> List<Stop> {
  [
    stop_with("D", [(wren, [6])], timer: :ended(180)),
    stop_with("E", [(wren, [2])], timer: :paused(65)),
    stop_with("F", [], timer: :ready),
  ]
}

pub fn every_state() -> List<Stop> {
  unfinished_stops() + [
    stop_with("Full", []),
    stop_with("Incomplete", [], timer: :incomplete),
    stop_with("Lapsed", [], timer: :running(Clock.now() - 1h)),
    stop_with("Running", [], timer: :running(Clock.now())),
  ]
}

// Five wrens, two of which call again from across a radius, and a flyover.
pub fn wrens_near_and_far() -> Stop {
  var stop = stop_with("A", [])
  add_bird(edit stop, wren, 20, meters: 50)
  add_bird(edit stop, wren, 40, meters: 100)
  add_bird(edit stop, wren, 50, meters: 101)
  calls: List<(Second, Meters, Meters)> = [(10, 25, 80), (30, 51, 10)]
  for (second, first, later) in calls {
    bird = add_bird(edit stop, wren, second, meters: first)
    repeat = add_bird(edit stop, wren, 300, meters: later)
    stop.sightings.count.merge(bird, repeat)
  }

  stop.sightings.flyovers = [Flyover { species: "Mealy Amazon", second: 60, heading: 0, size: 6 }]
  stop
}

// Six full counts, each with one motmot and one unidentified bird.
pub fn lone_motmots() -> List<Stop> {
  seconds: List<Second> = [10, 60, 119, 120, 240, 360]
  seconds.map(second => {
    var stop = stop_with("At {second}", [])
    add_bird(edit stop, motmot, second)
    add_bird(edit stop, "Unidentified Bird", 5)
    stop
  })
}

// Makes a survey from the first screen, and leaves the tab on that survey's.
pub fn make_survey(tab: BrowserTab, name: Str) {
  tab.click("New survey")
  tab.type("Name", name)
  tab.click("Make survey")
}

pub fn add_to_survey(tab: BrowserTab, names: [Text]) {
  for name in names { tab.click("Select {name}") }
  tab.click("Add {names.size.with_noun("stop", "stops")}")
}

// Opens the screen of a new survey, "River", that has these stops.
pub fn open_survey(stops: [Stop]) -> BrowserTab {
  tab = open_first_screen(stops)
  make_survey(tab, "River")
  tab.click("Select all rows shown")
  tab.click("Add {stops.size.with_noun("stop", "stops")}")
  tab
}
