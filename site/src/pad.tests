// Where a tap on the pad goes in.
import random
import test_tabs { BrowserTab, css, open_blank_tab, role, wait }
import ./helpers { birds_drawn, east, hear, latest, start_count, tap_pad, toucan, wren }
import ./prepared_stops { saved_sightings }
import ./survey_cases { make_survey }

with test_tabs

const tinamou = "Great Tinamou"

fn open_phone() -> BrowserTab {
  tab = open_blank_tab()
  tab.add_touch_screen()
  tab.visit("/")
  tab.resize(390, 844)
  tab
}

fn start(tab: BrowserTab) {
  for button in ["New stop", "Start the count", wren] { tab.click(role(:button, button)) }
}

fn touch(tab: BrowserTab, at: Point) {
  tab.finger_down(css(".pad svg"), at.x, at.y)
  tab.finger_up()
}

test "a tap records the species, direction, distance and time, and is drawn where it fell" {
  tab = start_count()
  wait(7.3s)
  hear(tab, wren, 90.0, 0.0)
  expect latest(tab) == "Bird 1: {wren}, 25 m E, at 0:07."
  expect tab.attribute(css(".marker .body"), "cx")?.to_float() == 90.0

  hear(tab, toucan, -90.0, -90.0)
  expect latest(tab) == "Bird 2: {toucan}, 50 m NW, at 0:07."
  hear(tab, wren, 0.0, 190.0)
  expect latest(tab) == "Bird 3: {wren}, over 100 m S, at 0:07."

  tab.reload()
  expect tab.texts(css(".tally li")) == ["{wren} 1 3", "{toucan} 2"]
  expect tab.is_visible("3 birds so far")
}

test "a finger that scrolls or is interrupted records nothing, and one that taps does" {
  tab = start_count()
  tab.resize(390, 500)
  tab.click(wren)
  tab.finger_down(css(".pad svg"), 50.0, 0.0)
  tab.cancel_touch()
  tab.finger_down(css(".pad svg"), 50.0, 0.0)
  tab.finger_move(css(".pad svg"), 50.0, -80.0)
  tab.finger_up()
  expect birds_drawn(tab) == 0

  tab.finger_down(css(".pad svg"), -90.0, 0.0)
  tab.finger_up()
  expect latest(tab).contains("25 m W")
}

test "a touch beside a marker stays on its own side of a survey's radius" {
  set_time_limit(2m)
  tab = open_phone()
  make_survey(tab, "River")
  start(tab)
  touch(tab, east(42))
  tab.click(role(:button, tinamou))
  touch(tab, east(58))
  expect latest(tab) == "Bird 2: {tinamou}, 58 m E, at 0:00."

  wait(602s)
  tab.click("Back to River")
  expect tab.texts(css(".densities tbody tr")) == ["{wren} 1 1 1, 0, 0, 0, 0 1.27 Too few birds"]

  start(tab)
  touch(tab, east(60))
  wait(1s)
  touch(tab, east(42))
  expect latest(tab) == "Bird 2: {wren}, 42 m E, at 0:01."
}

fn tap(tab: BrowserTab, at: Point, by_finger: Bool) {
  if by_finger { touch(tab, at) } else { tap_pad(tab, at.x, at.y) }
}

test "each call and flyover goes in where it was put, by finger or mouse, as the pad fills" {
  set_time_limit(3m)
  seed = each(1, 2)
  by_finger = each(true, false)
  tab = open_phone()
  start(tab)
  var rng = random.new(seed), calls = List<Spot>(), headings = List<Int>()

  // Every fifth is a flyover, and every eighth is near the rim, where the pad's buttons are.
  for i in 0..40 {
    meters = if i % 8 == 7 { 105 } else { 10 + rng.below(81) }
    spot = Spot { bearing: rng.below(360), meters }
    if i % 5 == 4 {
      tab.click("Flyover")
      headings.push(spot.bearing)
    } else {
      calls.push(spot)
    }

    tap(tab, plot.point_of(spot), by_finger)
    wait(1s)
  }

  saved = saved_sightings(tab)
  expect saved.count.calls.values().map(call => call.spot) == calls
  expect saved.flyovers.map(flyover => flyover.heading) == headings
}

test "a quick double tap is one record, on bare ground, on a marker or as a flyover" {
  set_time_limit(3m)
  by_finger = each(true, false)
  tab = open_phone()
  start(tab)
  at = east(30)
  again = Point { x: at.x, y: if by_finger { 12.0 } else { 2.0 } }
  for (is_flyover, birds) in [(false, 1), (false, 2), (true, 2)] {
    if is_flyover { tab.click("Flyover") }
    tap(tab, at, by_finger)
    wait(300ms)
    tap(tab, again, by_finger)
    expect birds_drawn(tab) == birds
    wait(300ms)
  }

  expect saved_sightings(tab).flyovers.size == 1

  // Quick taps in two places are two calls.
  for meters in [50, 90] { tap(tab, east(meters), by_finger) }
  expect birds_drawn(tab) == 4
}
