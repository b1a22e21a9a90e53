// The figures that a survey shows, and how they follow its stops.
import test_tabs { BrowserTab, css, open_tab, role, wait }
import ./helpers { hear_east, hear_six_wrens, join_count, totals, toucan, wren }
import ./prepared_stops { open_first_screen, save_text, stop_with }
import ./spot { Spot }
import ./survey_cases {
  add_to_survey, antbird, every_state, lone_motmots, make_survey, motmot, open_survey, river_stops,
  unfinished_stops, wrens_near_and_far,
}

with test_tabs

const wren_named = "{wren} Henicorhina leucosticta"

const river_rows: List<Text> = [
  "{wren_named} 2 16 8, 4, 2, 1, 1 6.79 About 5% 7.12 6.82 to 10.32",
  "{antbird} Poliocrania exsul 2 10 2, 2, 2, 2, 2 4.24 Not declining",
  "{toucan} Ramphastos sulfuratus 1 3 2, 1, 0, 0, 0 1.27 Too few birds",
]

// The radius, the stops used and the area.
fn effort(tab: BrowserTab) -> List<Text> { tab.texts(css(".stats dd")) }

fn rows(tab: BrowserTab) -> List<Text> { tab.texts(css(".densities tbody tr")) }

fn left_out(tab: BrowserTab) -> List<Text> { tab.texts(css(".left-out :is(a, .note)")) }

// Presses some buttons on a stop's screen, and comes back.
fn correct(tab: BrowserTab, stop: Str, buttons: [Text]) {
  tab.click(role(:link, stop))
  for button in buttons { tab.click(button) }
  tab.click("Back to River")
}

test "a survey gives each species' density, or says why there's no estimate" {
  tab = open_survey(river_stops())
  expect effort(tab) == ["50 m", "3 of 3", "2.36 ha"] and rows(tab) == river_rows
  expect tab.has_text(
    css(".densities"),
    "The range covers only birds missed at these stops, and not differences between places or misjudged distances.",
  )
}

test "the figures come from just the counts that are full now" {
  set_time_limit(2m)
  tab = open_survey(river_stops() + unfinished_stops())
  expect effort(tab) == ["50 m", "3 of 6", "2.36 ha"] and rows(tab) == river_rows
  expect tab.texts(css(".used a")) == ["A", "B", "C"]
  expect tab.texts(css(".left-out a")) == ["D", "E", "F"]

  correct(tab, "C", ["Call it incomplete"])
  expect effort(tab) == ["50 m", "2 of 6", "1.57 ha"]
  expect rows(tab)[0] == "{wren_named} 2 16 8, 4, 2, 1, 1 10.19 About 5% 10.69 10.23 to 15.49"

  for stop in ["A", "B"] { correct(tab, stop, ["Call it incomplete"]) }
  expect effort(tab) == ["50 m", "0 of 6"] and tab.count(css("table")) == 0
  expect tab.is_visible("This survey has no full counts, so there are no figures.")

  for stop in ["A", "B", "C"] { correct(tab, stop, ["Make it a full count"]) }
  expect rows(tab) == river_rows
  tab.click("All stops")
  expect tab.texts(css(".stop a")) == ["E"]
}

test "each stop that's left out says why, and a silent one is used" {
  tab = open_survey(every_state())
  expect effort(tab) == ["50 m", "1 of 7", "0.79 ha"]
  expect tab.is_visible("No birds were heard within the radius.")
  expect left_out(tab).chunks(2).map(pair => pair.join(": ")) == [
    "D: Left out, since it ended early.",
    "E: Left out, since it's paused.",
    "F: Left out, since it hasn't started.",
    "Incomplete: Left out, since it's incomplete.",
    "Lapsed: Left out, since it's waiting for your answer.",
    "Running: Left out, since it's still running.",
  ]
}

test "a survey says so if one of its own stops can't be read" {
  tab = open_survey(river_stops())
  for name in ["C", "another"] { save_text(tab, name, "nonsense") }
  tab.reload()
  expect effort(tab) == ["50 m", "2 of 3", "1.57 ha"]
  expect tab.is_visible("This leaves out 1 saved stop that couldn't be read.")
}

test "a count is used as soon as its ten minutes are up" {
  set_time_limit(2m)
  tab = join_count(597s)
  hear_six_wrens(tab)
  tab.click("All stops")
  make_survey(tab, "River")
  tab.type("Radius", "100 m")
  add_to_survey(tab, ["Stop 1"])
  expect effort(tab) == ["100 m", "0 of 1"]
  wait(4s)
  expect effort(tab) == ["100 m", "1 of 1", "3.14 ha"]
  expect rows(tab) == ["{wren_named} 1 6 0, 0, 0, 0, 6 1.91 Not declining"]
}

test "the radius picks birds by their first calls, and leaves the stop's own results alone" {
  set_time_limit(2m)
  tab = open_survey([wrens_near_and_far()])
  for (radius, birds, heard) in [("100 m", 4, "1.27"), ("50 m", 2, "2.55"), ("25 m", 1, "5.09")] {
    tab.type("Radius", radius)
    expect rows(tab) == ["{wren_named} 1 {birds} {birds}, 0, 0, 0, 0 {heard} Too few birds"]
    tab.click("A")
    expect totals(tab) == "5 1 7 6"
    tab.click("Back to River")
  }

  correct(tab, "A", ["Open bird 3", "Split off the call at 5:00", "Close"])
  expect rows(tab) == ["{wren_named} 1 2 1, 0, 1, 0, 0 10.19 Too few birds"]
}

test "a range may have no ceiling, and unidentified birds have no estimate" {
  expect rows(open_survey(lone_motmots())) == [
    "{motmot} Baryphthengus martii 6 6 3, 1, 1, 1, 0 1.27 About 6% 1.35 1.27 or more",
    "Unidentified Bird Aves sp. 6 6 6, 0, 0, 0, 0 1.27 Not a species",
  ]
}

test "a full count is flagged until its questions are answered" {
  var stop = stop_with("A", [])
  stop.sightings.count.hear(wren, 10, Spot { bearing: 90, meters: 30 })
  stop.sightings.count.hear(wren, 300, Spot { bearing: 90, meters: 30 })
  tab = open_survey([stop])
  flags = css(".flag, .used .badge.warning")
  expect tab.texts(flags) == [
    "There are unanswered questions at A. Until they're answered, those calls count as new birds.",
    "Unanswered questions",
  ]

  expect rows(tab) == ["{wren_named} 1 2 1, 0, 1, 0, 0 2.55 Too few birds"]
  correct(tab, "A", ["Same bird as 1"])
  expect tab.count(flags) == 0
  expect rows(tab) == ["{wren_named} 1 1 1, 0, 0, 0, 0 1.27 Too few birds"]
}

test "a question beyond the radius flags its stop, whose card has the birds at every distance" {
  set_time_limit(3m)
  tab = open_tab("/")
  make_survey(tab, "River")
  for button in ["New stop", "Start the count"] { tab.click(button) }
  hear_east(tab, toucan, 25)
  for meters in [80, 85] { hear_east(tab, wren, meters, after: 10s) }
  wait(582s)
  tab.click("Back to River")
  expect rows(tab) == ["{toucan} Ramphastos sulfuratus 1 1 1, 0, 0, 0, 0 1.27 Too few birds"]
  expect tab.texts(css(".used .badge.warning")) == ["Unanswered questions"]
  expect tab.is_visible("3 birds")
}

// Goes to the first screen, and checks that it still adds up all of River's birds.
fn leave_for_totals(tab: BrowserTab) {
  tab.visit("/")
  expect tab.texts(css(".all-species tbody tr")) == [
    "{wren_named} 2 16 0",
    "{antbird} Poliocrania exsul 2 10 0",
    "{toucan} Ramphastos sulfuratus 1 3 0",
  ]
}

test "saved stops join a survey, move to another and outlast it, and stay in the totals" {
  set_time_limit(2m)
  tab = open_first_screen(river_stops())
  leave_for_totals(tab)
  make_survey(tab, "River")
  add_to_survey(tab, ["A", "B", "C"])
  tab.reload()
  expect rows(tab) == river_rows
  leave_for_totals(tab)

  make_survey(tab, "Ridge")
  tab.visit("/?stop=B")
  tab.type("Survey", "Ridge")
  leave_for_totals(tab)
  tab.click("River")
  expect rows(tab)[0].starts_with("{wren_named} 1 9 5, 2, 1, 0, 1 5.73 About 4% 5.96 ")

  tab.click("All stops")
  tab.click("Delete Ridge")
  tab.click(role(:button, "Delete"))
  expect tab.texts(css(".stop :is(a, .about > span:not(.badge))")) == ["B", "17 birds"]
  leave_for_totals(tab)
}
