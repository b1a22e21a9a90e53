// Which survey a stop is in, and what each screen then lists.
import test_tabs { BrowserTab, css, open_tab, role, wait }
import ./helpers { end_early, hear, totals, wren }
import ./prepared_stops { open_first_screen, saved_text, stop_with }
import ./survey_cases { add_to_survey, every_state, make_survey, open_survey, river_stops }

with test_tabs

fn stops_listed(tab: BrowserTab) -> List<Text> { tab.texts(css(".stop a")) }

test "only the stops that are ticked are added, and the others are still offered" {
  tab = open_first_screen(river_stops())
  make_survey(tab, "River")
  expect stops_listed(tab) == [] and tab.is_disabled("Add 0 stops")
  for _ in 0..2 { tab.click("Select B") }
  add_to_survey(tab, ["A", "C"])
  tab.reload()
  expect stops_listed(tab) == ["A", "C"]
  expect tab.count(css(".add-stops tbody tr")) == 1 and not tab.is_checked("Select B")
  tab.click("All stops")
  expect stops_listed(tab) == ["B"]
  expect tab.texts(css(".survey .about")) == ["River 2 stops, within 50 m"]
}

test "a new stop joins the survey that it's made from, and going back leads there" {
  tab = open_survey(river_stops())
  tab.click("New stop")
  tab.click("Back to River")
  tab.click("A")
  tab.click("New stop")
  tab.click("Back to River")
  expect stops_listed(tab) == ["A", "B", "C", "Stop 4", "Stop 5"]

  tab.click("All stops")
  tab.click("New stop")
  tab.click("All stops")
  tab.click("See an example")
  expect not tab.is_visible("Survey")
  tab.click("New stop")
  tab.click("All stops")
  expect stops_listed(tab) == ["Stop 7", "Stop 6"]
}

test "the first screen has a survey's stops only while they're under way" {
  tab = open_survey(every_state())
  tab.click("All stops")
  expect stops_listed(tab) == ["Running", "Lapsed", "E"]
  expect tab.texts(css(".stop .note")) == ["In River", "In River", "In River"]
}

test "a stop in any state can be moved, and nothing done to a survey rewrites it" {
  set_time_limit(2m)
  names = every_state().map(stop => stop.name)
  tab = open_survey(every_state())
  before = names.map(name => saved_text(tab, name))
  tab.click("All stops")
  make_survey(tab, "Ridge")
  for name in names {
    tab.visit("/?stop={name}")
    tab.type("Survey", "No survey")
    expect tab.is_visible("All stops") and tab.is_visible("Survey")
    tab.type("Survey", "Ridge")
  }

  tab.click("Back to Ridge")
  expect stops_listed(tab).sorted() == names.sorted()
  tab.type("Radius", "25 m")
  tab.type("Survey name", "Crest")
  tab.click("All stops")
  tab.click("Delete Crest")
  tab.click(role(:button, "Delete"))
  tab.reload()
  expect stops_listed(tab).size == 7 and names.map(name => saved_text(tab, name)) == before
}

test "typing a survey's first letter to pick it answers no question" {
  tab = open_tab("/")
  make_survey(tab, "Sarapiquí")
  tab.click("New stop")
  tab.click("Start the count")
  for _ in 0..2 { hear(tab, wren, 90.0, 0.0) }
  for key in ["s", "a", "d"] { tab.press_in("Survey", key) }
  expect tab.is_visible("Same bird as 1")
}

test "a stop that's deleted from its survey's screen leaves the survey" {
  tab = open_survey(river_stops())
  tab.click("Delete B")
  tab.click(role(:button, "Delete"))
  expect stops_listed(tab) == ["A", "C"]
}

test "two tabs' changes to the surveys are both kept" {
  tab = open_first_screen(river_stops())
  other = open_tab("/")
  make_survey(tab, "River")
  make_survey(other, "Ridge")
  for name in ["A", "B"] { tab.click("Select {name}") }
  add_to_survey(other, ["B", "C"])
  tab.click("Add 1 stop")
  for one in [tab, other] { one.reload() }
  expect stops_listed(tab) == ["A"] and stops_listed(other) == ["B", "C"]
}

test "a tab that missed some calls doesn't erase them by adding their stop to a survey" {
  tab = open_first_screen([stop_with("A", [], timer: :ready)])
  other = open_tab("/")
  make_survey(other, "River")
  tab.click("A")
  tab.click("Start the count")

  // With storage full, the other tab can't hear of these, as it can't while it's frozen.
  tab.set_storage_full(true)
  for x in [-90.0, 90.0] { hear(tab, wren, x, 0.0) }
  end_early(tab)
  tab.set_storage_full(false)
  add_to_survey(other, ["A"])
  tab.click("Try saving again")
  wait(1s)
  tab.reload()
  expect totals(tab) == "2 1 2 0" and tab.is_visible("Back to River")
}
