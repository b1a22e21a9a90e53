import test_tabs { css }
import ./helpers {
  birds_drawn, click_on_sheet, hear, hear_east, join_count, latest, retime, start_count, tap_pad,
  toucan, wren,
}

with test_tabs

test "a tap with no species picked says what to do" {
  tab = start_count()
  tap_pad(tab, 50.0, 50.0)
  expect birds_drawn(tab) == 0 and tab.is_visible("Pick a species first, and then tap its call.")
}

test "the line under the pad keeps to the last call tapped, at its new time" {
  set_time_limit(2m)
  tab = join_count(130s)
  for species in [wren, toucan, wren] { hear(tab, species, 90.0, 0.0) }
  for button in ["Same bird as 1", "Pause", "Open bird 1"] { tab.click(button) }
  tab.click(css(".calls li:last-child span button"))
  tab.type("New time for the call at 2:10", "155")
  for button in ["Set time", "Close"] { tab.click(button) }
  expect latest(tab) == "Bird 1: {wren}, 25 m E, at 1:55."
}

test "the line under the pad gives a flyover only while that's later than every call" {
  set_time_limit(2m)
  tab = join_count(30s)
  tab.click("Flyover")
  hear_east(tab, "Mealy Amazon", -25)
  hear_east(tab, wren, 25, after: 20s)
  tab.click("Open bird 1")
  retime(tab, "0:50", "0:30")
  expect latest(tab) == "Bird 1: {wren}, 25 m E, at 0:30."
  retime(tab, "0:30", "0:29")
  expect latest(tab) == "Flyover: Mealy Amazon, heading W, at 0:30."
  click_on_sheet(tab, "Undo")
  expect latest(tab) == "Bird 1: {wren}, 25 m E, at 0:30."
}
