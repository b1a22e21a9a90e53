import test_tabs { css, open_tab, wait }
import ./helpers { birds_drawn, hear, latest, start_count, tap_pad, toucan, wren }

with test_tabs

test "a tap records the species, direction, distance and time, and is drawn where it fell" {
  tab = start_count()
  wait(7.3s)
  hear(tab, wren, 90.0, 0.0)
  expect latest(tab) == "Bird 1: {wren}, 25 m E, at 0:07."
  expect tab.attribute(css(".marker .body"), "cx")?.to_float() == 90.0

  hear(tab, toucan, -90.0, -90.0)
  expect latest(tab) == "Bird 2: {toucan}, 50 m NW, at 0:07."
  hear(tab, wren, 0.0, 190.0)
  expect latest(tab) == "Bird 3: {wren}, over 100 m S, at 0:07."

  tab.reload()
  expect tab.texts(css(".tally li")) == ["{wren} 1 3", "{toucan} 2"]
  expect tab.is_visible("3 birds so far")
}

test "a tap with no species picked says what to do" {
  tab = start_count()
  tap_pad(tab, 50.0, 50.0)
  expect birds_drawn(tab) == 0 and tab.is_visible("Pick a species first, and then tap its call.")
}

test "a finger that scrolls or is interrupted records nothing, and one that taps does" {
  tab = start_count()
  tab.resize(390, 500)
  tab.click(wren)
  tab.finger_down(css(".pad svg"), 50.0, 0.0)
  tab.cancel_touch()
  tab.finger_down(css(".pad svg"), 50.0, 0.0)
  tab.finger_move(css(".pad svg"), 50.0, -80.0)
  tab.finger_up()
  expect birds_drawn(tab) == 0

  tab.finger_down(css(".pad svg"), -90.0, 0.0)
  tab.finger_up()
  expect latest(tab).contains("25 m W")
}

test "a stray tap can be undone and redone" {
  tab = start_count()
  hear(tab, wren, 90.0, 0.0)
  tab.click("Undo")
  expect birds_drawn(tab) == 0 and tab.is_disabled("Undo")
  tab.click("Redo")
  expect birds_drawn(tab) == 1
}

test "Undo doesn't carry over to another stop" {
  tab = start_count()
  hear(tab, wren, 90.0, 0.0)
  tab.click("All stops")
  tab.click("New stop")
  expect tab.is_disabled("Undo")
}

test "two tabs add to one count, and neither can undo the other's calls" {
  tab = start_count()
  hear(tab, wren, 90.0, 0.0)
  other = open_tab(tab.address())
  hear(other, toucan, 0.0, 90.0)
  wait(1s)
  expect birds_drawn(tab) == 2 and tab.is_disabled("Undo")
  hear(tab, wren, -90.0, 0.0)
  wait(1s)
  expect birds_drawn(other) == 3
}
