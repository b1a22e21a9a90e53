import test_tabs { open_tab, wait }
import ./helpers { birds_drawn, hear, start_count, toucan, wren }

with test_tabs

test "a stray tap can be undone and redone" {
  tab = start_count()
  hear(tab, wren, 90.0, 0.0)
  tab.click("Undo")
  expect birds_drawn(tab) == 0 and tab.is_disabled("Undo")
  tab.click("Redo")
  expect birds_drawn(tab) == 1
}

test "Undo doesn't carry over to another stop" {
  tab = start_count()
  hear(tab, wren, 90.0, 0.0)
  tab.click("All stops")
  tab.click("New stop")
  expect tab.is_disabled("Undo")
}

test "two tabs add to one count, and neither can undo the other's calls" {
  tab = start_count()
  hear(tab, wren, 90.0, 0.0)
  other = open_tab(tab.address())
  hear(other, toucan, 0.0, 90.0)
  wait(1s)
  expect birds_drawn(tab) == 2 and tab.is_disabled("Undo")
  hear(tab, wren, -90.0, 0.0)
  wait(1s)
  expect birds_drawn(other) == 3
}
