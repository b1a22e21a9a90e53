import test_tabs { css, wait }
import ./helpers { birds_drawn, open_example, totals }

with test_tabs

test "winding back shows what had been heard by then, and leaves the totals alone" {
  tab = open_example()
  tab.type("Time in the count", "88")
  expect tab.is_visible("As of 1:28") and birds_drawn(tab) == 7
  for part in [".repeat", ".at-once", ".flyover"] { expect tab.count(css(".diagram {part}")) == 1 }
  expect totals(tab) == "16 8 32 8"
}

test "a replay starts from nothing, can be paused, and stops at the end" {
  tab = open_example()
  tab.click("Replay")
  wait(1s)
  tab.click("Pause")
  wait(5s)
  expect birds_drawn(tab) == 3
  tab.click("Replay")
  wait(20s)
  expect birds_drawn(tab) == 16 and tab.is_visible("Replay")
}
