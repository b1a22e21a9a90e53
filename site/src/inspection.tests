// Which bird a sheet shows, as its calls are merged, split, removed and given other times.
import test_tabs { css, open_tab, role, wait }
import ./example { example_stop }
import ./helpers {
  bird_rows, calls_on_sheet, chart, click_on_sheet, open_example, retime, sheet, totals, wren,
}
import ./prepared_stops { open_stop }

with test_tabs

test "deleting a bird closes its sheet, and can be undone" {
  tab = open_example()
  tab.click("Open bird 4")
  tab.click("Delete bird")
  expect totals(tab) == "15 7 30 8"
  tab.click("Undo")
  expect totals(tab) == "16 8 32 8" and tab.count(role(:dialog)) == 0
}

test "a sheet goes back to its own bird when a merge is taken back" {
  set_time_limit(2m)
  tab = open_example()
  tab.click("Open bird 13")
  tab.click("Same bird as 11")
  tab.click(css("dialog [aria-label='{each("Undo", "Split off the call at 4:22")}']"))
  expect calls_on_sheet(tab) == ["4:22 40 m SW"]
}

test "the sheet stays with its bird if the call that was its first is then split off or removed" {
  set_time_limit(2m)
  tab = open_example()
  tab.click("Open bird 8")
  retime(tab, "1:49", "6:00")
  expect sheet(tab)
    == ["13 Slaty-tailed Trogon Counted in minutes 4–6", "4:50 34 m E", "6:00 44 m E"]

  verb = each("Split off", "Remove")
  tab.click("{verb} the call at 6:00")
  expect calls_on_sheet(tab) == ["4:50 34 m E"]

  for _ in 0..2 { click_on_sheet(tab, "Undo") }
  tab.click("{verb} the call at 4:50")
  expect calls_on_sheet(tab) == ["1:49 44 m E"]
}

test "the sheet stays with a merged bird whose later call is corrected to be its first" {
  set_time_limit(2m)
  tab = open_example()
  for button in ["Open bird 13", "Same bird as 11"] { tab.click(button) }
  retime(tab, "4:22", "1:00")
  title = "6 {wren} Counted in minutes 0–2"
  expect sheet(tab) == [title, "1:00 40 m SW", "3:08 55 m NE", "8:25 62 m E"]
  expect chart(tab) == "9 3 1 1 1"

  tab.click("Split off the call at 3:08")
  expect sheet(tab) == [title, "1:00 40 m SW", "8:25 62 m E"] and chart(tab) == "9 4 1 1 1"
  expect bird_rows(tab)[0].ends_with(" Bird 12")
}

test "the sheet stays with its bird after a correction in another tab too" {
  set_time_limit(2m)
  tab = open_stop(example_stop())
  other = open_tab(tab.address())
  for one in [tab, other] { one.click("Open bird 8") }
  retime(other, "1:49", "6:00")
  wait(1s)
  tab.click("Split off the call at 6:00")
  expect calls_on_sheet(tab) == ["4:50 34 m E"]
}
