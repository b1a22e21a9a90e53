import test_tabs { css, open_tab, role, wait }
import ./helpers { headline, hear, join_count, start_count, time_shown, totals, wren }
import ./prepared_stops { save_stop, save_text, saved_text }

with test_tabs

test "the timer waits through a pause, runs through a reload, and ends after ten minutes" {
  set_time_limit(2m)
  tab = start_count()
  wait(65.5s)
  expect time_shown(tab) == "1:05 of 10:00"
  tab.click("Pause")
  wait(20m)
  tab.click("Resume")
  tab.reload()
  wait(534.5s)
  expect time_shown(tab) == "9:59 of 10:00"
  wait(1s)
  expect tab.is_visible("Ten minutes are up.") and tab.count(css("[inert] .results")) == 1
  wait(2s)
  expect tab.count(css("main [inert]")) == 0
  expect time_shown(tab) == "" and tab.is_visible("New stop")
}

test "starting a second stop pauses the first" {
  tab = start_count()
  wait(3.5s)
  tab.click("All stops")
  tab.click("New stop")
  tab.click("Start the count")
  wait(9.5s)
  tab.click("All stops")
  expect tab.texts(css(".stop a")) == ["Stop 2", "Stop 1"]
  expect tab.texts(css(".stop .badge")) == ["Counting, 0:09", "Paused at 0:03"]
}

test "a count that ran out while the page was closed asks whether it was finished" {
  (answer, badges) = each(("Yes, to the end", 0), ("No, I stopped early", 1))
  first = start_count()
  address = first.address()
  wait(1s)
  first.close()
  wait(1h)
  tab = open_tab("/")
  expect tab.texts(css(".stop .badge")) == ["Time ran out"]
  tab.visit(address)
  tab.click(answer)
  tab.click("All stops")
  expect tab.count(css(".stop .badge", text: "Ended at 0:00")) == badges
}

test "a stop is deleted only after a yes, and its link then says so" {
  tab = start_count()
  address = tab.address()
  tab.click("All stops")
  tab.click("Delete Stop 1")
  tab.click("Cancel")
  expect tab.count(css(".stop")) == 1
  tab.click("Delete Stop 1")
  tab.click(role(:button, "Delete"))
  tab.visit(address)
  expect tab.count(css(".stop")) == 0 and tab.is_visible("That stop isn't saved in this browser.")
}

test "a damaged stop is reported, and the others still open" {
  tab = open_tab("/")
  save_text(tab, "bad", "nonsense")
  save_stop(tab, "good", example_stop())
  tab.reload()
  expect tab.is_visible("1 saved stop couldn't be read.") and tab.is_visible("16 birds")
}

test "a count carries on with no network, even through a reload" {
  tab = start_count()
  wait(5.5s)
  tab.set_network(:offline)
  tab.reload()
  expect time_shown(tab) == "0:05 of 10:00"
}

test "a second tab that missed some calls doesn't erase them when the time is up" {
  set_time_limit(2m)
  tab = join_count(595s)
  other = open_tab("/")

  // With storage full, the other tab can't hear of these, as it can't while it's frozen.
  for one in [tab, other] { one.set_storage_full(true) }
  for x in [-90.0, 90.0] { hear(tab, wren, x, 0.0) }
  wait(10s)
  for one in [tab, other] { one.set_storage_full(false) }
  tab.click("Try saving again")
  wait(1s)

  other.click("New stop")
  wait(1s)
  tab.reload()
  expect totals(tab) == "2 1 2 0"
}

// Whatever a tab writes unasked may be out of date, and would replace what another tab has saved.
test "a tab that nobody touches never rewrites a stop, even as its time runs out" {
  set_time_limit(2m)
  screen = each("/?stop=late", "/", "/?stop=example")
  tab = join_count(597s)
  before = saved_text(tab, "late")
  tab.visit(screen)
  if each(false, true) { tab.hide() }
  wait(2m)
  tab.show()
  tab.visit("/")
  expect saved_text(tab, "late") == before

  // It's a full count all the same.
  expect tab.count(css(".stop")) == 1 and tab.texts(css(".stop .badge")) == []
}

test "a page that was closed at 0:30 and opened at 10:20 doesn't take it for a full count" {
  set_time_limit(2m)
  first = join_count(25s)
  for i in 0..6 { hear(first, wren, 30.0 * F64(i) - 90.0, 0.0) }
  wait(5s)
  first.close()
  wait(590s)
  tab = open_tab("/?stop=late")
  wait(3s)
  expect headline(tab) == "Did you listen for all ten minutes?"
}

test "whenever time runs out with no page open, the count waits for her answer" {
  set_time_limit(2m)
  closed_at = each(5s, 540s, 599s)
  opened_at = each(600.5s, 689s, 691s)
  join_count(closed_at).close()
  wait(opened_at - closed_at)
  tab = open_tab("/")
  wait(2s)
  expect tab.texts(css(".stop .badge")) == ["Time ran out"]
}

test "the tab in use says that time is up, though another tab saw it first" {
  other = join_count(597s)
  other.hide()
  wait(100ms)
  tab = open_tab("/?stop=late")
  wait(3.6s)
  expect tab.is_visible("Ten minutes are up.") and tab.count(css("[inert] .results")) == 1
}
