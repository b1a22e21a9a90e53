import test_tabs { css, open_tab, role, wait }
import ./helpers { hear, join_count, start_count, time_shown, totals, wren }
import ./prepared_stops { save_stop, save_text, saved_text }

with test_tabs

test "a stop is deleted only after a yes, and its link then says so" {
  tab = start_count()
  address = tab.address()
  tab.click("All stops")
  tab.click("Delete Stop 1")
  tab.click("Cancel")
  expect tab.count(css(".stop")) == 1
  tab.click("Delete Stop 1")
  tab.click(role(:button, "Delete"))
  tab.visit(address)
  expect tab.count(css(".stop")) == 0 and tab.is_visible("That stop isn't saved in this browser.")
}

test "a damaged stop is reported, and the others still open" {
  tab = open_tab("/")
  save_text(tab, "bad", "nonsense")
  save_stop(tab, "good", example_stop())
  tab.reload()
  expect tab.is_visible("1 saved stop couldn't be read.") and tab.is_visible("16 birds")
}

test "a count carries on with no network, even through a reload" {
  tab = start_count()
  wait(5.5s)
  tab.set_network(:offline)
  tab.reload()
  expect time_shown(tab) == "0:05 of 10:00"
}

test "a second tab that missed some calls doesn't erase them when the time is up" {
  set_time_limit(2m)
  tab = join_count(595s)
  other = open_tab("/")

  // With storage full, the other tab can't hear of these, as it can't while it's frozen.
  for one in [tab, other] { one.set_storage_full(true) }
  for x in [-90.0, 90.0] { hear(tab, wren, x, 0.0) }
  wait(10s)
  for one in [tab, other] { one.set_storage_full(false) }
  tab.click("Try saving again")
  wait(1s)

  other.click("New stop")
  wait(1s)
  tab.reload()
  expect totals(tab) == "2 1 2 0"
}

// Whatever a tab writes unasked may be out of date, and would replace what another tab has saved.
test "a tab that nobody touches never rewrites a stop, even as its time runs out" {
  set_time_limit(2m)
  screen = each("/?stop=late", "/", "/?stop=example")
  tab = join_count(597s)
  before = saved_text(tab, "late")
  tab.visit(screen)
  if each(false, true) { tab.hide() }
  wait(2m)
  tab.show()
  tab.visit("/")
  expect saved_text(tab, "late") == before

  // It's a full count all the same.
  expect tab.count(css(".stop")) == 1 and tab.texts(css(".stop .badge")) == []
}
