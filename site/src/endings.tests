// What happens at 10:00. absence.tests and early_end.tests have the other ways that a count ends.
import test_tabs { css, open_tab, wait }
import ./helpers { headline, hear, hear_east, join_count, start_count, wren }

with test_tabs

test "a count that ran out while the page was closed asks whether it was finished" {
  (answer, badges) = each(("Yes, to the end", 0), ("No, I stopped early", 1))
  first = start_count()
  address = first.address()
  wait(1s)
  first.close()
  wait(1h)
  tab = open_tab("/")
  expect tab.texts(css(".stop .badge")) == ["Time ran out"]
  tab.visit(address)
  tab.click(answer)
  tab.click("All stops")
  expect tab.count(css(".stop .badge", text: "Ended at 0:00")) == badges
}

test "a page that was closed at 0:30 and opened at 10:20 doesn't take it for a full count" {
  set_time_limit(2m)
  first = join_count(25s)
  for i in 0..6 { hear(first, wren, 30.0 * F64(i) - 90.0, 0.0) }
  wait(5s)
  first.close()
  wait(590s)
  tab = open_tab("/?stop=late")
  wait(3s)
  expect headline(tab) == "Did you listen for all ten minutes?"
}

test "whenever time runs out with no page open, the count waits for her answer" {
  set_time_limit(2m)
  closed_at = each(5s, 540s, 599s)
  opened_at = each(600.5s, 689s, 691s)
  join_count(closed_at).close()
  wait(opened_at - closed_at)
  tab = open_tab("/")
  wait(2s)
  expect tab.texts(css(".stop .badge")) == ["Time ran out"]
}

test "the tab in use says that time is up, though another tab saw it first" {
  other = join_count(597s)
  other.hide()
  wait(100ms)
  tab = open_tab("/?stop=late")
  wait(3.6s)
  expect tab.is_visible("Ten minutes are up.") and tab.count(css("[inert] .results")) == 1
}

test "the results ignore a tap that was meant for the pad" {
  set_time_limit(2m)
  tab = join_count(599s)
  hear_east(tab, wren, 25)
  for (pause, sheets) in [(1.3s, 0), (1.5s, 1)] {
    wait(pause)
    (screen, marker) = (tab.bounding_box(css("html")), tab.bounding_box(css(".marker .body")))
    tab.point_at(css("html"), marker.x - screen.x + 5.0, marker.y - screen.y + 5.0)
    tab.pointer_down()
    tab.pointer_up()
    expect tab.count(css("dialog[open]")) == sheets
  }
}
