import test_tabs { css }
import ./helpers {
  bird_rows, calls_on_sheet, chart, hear, open_example, start_count, totals, toucan, wren,
}

with test_tabs

test "a sheet lists the bird's calls, and offers no merge with one that it sang over" {
  tab = open_example()
  tab.click(css(".marker .bird-number", text: "1"))
  expect calls_on_sheet(tab) == ["0:06 18 m NE", "1:35 25 m NE", "3:08 33 m NE", "7:10 24 m NE"]
  expect tab.is_visible("Same bird as 13") and not tab.is_visible("Same bird as 11")
}

test "a merged bird moves to the earlier period, and still can't join its rival" {
  tab = open_example()
  tab.click("Open bird 13")
  expect tab.is_visible("Counted in minutes 4–6") and tab.is_visible("Same bird as 1")
  tab.click("Same bird as 11")
  expect tab.is_visible("Counted in minutes 2–4") and not tab.is_visible("Same bird as 1")
  tab.click("Close")
  expect chart(tab) == "8 4 1 1 1" and totals(tab) == "15 8 32 8"
}

test "two distant birds can be marked as singing at once during the count" {
  tab = start_count()
  hear(tab, wren, 108.0, 0.0)
  hear(tab, wren, -108.0, 0.0)
  tab.click("Open bird 2")
  tab.click("Sang at once with 1")
  tab.reload()
  tab.click("Open bird 1")
  expect tab.texts(css(".others li")) == ["Bird 2 72 m off Sang at once, so they stay two"]
}

test "a repeat call can be split off as a new bird, or removed" {
  tab = open_example()
  tab.click("Open bird 1")
  tab.click("Split off the call at 7:10")
  tab.click("Remove the call at 1:35")
  tab.click("Close")
  expect chart(tab) == "8 4 2 2 1" and totals(tab) == "17 8 31 8"
}

test "a bird can be given another species" {
  tab = open_example()
  tab.click("Open bird 13")
  tab.click("Change species")
  tab.type("Name or code", "bay wren")
  tab.press("enter")
  tab.click("Close")
  expect bird_rows(tab)[12].starts_with("13 Bay Wren") and totals(tab) == "16 9 32 8"
}

test "a call that's split off and given another species is asked about among that species" {
  tab = start_count()
  hear(tab, toucan, 90.0, 0.0)
  for x in [92.0, 94.0] { hear(tab, wren, x, 0.0) }
  tab.click("Same bird as 2")
  tab.click("Open bird 2")
  tab.click(css("[aria-label^='Split off']"))
  tab.click("Close")
  tab.click("Open bird 3")
  tab.click("Change species")
  tab.type("Name or code", toucan)
  tab.press("enter")
  tab.click("Close")
  expect tab.texts(css(".question h2, .evidence strong")) == ["3 Same {toucan}?", "Bird 1"]
}
