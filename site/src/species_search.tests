import test_tabs { css }
import ./helpers { latest, start_count, tap_pad }

with test_tabs

test "a species that's found is picked, whether it's listed, new or already at hand" {
  (typed, name, at_hand) = each(
    ("requ", "Resplendent Quetzal", 8),
    ("Snowcap", "Snowcap", 8),
    ("great tinamou", "Great Tinamou", 7),
  )
  tab = start_count()
  tab.click("Other species")
  tab.type("Name or code", typed)
  tab.press("enter")
  tap_pad(tab, 0.0, -90.0)
  expect latest(tab).starts_with("Bird 1: {name}, 25 m N")
  expect tab.count(css(".picker .species")) == at_hand
}

test "a search that's abandoned adds nothing" {
  tab = start_count()
  tab.click("Other species")
  tab.type("Name or code", "trog")
  tab.click("Cancel")
  expect tab.count(css(".picker .species")) == 7
}
