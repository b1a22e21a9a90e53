import test_tabs { BrowserTab, css, wait }
import ./helpers { birds_drawn, hear, join_count, latest, start_count, tap_pad, totals, toucan }

with test_tabs

fn parrots_fly_west() -> BrowserTab {
  tab = start_count()
  wait(12.2s)
  tab.click("Flyover")
  hear(tab, "Mealy Amazon", -60.0, 0.0)
  tab
}

test "a flyover is listed apart, and the next tap is a call again" {
  tab = parrots_fly_west()
  expect latest(tab) == "Flyover: Mealy Amazon, heading W, at 0:12."
  expect tab.texts(css(".flyovers tbody tr:has(input)")) == ["Mealy Amazon W 0:12"]
  expect tab.attribute(css(".diagram .flyover"), "transform") == "rotate(270)"
  expect birds_drawn(tab) == 0

  wait(1s)
  tap_pad(tab, -60.0, 0.0)
  expect birds_drawn(tab) == 1 and tab.count(css(".diagram .flyover")) == 1
}

test "a flock's size can be corrected, but not to nothing" {
  tab = parrots_fly_west()
  for typed in ["14", "0", ""] {
    tab.type("Birds in flyover 1", typed)
    tab.press("enter")
  }

  tab.reload()
  expect tab.value("Birds in flyover 1") == "14"
}

test "a double click removes just one flyover" {
  tab = parrots_fly_west()
  tab.click("Flyover")
  hear(tab, toucan, 0.0, 60.0)
  tab.double_click("Remove flyover 1")
  expect tab.texts(css(".flyovers tbody tr:has(input)")) == ["{toucan} S 0:12"]
}

test "a flock's size that's still being typed when the time is up is kept" {
  set_time_limit(2m)
  tab = join_count(595s)
  tab.click("Flyover")
  hear(tab, "Mealy Amazon", -60.0, 0.0)
  tab.type("Birds in flyover 1", "40")
  wait(10s)
  expect totals(tab) == "0 0 0 40"
}

test "a flock's size can be typed with a comma" {
  tab = parrots_fly_west()
  tab.type("Birds in flyover 1", "1,200")
  tab.reload()
  expect tab.value("Birds in flyover 1") == "1200"
}

test "Undo takes back the whole of a flock's size, and no more" {
  tab = parrots_fly_west()
  for typed in ["140", "25"] {
    tab.type("Birds in flyover 1", typed)
    tab.focus("Tap pad")
  }

  for (button, size) in [("Undo", "140"), ("Undo", "1"), ("Redo", "140")] {
    tab.click(button)
    expect tab.value("Birds in flyover 1") == size
  }
}
