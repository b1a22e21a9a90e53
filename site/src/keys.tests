import json
import test_tabs { css, open_tab, wait }
import ./helpers { birds_drawn, hear, join_count, latest, start_count, wren }
import ./spot { Spot }
import ./stop { Stop, next_stop }
import ./timer { Timer }

with test_tabs

test "a call can be placed and its question answered with keys alone" {
  (key, birds, lines) = each(("s", 1, 0), ("a", 2, 1), ("d", 2, 0))
  tab = start_count()
  tab.press_in(wren, "enter")
  tab.focus("Tap pad")
  for arrow in ["left", "left", "left", "up", "enter", "down", "enter"] { tab.press(arrow) }
  expect latest(tab) == "Bird 2: {wren}, 25 m NW, at 0:00."

  tab.press(key)
  expect birds_drawn(tab) == birds and tab.count(css(".diagram .at-once")) == lines
  expect tab.count(css(".question")) == 0
  tab.press("ctrl+z")
  expect tab.count(css(".question")) == 1
}

test "typing a name answers no question, and a held key answers just one" {
  tab = start_count()
  for _ in 0..3 { hear(tab, wren, 90.0, 0.0) }
  tab.type("Stop name", "sad pass")
  expect birds_drawn(tab) == 3

  tab.focus("Tap pad")
  tab.key_down("s")
  tab.key_repeat("s")
  tab.key_up("s")
  expect birds_drawn(tab) == 2
}

test "a paused count takes no calls" {
  tab = start_count()
  tab.click(wren)
  tab.click("Pause")
  tab.press_in("Tap pad", "up")
  tab.press("enter")
  expect birds_drawn(tab) == 0
}

test "with two candidates, a key answers for the nearer" {
  tab = start_count()
  hear(tab, wren, 90.0, 0.0)
  hear(tab, wren, 115.0, 0.0)
  tab.press("d")
  hear(tab, wren, 110.0, 0.0)
  tab.press("s")
  expect latest(tab).starts_with("Bird 2 again")
}

test "an answer can be redone, and a key does nothing when there's no question" {
  tab = start_count()
  tab.click(wren)
  tab.focus("Tap pad")
  for key in ["right", "right", "right", "enter", "enter", "a", "ctrl+z", "ctrl+shift+z", "s"] {
    tab.press(key)
  }

  expect latest(tab) == "Bird 2: {wren}, 25 m NE, at 0:00."
  expect birds_drawn(tab) == 2 and tab.count(css(".diagram .at-once")) == 1
  tab.press("ctrl+z")
  expect tab.count(css(".question")) == 1
}

test "a key doesn't merge two birds behind the question about a lapsed count" {
  first = join_count(5s)
  for _ in 0..2 { hear(first, wren, 90.0, 0.0) }
  wait(1s)
  first.close()
  wait(1h)
  tab = open_tab("/?stop=late")
  tab.press("s")
  tab.click("Yes, to the end")
  expect birds_drawn(tab) == 2
}

test "in every phase, a key changes the birds just when their question is showing" {
  set_time_limit(2m)
  now = Clock.now()
  (timer, shows_question) = each(
    (Timer.running(now), true),
    (Timer.paused(9), true),
    (Timer.running(now - 1h), false),
    (Timer.ended(600), true),
  )

  var stop = Stop { ..next_stop([], now), timer }
  for _ in 0..2 {
    stop.sightings.count.hear(wren, 0, Spot { bearing: 0, meters: 25 })
  }

  tab = open_tab("/")
  tab.store_file("stops/two", json.encode(stop).bytes)
  tab.visit("/?stop=two")
  expect tab.is_visible(css(".question")) == shows_question

  tab.press(each("s", "a", "d"))
  wait(1s)
  is_changed = tab.stored_file("stops/two")?.text() != json.encode(stop)
  expect is_changed == shows_question
}
