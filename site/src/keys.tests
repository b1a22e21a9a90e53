import json
import test_tabs { BrowserTab, css, open_tab, wait }
import ./helpers { birds_drawn, hear, hear_east, join_count, latest, start_count, wren }
import ./prepared_stops { open_stop, save_stop, saved_sightings, saved_text }
import ./spot { Spot }
import ./stop { Stop, next_stop }
import ./timer { Timer }

with test_tabs

test "a call can be placed and its question answered with keys alone" {
  (key, birds, lines) = each(("s", 1, 0), ("a", 2, 1), ("d", 2, 0))
  tab = start_count()
  tab.press_in(wren, "enter")
  tab.focus("Tap pad")
  for arrow in ["left", "left", "left", "up", "enter", "down", "enter"] { tab.press(arrow) }
  expect latest(tab) == "Bird 2: {wren}, 25 m NW, at 0:00."

  tab.press(key)
  expect birds_drawn(tab) == birds and tab.count(css(".diagram .at-once")) == lines
  expect tab.count(css(".question")) == 0
  tab.press("ctrl+z")
  expect tab.count(css(".question")) == 1
}

test "Enter records a flyover, and a second Enter in the same second records a call" {
  tab = join_count(10s)
  for button in ["Mealy Amazon", "Flyover"] { tab.click(button) }
  tab.focus("Tap pad")
  for _ in 0..6 { tab.press("left") }
  tab.press("enter")
  expect latest(tab) == "Flyover: Mealy Amazon, heading W, at 0:10."
  tab.press("enter")
  expect latest(tab) == "Bird 1: Mealy Amazon, 25 m W, at 0:10."
}

test "typing a name answers no question, and a held key answers just one" {
  tab = start_count()
  for _ in 0..3 { hear(tab, wren, 90.0, 0.0) }
  tab.type("Stop name", "sad pass")
  expect birds_drawn(tab) == 3

  tab.focus("Tap pad")
  tab.key_down("s")
  tab.key_repeat("s")
  tab.key_up("s")
  expect birds_drawn(tab) == 2
}

test "a paused count takes no calls" {
  tab = start_count()
  tab.click(wren)
  tab.click("Pause")
  tab.press_in("Tap pad", "up")
  tab.press("enter")
  expect birds_drawn(tab) == 0
}

test "with two candidates, a key answers for the nearer" {
  tab = start_count()
  hear(tab, wren, 90.0, 0.0)
  hear(tab, wren, 115.0, 0.0)
  tab.press("d")
  hear(tab, wren, 110.0, 0.0)
  tab.press("s")
  expect latest(tab).starts_with("Bird 2 again")
}

test "an answer can be redone, and a key does nothing when there's no question" {
  tab = start_count()
  tab.click(wren)
  tab.focus("Tap pad")
  for key in ["right", "right", "right", "enter", "enter", "a", "ctrl+z", "ctrl+shift+z", "s"] {
    tab.press(key)
  }

  expect latest(tab) == "Bird 2: {wren}, 25 m NE, at 0:00."
  expect birds_drawn(tab) == 2 and tab.count(css(".diagram .at-once")) == 1
  tab.press("ctrl+z")
  expect tab.count(css(".question")) == 1
}

test "a key doesn't merge two birds behind the question about a lapsed count" {
  first = join_count(5s)
  for _ in 0..2 { hear(first, wren, 90.0, 0.0) }
  wait(1s)
  first.close()
  wait(1h)
  tab = open_tab("/?stop=late")
  tab.press("s")
  tab.click("Yes, to the end")
  expect birds_drawn(tab) == 2
}

test "in every phase, a key changes the birds just when their question is showing" {
  set_time_limit(2m)
  now = Clock.now()
  (timer, shows_question) = each(
    (Timer.running(now), true),
    (Timer.paused(9), true),
    (Timer.running(now - 1h), false),
    (Timer.ended(600), true),
  )

  var stop = Stop { ..next_stop([], now), timer }
  for _ in 0..2 {
    stop.sightings.count.hear(wren, 0, Spot { bearing: 0, meters: 25 })
  }

  tab = open_stop(stop)
  expect tab.is_visible(css(".question")) == shows_question

  tab.press(each("s", "a", "d"))
  wait(1s)
  is_changed = saved_text(tab, "saved") != json.encode(stop)
  expect is_changed == shows_question
}

// Types at five keys a second, wherever the focus is.
fn type_on(tab: BrowserTab, text: Str) {
  for key in text.chars {
    tab.press(if key == ' ' { "space" } else { "{key}" })
    wait(200ms)
  }
}

// How many birds, marks and open questions the stop that's showing has.
fn birds_marks_questions(tab: BrowserTab) -> (Int, Int, Int) {
  waiting = tab.texts(css(".question footer small")).sum(note => {
    1 + (note.words().list().filter_map(word => word.to_int()).first() else 0)
  })

  (birds_drawn(tab), tab.count(css(".diagram .at-once")), waiting)
}

test "a name that's being typed as the time runs out is kept whole, and merges no birds" {
  set_time_limit(2m)
  tab = join_count(598s)
  for meters in [25, 27] { hear_east(tab, wren, meters) }
  tab.type("Stop name", "La")
  wait(2.3s)
  type_on(tab, "s Cruces trail")
  for _ in 0..2 {
    expect tab.value("Stop name") == "Las Cruces trail" and birds_marks_questions(tab) == (2, 0, 1)
    tab.reload()
  }
}

test "a note is kept whole while another stop's time runs out" {
  set_time_limit(2m)
  note = "Light rain, then howler monkeys across the stream and a loud cicada"
  tab = join_count(595s)
  var stop = Stop { ..next_stop([], Clock.now()), timer: :ended(600) }
  for meters in [25, 27, 29] {
    stop.sightings.count.hear(wren, 0, Spot { bearing: 90, meters })
  }

  save_stop(tab, "done", stop)
  tab.visit("/?stop=done")
  tab.click("Notes")
  type_on(tab, note)
  tab.reload()
  expect tab.value("Notes") == note and birds_marks_questions(tab) == (3, 0, 2)
}

test "typing on after the search has gone changes no bird, until a click" {
  set_time_limit(2m)
  tab = join_count(599s)
  for meters in [25, 27, 29] { hear_east(tab, wren, meters) }
  tab.click("Other species")
  type_on(tab, "slaty-backed nightingale-thrush")
  expect birds_marks_questions(tab) == (3, 0, 2)

  tab.click(css(".totals"))
  tab.press("d")
  expect birds_marks_questions(tab) == (3, 0, 1)
}

// The fields of a running count: the buttons that lead to each, its label, and whether it stays.
const fields: List<(List<Text>, Text, Bool)> = [
  ([], "Stop name", true),
  (["Open bird 1", "Change species"], "Name or code", true),
  (["Open bird 1", "Change the time of the call at 9:58"], "New time for the call at 9:58", true),
  (["Other species"], "Name or code", false),
  ([], "Birds in flyover 1", false),
]

test "a field that outlasts the count keeps every key, and keys for one that's gone change no bird" {
  set_time_limit(3m)
  (buttons, field, stays) = fields[each(0..fields.size)]
  tab = join_count(598s)
  tab.click("Flyover")
  for meters in [90, 25, 27, 29] { hear_east(tab, wren, meters) }
  for button in buttons + [field] { tab.click(button) }
  before = saved_sightings(tab).count
  typed = tab.value(field)

  // Without its watch, the page asks whether she listened, and shows no results.
  if each(false, true) { tab.store(:local, "watch", none) }

  // She begins just after 10:00, and goes on after a long thought.
  for pause in [2.2s, 5s] {
    wait(pause)
    type_on(tab, "sad ")
    if not stays {
      for key in ["enter", "escape", "ctrl+z"] { tab.press(key) }
    }
  }

  expect saved_sightings(tab).count == before
  if stays {
    expect tab.is_focused(field) and tab.value(field) == typed + "sad sad "
  }
}

test "the shortcuts come back with a click, a touch or Tab, and never go if no field did" {
  set_time_limit(3m)
  tab = join_count(598s)
  for meters in [25, 27, 29] { hear_east(tab, wren, meters) }
  way = each("click", "touch", "tab", "closed the search", "left the name", "on the pad")
  if way == "left the name" {
    for target in ["Stop name", css(".latest")] { tab.click(target) }
  } else if way != "on the pad" {
    tab.click("Other species")
  }

  if way == "closed the search" { tab.press("escape") }
  wait(5s)
  match way {
    "click" => tab.click(css(".totals"))
    "touch" => tab.tap(css(".totals"))
    "tab" => tab.press("tab")
    else => {}
  }

  tab.press("d")
  expect birds_marks_questions(tab) == (3, 0, 1)
}
