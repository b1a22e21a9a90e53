// Counts that the surveyor ends early, by End or by her answer at 10:00.
import random
import test_tabs { BrowserTab, css, open_tab, wait }
import ./helpers {
  birds_drawn, calls_on_sheet, chart, download_rows, end_early, hear, hear_east, join_count, retime,
  sleep_past_the_end, start_count, tap_pad, time_shown, totals, toucan, wren,
}
import ./periods { clock_text }
import ./plot
import ./prepared_stops { add_bird, open_stop, saved_sightings, stop_with }
import ./stop { Sightings }
import ./survey_cases { make_survey }

with test_tabs

// The headline, with the sentence that explains it.
fn outcome(tab: BrowserTab) -> Text { tab.texts(css(".missed, .lapsed h2")).join(", ") }

fn ended_at(time: Str) -> Text {
  "No estimate of missed birds This count ended at {time}, and an estimate takes all ten minutes."
}

test "ending early asks first" {
  tab = start_count()
  tab.click("End")
  tab.click("Keep counting")
  wait(5.5s)
  tab.click("End")
  tab.click("End early")
  tab.click("All stops")
  expect tab.texts(css(".stop .badge")) == ["Ended at 0:05"]
}

test "a count that's ended during a pause ends where it was paused" {
  set_time_limit(2m)
  tab = join_count(10s)
  hear_east(tab, wren, 25)
  wait(170s)
  tab.click("Pause")
  wait(20m)
  end_early(tab)
  expect outcome(tab) == ended_at("3:00") and chart(tab) == "1 0 – – –"
  expect not tab.is_visible("Call it incomplete")
  expect download_rows(tab)[0].cut_text(",stop,").1 == ",,,,,,,,,,180,,,"
}

// A count in a survey, with six wrens in its first second, whose End has been pressed at 4:00.
fn press_end_at_four() -> BrowserTab {
  tab = open_tab("/")
  make_survey(tab, "River")
  for button in ["New stop", "Start the count", wren] { tab.click(button) }
  for bearing in 0..360 by 60 {
    at = plot.toward(bearing, plot.radius_of(45))
    tap_pad(tab, at.x, at.y)
  }

  wait(240s)
  tab.click("End")
  tab
}

test "End at 4:00 ends the count at 4:00, though it's confirmed at 7:00 or 10:30" {
  set_time_limit(3m)
  tab = press_end_at_four()
  wait(each(390s, 180s))
  tab.click("End early")
  for _ in 0..2 {
    expect outcome(tab) == ended_at("4:00") and chart(tab) == "6 0 0 – –"
    expect download_rows(tab)[0].cut_text(",stop,").1 == ",,,,,,,,,,240,,,River"
    tab.click("Back to River")
    expect tab.is_visible("0 of 1")
    tab.back()
    tab.reload()
  }
}

test "End early asks nothing more after a sleep, and keeps a call that another tab took meanwhile" {
  set_time_limit(3m)
  tab = join_count(580s)
  other = open_tab(tab.address())
  tab.click("End")
  wait(5s)
  is_heard = each(false, true)
  if is_heard { hear(other, wren, 90.0, 0.0) }
  sleep_past_the_end(tab, 20s)
  tab.click("End early")
  wait(1s)
  for one in [tab, other] {
    expect outcome(one) == ended_at(if is_heard { "9:45" } else { "9:40" })
  }
}

test "Keep counting, or no answer, is as if End had never been pressed" {
  set_time_limit(3m)
  tab = press_end_at_four()
  wait(20.1s)
  is_answered = each(true, false)
  if is_answered { tab.click("Keep counting") }
  expect time_shown(tab) == "4:20 of 10:00"
  wait(342s)
  if not is_answered { tab.reload() }
  expect outcome(tab).starts_with("Under 1% missed") and chart(tab) == "6 0 0 0 0"
}

fn delete_bird(tab: BrowserTab, number: Int) {
  for button in ["Open bird {number}", "Delete bird"] { tab.click(button) }
}

test "stopping early reaches a deleted bird or an undone flyover, which can be brought back" {
  set_time_limit(3m)
  is_flyover = each(false, true)
  tab = start_count()
  wait(10s)
  hear(tab, wren, 90.0, 0.0)
  wait(292s)
  if is_flyover { tab.click("Flyover") }
  hear(tab, wren, -150.0, 0.0)
  if is_flyover { tab.click("Undo") } else { delete_bird(tab, 2) }
  sleep_past_the_end(tab, 300s)
  tab.click("No, I stopped early")
  expect outcome(tab) == ended_at("5:02") and chart(tab) == "1 0 0 – –"

  tab.click(if is_flyover { "Redo" } else { "Undo" })
  expect totals(tab) == if is_flyover { "1 1 1 1" } else { "2 1 2 0" }
  expect chart(tab) == if is_flyover { "1 0 0 – –" } else { "1 0 1 – –" }
  expect download_rows(tab)[0].cut_text(",stop,").1 == ",,,,,,,,,,302,,,"
}

test "a bird that's brought back from 9:55 doesn't make a full count" {
  set_time_limit(3m)
  tab = join_count(100s)
  hear(tab, toucan, 90.0, 0.0)
  wait(495s)
  hear(tab, wren, -150.0, 0.0)
  delete_bird(tab, 2)
  sleep_past_the_end(tab, 10s)
  for button in ["No, I stopped early", "Undo"] { tab.click(button) }
  expect outcome(tab) == ended_at("9:55") and chart(tab) == "1 0 0 0 1"
}

type Step = call | flyover | delete_bird | remove_flyover | correct_time | undo | redo

fn click_if_offered(tab: BrowserTab, button: Str) -> ignorable Bool {
  is_offered = tab.is_visible(button) and not tab.is_disabled(button)
  if is_offered { tab.click(button) }
  is_offered
}

// Those that change a record take the latest, since that's the one that the end depends on.
fn take_step(tab: BrowserTab, step: Step) {
  birds = birds_drawn(tab)
  match step {
    :call | :flyover => {
      if step == :flyover { tab.click("Flyover") }
      hear(tab, wren, 90.0, 0.0)
    }
    :delete_bird => if birds > 0 { delete_bird(tab, birds) }
    :remove_flyover => click_if_offered(tab, "Remove flyover {tab.count(css(".diagram .flyover"))}")
    :correct_time => if click_if_offered(tab, "Open bird {birds}") {
      tab.click(css(".calls span button"))
      tab.type(css("#new-time"), "5")
      for button in ["Set time", "Close"] { tab.click(button) }
    }
    :undo => click_if_offered(tab, "Undo")
    :redo => click_if_offered(tab, "Redo")
  }
}

fn seconds_of(sightings: Sightings) -> List<Int> {
  sightings.count.calls.values().map(it => Int(it.second))
    + sightings.flyovers.map(it => Int(it.second))
}

test "stopping early ends at the latest record that Undo or Redo can reach, whatever was done" {
  set_time_limit(3m)
  var rng = random.new(each(0..8))
  tab = join_count(580s)
  for index in 0..8 {
    // It opens with records, and closes with steps that can take them away.
    choices = if index < 3 {
      Step.all[..2]
    } else if index < 6 {
      Step.all[..]
    } else {
      Step.all[2..]
    }

    take_step(tab, choices[rng.below(choices.size)])
    wait(2s)
  }

  sleep_past_the_end(tab, 6s)
  tab.click("No, I stopped early")
  var seconds = seconds_of(saved_sightings(tab))
  for button in ["Undo", "Redo"] {
    while click_if_offered(tab, button) { seconds.append(seconds_of(saved_sightings(tab))) }
  }

  expect outcome(tab) == ended_at(clock_text(seconds.max() else 0))
}

test "End early reaches a bird that Undo can bring back, though the clock was set back since" {
  set_time_limit(3m)
  var stop = stop_with("A", [], timer: :running(Clock.now() - 60s))
  add_bird(edit stop, wren, 302)
  tab = open_stop(stop)
  delete_bird(tab, 1)
  for button in ["End", "End early", "Undo"] { tab.click(button) }
  expect outcome(tab) == ended_at("5:02") and chart(tab) == "0 0 1 – –"
}

test "a count that's ended at her last record reaches any time that Undo can bring back" {
  set_time_limit(2m)
  tab = join_count(595s)
  hear(tab, wren, 90.0, 0.0)
  tab.click("Open bird 1")
  retime(tab, "9:55", "1:55")
  tab.click("Close")
  sleep_past_the_end(tab, 10s)
  for button in ["No, I stopped early", "Undo", "Open bird 1"] { tab.click(button) }
  expect calls_on_sheet(tab) == ["9:55 25 m E"]
  expect tab.has_text(css(".missed"), "This count ended at 9:55")
}
