// Counts that the surveyor ends early, by End or by her answer at 10:00.
import test_tabs { BrowserTab, css, open_tab, wait }
import ./helpers {
  download_rows, hear, join_count, make_survey, start_count, tap_pad, time_shown, totals, toucan,
  wren,
}
import ./plot

with test_tabs

fn chart(tab: BrowserTab) -> Text { tab.texts(css(".chart .total")).join(" ") }

fn outcome(tab: BrowserTab) -> Text { tab.texts(css(".missed, .lapsed h2")).join(", ") }

fn ended_at(time: Str) -> Text {
  "No estimate of missed birds This count ended at {time}, and an estimate takes all ten minutes."
}

// A count in a survey, with six wrens in its first second, whose End has been pressed at 4:00.
fn press_end_at_four() -> BrowserTab {
  tab = open_tab("/")
  make_survey(tab, "River")
  for button in ["New stop", "Start the count", wren] { tab.click(button) }
  for bearing in 0..360 by 60 {
    at = plot.toward(bearing, plot.radius_of(45))
    tap_pad(tab, at.x, at.y)
  }

  wait(240s)
  tab.click("End")
  tab
}

test "End at 4:00 ends the count at 4:00, though it's confirmed at 7:00 or 10:30" {
  set_time_limit(3m)
  tab = press_end_at_four()
  wait(each(390s, 180s))
  tab.click("End early")
  for _ in 0..2 {
    expect outcome(tab) == ended_at("4:00") and chart(tab) == "6 0 0 – –"
    expect download_rows(tab)[0].cut_text(",stop,").1 == ",,,,,,,,,,240,,,River"
    tab.click("Back to River")
    expect tab.is_visible("0 of 1")
    tab.back()
    tab.reload()
  }
}

// With no note of the end, it's as if the page had slept through it.
fn sleep_past_the_end(tab: BrowserTab, time: Duration) {
  wait(time)
  tab.store(:local, "endings", none)
  wait(1s)
  expect outcome(tab) == "Did you listen for all ten minutes?"
}

test "End early asks nothing more after a sleep, and keeps a call that another tab took meanwhile" {
  set_time_limit(3m)
  tab = join_count(580s)
  other = open_tab(tab.address())
  tab.click("End")
  wait(5s)
  is_heard = each(false, true)
  if is_heard { hear(other, wren, 90.0, 0.0) }
  sleep_past_the_end(tab, 20s)
  tab.click("End early")
  wait(1s)
  for one in [tab, other] {
    expect outcome(one) == ended_at(if is_heard { "9:45" } else { "9:40" })
  }
}

test "Keep counting, or no answer, is as if End had never been pressed" {
  set_time_limit(3m)
  tab = press_end_at_four()
  wait(20.1s)
  is_answered = each(true, false)
  if is_answered { tab.click("Keep counting") }
  expect time_shown(tab) == "4:20 of 10:00"
  wait(342s)
  if not is_answered { tab.reload() }
  expect outcome(tab).starts_with("Under 1% missed") and chart(tab) == "6 0 0 0 0"
}

fn delete_bird(tab: BrowserTab, number: Int) {
  for button in ["Open bird {number}", "Delete bird"] { tab.click(button) }
}

test "stopping early reaches a deleted bird or an undone flyover, which can be brought back" {
  set_time_limit(3m)
  is_flyover = each(false, true)
  tab = start_count()
  wait(10s)
  hear(tab, wren, 90.0, 0.0)
  wait(292s)
  if is_flyover { tab.click("Flyover") }
  hear(tab, wren, -150.0, 0.0)
  if is_flyover { tab.click("Undo") } else { delete_bird(tab, 2) }
  sleep_past_the_end(tab, 300s)
  tab.click("No, I stopped early")
  expect outcome(tab) == ended_at("5:02") and chart(tab) == "1 0 0 – –"

  tab.click(if is_flyover { "Redo" } else { "Undo" })
  expect totals(tab) == if is_flyover { "1 1 1 1" } else { "2 1 2 0" }
  expect chart(tab) == if is_flyover { "1 0 0 – –" } else { "1 0 1 – –" }
  expect download_rows(tab)[0].cut_text(",stop,").1 == ",,,,,,,,,,302,,,"
}

test "a bird that's brought back from 9:55 doesn't make a full count" {
  set_time_limit(3m)
  tab = join_count(100s)
  hear(tab, toucan, 90.0, 0.0)
  wait(495s)
  hear(tab, wren, -150.0, 0.0)
  delete_bird(tab, 2)
  sleep_past_the_end(tab, 10s)
  for button in ["No, I stopped early", "Undo"] { tab.click(button) }
  expect outcome(tab) == ended_at("9:55") and chart(tab) == "1 0 0 0 1"
}
