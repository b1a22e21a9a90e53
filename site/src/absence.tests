// Counts that the page was away from for a while, though it was back by their end.
import test_tabs { BrowserTab, css, open_tab, wait }
import ./helpers { download_rows, headline, hear_six_wrens, join_count, start_count, totals }
import ./prepared_stops { save_text, saved_text }

with test_tabs

const question = "Did you listen for all ten minutes?"

// A count that has six birds, and has run for 30 seconds.
fn first_half_minute() -> BrowserTab {
  tab = start_count()
  hear_six_wrens(tab)
  wait(30s)
  tab
}

fn close_for(tab: BrowserTab, time: Duration) -> BrowserTab {
  address = tab.address()
  tab.close()
  wait(time)
  open_tab(address)
}

test "a page that was closed from 0:30 to 8:30 carries on, and asks at 10:00" {
  set_time_limit(2m)
  tab = close_for(first_half_minute(), 8m)
  expect tab.is_visible("6 birds so far") and headline(tab) == ""
  wait(92s)
  expect headline(tab) == question

  did_listen = each(false, true)
  tab.click(if did_listen { "Yes, all ten minutes" } else { "No, I missed some" })
  tab.reload()
  expect totals(tab) == "6 1 6 0"
  expect headline(tab) == if did_listen { "Under 1% missed" } else { "No estimate of missed birds" }
  rows = download_rows(tab)
  expect rows.size == 7 and rows.count(row => row.contains(",bird,")) == 6
  expect rows[0].cut_text(",stop,").1
    == if did_listen { ",,,,,,,,,,600,0,," } else { ",,,,,,,,,,,,," }
  tab.click("All stops")
  expect tab.texts(css(".stop .badge"))
    == [if did_listen { "Under 1% missed" } else { "Incomplete" }]
}

test "closed from 0:30 to 1:50 it asks nothing, and to 2:10 it asks, despite a reload" {
  set_time_limit(2m)
  (closed, expected) = each((80s, "Under 1% missed"), (100s, question))
  tab = close_for(first_half_minute(), closed)
  wait(270s - closed)
  tab.reload()
  wait(302s)
  expect headline(tab) == expected
}

test "a page that was away at the end as well asks just once, whether she listened to the end" {
  set_time_limit(2m)
  tab = close_for(close_for(first_half_minute(), 100s), 1h)
  (answer, expected) = each(
    ("Yes, to the end", "You probably heard every bird"),
    ("No, I stopped early", "This count ended at 0:00"),
  )

  tab.click(answer)
  tab.reload()
  expect tab.has_text(css(".missed"), expected)
}

test "two tabs both ask, write no stop by themselves, and take one answer" {
  set_time_limit(2m)
  first = join_count(490s)
  hear_six_wrens(first)
  wait(1s)
  tab = close_for(first, 100s)
  other = open_tab(tab.address())
  before = saved_text(tab, "late")
  wait(12s)
  expect headline(tab) == question and headline(other) == question
  expect saved_text(tab, "late") == before

  other.click("No, I missed some")
  wait(1s)
  expect totals(tab) == "6 1 6 0" and tab.is_visible("Make it a full count")
}

test "a count that's unanswered has no estimate on its card, and isn't in the totals" {
  set_time_limit(2m)
  first = join_count(490s)
  hear_six_wrens(first)
  first.click("All stops")
  wait(1s)
  tab = close_for(first, 100s)
  wait(12s)
  expect tab.texts(css(".stop .badge")) == ["Time ran out"] and not tab.is_visible("All species")
  tab.click("Stop 1")
  tab.click("Yes, all ten minutes")
  tab.click("All stops")
  expect tab.is_visible("All species")
}

test "if the watch is lost it asks, and if it just can't be saved it doesn't" {
  set_time_limit(2m)
  tab = join_count(480s)
  is_lost = each(true, false)
  if is_lost { tab.store(:local, "watch", none) } else { tab.set_storage_full(true) }
  wait(122s)
  expect headline(tab) == if is_lost { question } else { "No estimate of missed birds" }
}

test "counts that an earlier version finished or paused aren't asked about" {
  set_time_limit(2m)
  began = `"2027-02-01T09:00:00.000Z"`
  timer = each(`{"ended":600}`, `{"running":` + began + `}`, `{"paused":595}`)
  stop = `{"name":"Stop 1","species":[],"began":` + began + `,"timer":` + timer + `}`
  tab = open_tab("/")
  save_text(tab, "old", stop)
  tab.store(:local, "endings", `{"zeros":[` + began + `]}`)
  tab.visit("/?stop=old")
  if timer.contains("paused") { tab.click("Resume") }
  wait(7s)
  expect headline(tab) == "No estimate of missed birds" and tab.is_visible("Call it incomplete")
}

// What can come between two looks at a running count.
type Break = reload | closed_89_s | closed_91_s | paused_and_closed | paused_by_another_stop

fn take_break(tab: BrowserTab, kind: Break) -> BrowserTab {
  match kind {
    :reload => tab.reload()
    :closed_89_s => return close_for(tab, 89s)
    :closed_91_s => return close_for(tab, 91s)
    :paused_and_closed => {
      tab.click("Pause")
      reopened = close_for(tab, 1h)
      reopened.click("Resume")
      return reopened
    }
    :paused_by_another_stop => {
      for button in ["All stops", "New stop", "Start the count", "All stops", "Stop 1", "Resume"] {
        tab.click(button)
      }
    }
  }

  tab
}

test "it asks just when one stretch away was over 90 seconds, whatever came before or after" {
  set_time_limit(3m)

  // Short stretches don't add up to a long one.
  var breaks: List<Break> = [
    :closed_89_s, :paused_and_closed, :closed_89_s, :paused_by_another_stop, :reload,
  ]
  long_one_at = each(none, some(0), some(2), some(4))
  if long_one_at is some(at) { breaks.insert(at, :closed_91_s) }

  var tab = start_count()
  for kind in breaks {
    tab = take_break(tab, kind)
    wait(1s)
  }

  wait(7m)
  expected = if long_one_at is none { "No estimate of missed birds" } else { question }
  expect headline(tab) == expected
  tab.reload()
  expect headline(tab) == expected
}
