// Counts that the page was away from for a while, though it was back by their end.
import test_tabs { BrowserTab, css, open_tab, wait }
import ./helpers { hear_six_wrens, start_count }

with test_tabs

const question = "Did you listen for all ten minutes?"

// A count that has six birds, and has run for 30 seconds.
fn first_half_minute() -> BrowserTab {
  tab = start_count()
  hear_six_wrens(tab)
  wait(30s)
  tab
}

fn close_for(tab: BrowserTab, time: Duration) -> BrowserTab {
  address = tab.address()
  tab.close()
  wait(time)
  open_tab(address)
}

// The question that's being asked, or else the estimate.
fn outcome(tab: BrowserTab) -> Text { tab.texts(css(".missed h2, .lapsed h2")).join(", ") }

test "a page that was closed from 0:30 to 8:30 carries on, and asks at 10:00" {
  set_time_limit(2m)
  tab = close_for(first_half_minute(), 8m)
  expect tab.is_visible("6 birds so far") and outcome(tab) == ""
  wait(92s)
  expect outcome(tab) == question
}
