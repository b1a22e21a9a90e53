// Counts that the page was away from for a while, though it was back by their end.
import test_tabs { BrowserTab, css, open_tab, wait }
import ./helpers { hear_six_wrens, start_count }

with test_tabs

const question = "Did you listen for all ten minutes?"

// A count that has six birds, and has run for 30 seconds.
fn first_half_minute() -> BrowserTab {
  tab = start_count()
  hear_six_wrens(tab)
  wait(30s)
  tab
}

fn close_for(tab: BrowserTab, time: Duration) -> BrowserTab {
  address = tab.address()
  tab.close()
  wait(time)
  open_tab(address)
}

// The question that's being asked, or else the estimate.
fn outcome(tab: BrowserTab) -> Text { tab.texts(css(".missed h2, .lapsed h2")).join(", ") }

test "a page that was closed from 0:30 to 8:30 carries on, and asks at 10:00" {
  set_time_limit(2m)
  tab = close_for(first_half_minute(), 8m)
  expect tab.is_visible("6 birds so far") and outcome(tab) == ""
  wait(92s)
  expect outcome(tab) == question
}

// What can come between two looks at a running count.
type Break = reload | closed_89_s | closed_91_s | paused_and_closed | paused_by_another_stop

fn take_break(tab: BrowserTab, kind: Break) -> BrowserTab {
  match kind {
    :reload => tab.reload()
    :closed_89_s => return close_for(tab, 89s)
    :closed_91_s => return close_for(tab, 91s)
    :paused_and_closed => {
      tab.click("Pause")
      reopened = close_for(tab, 1h)
      reopened.click("Resume")
      return reopened
    }
    :paused_by_another_stop => {
      for button in ["All stops", "New stop", "Start the count", "All stops", "Stop 1", "Resume"] {
        tab.click(button)
      }
    }
  }

  tab
}

test "it asks just when one stretch away was over 90 seconds, whatever came before or after" {
  set_time_limit(3m)

  // Short stretches don't add up to a long one.
  var breaks: List<Break> = [
    :closed_89_s, :paused_and_closed, :closed_89_s, :paused_by_another_stop, :reload,
  ]
  long_one_at = each(none, some(0), some(2), some(4))
  if long_one_at is some(at) { breaks.insert(at, :closed_91_s) }

  var tab = start_count()
  for kind in breaks {
    tab = take_break(tab, kind)
    wait(1s)
  }

  wait(7m)
  expected = if long_one_at is none { "No estimate of missed birds" } else { question }
  expect outcome(tab) == expected
  tab.reload()
  expect outcome(tab) == expected
}
