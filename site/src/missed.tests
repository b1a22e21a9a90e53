import test_tabs { BrowserTab, css }
import ./helpers { bird_rows, chart, download_rows, open_example, totals }
import ./prepared_stops { open_stop, stop_with }
import ./timer { Elapsed }

with test_tabs

// Opens a stop that had this many new birds in each period.
fn open_count(new: List<Int>, seconds: Elapsed = 600) -> BrowserTab {
  open_stop(stop_with("A", [("Bay Wren", new)], timer: :ended(seconds)))
}

fn finding(tab: BrowserTab) -> List<Text> { tab.texts(css(".missed > *")) }

// A separate fit of 8, 4, 2, 1, 1 gives 4.67% missed, and 7.69 birds in the first period.
test "the example's estimate and chart" {
  tab = open_example()
  expect finding(tab) == [
    "About 5% missed",
    "Roughly 1 more bird went unnoticed. The number missed is likely to be from 0 to 8.",
  ]
  expect chart(tab) == "8 4 2 1 1"
  for period, blocks in [8, 4, 2, 1, 1] {
    expect tab.count(css(".chart g:nth-of-type({period + 1}) .bird")) == blocks
  }

  start = tab.attribute(css(".axis + .curve"), "y1")?.to_float() else panic("there's no curve")
  expect start.is_near(220.0 - 198.0 * 7.69 / 8.0, 0.3)
}

test "a level count gets no estimate and no curve" {
  tab = open_count([2, 2, 2, 2, 2])
  expect finding(tab)[0] == "No estimate of missed birds"
  expect finding(tab)[1].starts_with("New birds weren't clearly tapering off")
  expect tab.count(css(".curve, .unheard")) == 0
  tab.click("All stops")
  expect tab.texts(css(".stop .badge")) == []
}

test "a count that was cut short isn't mistaken for a declining one" {
  tab = open_count([4, 4], seconds: 240)
  expect finding(tab)[1] == "This count ended at 4:00, and an estimate takes all ten minutes."
}

test "four birds are too few" {
  expect finding(open_count([3, 1]))[1].starts_with("It takes at least 5 birds")
}

test "a weak decline comes with a warning" {
  tab = open_count([4, 3, 2, 2, 1])
  expect finding(tab) == [
    "About 22% missed",
    "Roughly 3 more birds went unnoticed. The decline is weak, so the true number missed could be far higher.",
  ]
  tab.click("All stops")
  expect tab.texts(css(".stop .badge")) == ["About 22% missed"]
}

test "a count whose birds all call at once misses next to none" {
  expect finding(open_count([12])) == [
    "Under 1% missed",
    "You probably heard every bird that was calling. The decline is steep and clear.",
  ]
}

test "a count that's called incomplete keeps its birds, and has no estimate until it's made full" {
  tab = open_example()
  (birds, rows) = (bird_rows(tab), download_rows(tab))
  tab.double_click("Call it incomplete")
  expect totals(tab) == "16 8 32 8" and bird_rows(tab) == birds
  expect chart(tab) == "8 4 2 1 1"
  expect tab.count(css(".curve, .unheard")) == 0
  expect rows[0].ends_with(",600,0.047,,")
  expect download_rows(tab) == [rows[0].replace(",600,0.047,", ",,,")] + rows[1..]

  tab.set_printing(true)
  expect finding(tab)[0] == "No estimate of missed birds"
  expect finding(tab)[1].starts_with("This count is incomplete.")
  expect not tab.is_visible("Make it a full count")
  tab.set_printing(false)

  tab.click("Make it a full count")
  expect finding(tab)[0] == "About 5% missed" and download_rows(tab) == rows
}

test "an incomplete count is saved as one, and keeps its place in the totals" {
  tab = open_count([4, 2])
  tab.click("Call it incomplete")
  tab.reload()
  expect tab.is_visible("New stop") and tab.is_visible("Make it a full count")
  tab.click("All stops")
  expect tab.texts(css(".stop .badge")) == ["Incomplete"]
  expect tab.texts(css("tbody tr")) == ["Bay Wren Cantorchilus nigricapillus 1 6 0"]
}

test "a count that ended early can't be made full, or called incomplete" {
  tab = open_count([4, 2], seconds: each(180, 599))
  expect finding(tab)[1].starts_with("This count ended at")
  expect not tab.is_visible("Call it incomplete") and not tab.is_visible("Make it a full count")
}
