// Marks of singing at once, followed through the page as birds are split and merged.
import test_tabs { BrowserTab, css, wait }
import ./helpers { hear, open_example, start_count, wren }

with test_tabs

// Taps a wren after `delay`, this many meters to the east, or to the west if they're negative.
fn hear_wren(tab: BrowserTab, delay: Duration, meters_east: Int) {
  wait(delay)
  radius = 18.0 * F64(meters_east.abs()).sqrt()
  hear(tab, wren, if meters_east < 0 { -radius } else { radius }, 0.0)
}

// What a bird's sheet says of the others of its species, with any buttons that it offers.
fn others_of(tab: BrowserTab, bird: Int) -> List<Text> {
  tab.click("Open bird {bird}")
  others = tab.texts(css(".others li"))
  tab.click("Close")
  others
}

fn split_off(tab: BrowserTab, bird: Int, time: Str) {
  tab.click("Open bird {bird}")
  tab.click("Split off the call at {time}")
  tab.click("Close")
}

test "two wrens that sang at once stay two when one is split from an earlier bird" {
  set_time_limit(2m)
  tab = start_count()
  hear_wren(tab, 10.2s, 25)
  hear_wren(tab, 290s, 30)
  tab.click("Same bird as 1")
  hear_wren(tab, 2s, 40)
  tab.click("Sang at once with 1")

  split_off(tab, 1, "5:00")
  expect others_of(tab, 3)
    == ["Bird 1 15 m off Same bird Sang at once", "Bird 2 10 m off Sang at once, so they stay two"]
}

test "the example's two wrens of 3:08 stay two when that call is split off" {
  tab = open_example()
  split_off(tab, 1, "3:08")
  expect others_of(tab, 11)[1] == "Bird 12 23 m off Sang at once, so they stay two"
}
