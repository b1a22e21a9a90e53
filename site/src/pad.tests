// Where a tap on the pad goes in.
import test_tabs { BrowserTab, css, open_blank_tab, role, wait }
import ./helpers { latest, make_survey, wren }

with test_tabs

const tinamou = "Great Tinamou"

fn open_phone() -> BrowserTab {
  tab = open_blank_tab()
  tab.add_touch_screen()
  tab.visit("/")
  tab.resize(390, 844)
  tab
}

fn start(tab: BrowserTab) {
  for button in ["New stop", "Start the count", wren] { tab.click(role(:button, button)) }
}

fn touch(tab: BrowserTab, at: Point) {
  tab.finger_down(css(".pad svg"), at.x, at.y)
  tab.finger_up()
}

fn east(meters: Int) -> Point { plot.toward(90, plot.radius_of(meters)) }

test "a touch beside a marker stays on its own side of a survey's radius" {
  set_time_limit(2m)
  tab = open_phone()
  make_survey(tab, "River")
  start(tab)
  touch(tab, east(42))
  tab.click(role(:button, tinamou))
  touch(tab, east(58))
  expect latest(tab) == "Bird 2: {tinamou}, 58 m E, at 0:00."

  wait(602s)
  tab.click("Back to River")
  expect tab.texts(css(".densities tbody tr"))
    == ["{wren} Henicorhina leucosticta 1 1 1, 0, 0, 0, 0 1.27 Too few birds"]

  start(tab)
  touch(tab, east(60))
  wait(1s)
  touch(tab, east(42))
  expect latest(tab) == "Bird 2: {wren}, 42 m E, at 0:01."
}
