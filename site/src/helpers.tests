// Steps that the tests take on the page, and what they read from it.
import json
import test_tabs { BrowserTab, css, open_tab, role, wait }
import ./plot { Point }
import ./prepared_stops { save_stop }
import ./stop { Stop, next_stop }
import ./timer { Watch }

pub const wren = "White-breasted Wood-Wren"
pub const toucan = "Keel-billed Toucan"

// Opens the page, makes a stop and starts its count.
pub fn start_count() -> BrowserTab {
  tab = open_tab("/")
  tab.click("New stop")
  tab.click("Start the count")
  tab
}

// Opens a count that has been running for `so_far` with the page open, which spares a test the
// wait. Its id is "late".
pub fn join_count(so_far: Duration) -> BrowserTab {
  tab = open_tab("/")
  zero = Clock.now() - so_far
  stop = Stop { ..next_stop([], zero), timer: :running(zero) }
  save_stop(tab, "late", stop)
  tab.store(:local, "watch", json.encode(Watch { timer: stop.timer, last_look: Clock.now() }))
  tab.visit("/?stop=late")
  tab
}

pub fn open_example() -> BrowserTab { open_tab("/?stop=example") }

pub fn time_shown(tab: BrowserTab) -> Text { tab.texts(role(:timer)).join("") }

// Taps a point of the pad, where x runs east and y runs south. The rings for 25 m and 100 m are 90
// and 180 from the center.
pub fn tap_pad(tab: BrowserTab, x: F64, y: F64) {
  tab.point_at(css(".pad svg"), x, y)
  tab.pointer_down()
  tab.pointer_up()
}

pub fn hear(tab: BrowserTab, species: Str, x: F64, y: F64) {
  tab.click(role(:button, species))
  tap_pad(tab, x, y)
}

// The point of the pad that's this many meters to the east, or to the west if they're negative.
pub fn east(meters: Int) -> Point {
  radius = 18.0 * F64(meters.abs()).sqrt()
  Point { x: if meters < 0 { -radius } else { radius }, y: 0.0 }
}

pub fn hear_east(tab: BrowserTab, species: Str, meters: Int, after: Duration? = none) {
  if after is some(delay) { wait(delay) }
  hear(tab, species, east(meters).x, 0.0)
}

// They're too far apart to be asked about.
pub fn hear_six_wrens(tab: BrowserTab) {
  for x in [-130.0, 0.0, 130.0] {
    for y in [-100.0, 100.0] { hear(tab, wren, x, y) }
  }
}

// The sheet's buttons, and not those of the screen behind it.
pub fn click_on_sheet(tab: BrowserTab, label: Str) {
  tab.click(css("dialog [aria-label='{label}']"))
}

// Types a new time for a call on the sheet that's open, and doesn't yet set it.
pub fn begin_retime(tab: BrowserTab, from: Str, typed: Str) {
  tab.click("Change the time of the call at {from}")
  tab.type("New time for the call at {from}", typed)
}

pub fn retime(tab: BrowserTab, from: Str, typed: Str) {
  begin_retime(tab, from, typed)
  tab.click("Set time")
}

// The bird's number, species and period, and then its calls.
pub fn sheet(tab: BrowserTab) -> List<Text> { tab.texts(css("dialog :is(.title, .calls span)")) }

pub fn calls_on_sheet(tab: BrowserTab) -> List<Text> { tab.texts(css(".calls span")) }

pub fn latest(tab: BrowserTab) -> Text { tab.texts(css(".latest")).join("") }

// The bird that's asked about, its candidates, and whether more questions are waiting.
pub fn question_shown(tab: BrowserTab) -> List<Text> {
  tab.texts(css(".question :is(.dot, strong, footer small)"))
}

pub fn birds_drawn(tab: BrowserTab) -> Int { tab.count(css(".diagram .marker")) }

// The numbers of distinct birds, species, calls and birds that flew over.
pub fn totals(tab: BrowserTab) -> Text { tab.texts(css(".totals dd")).join(" ") }

// The new birds in each period, such as "6 0 0 – –".
pub fn chart(tab: BrowserTab) -> Text { tab.texts(css(".chart .total")).join(" ") }

// The heading of the estimate, or of the question that's asked in its place at 10:00.
pub fn headline(tab: BrowserTab) -> Text { tab.texts(css(".missed h2, .lapsed h2")).join(", ") }

pub fn bird_rows(tab: BrowserTab) -> List<Text> { tab.texts(css(".birds tr:has(.dot)")) }

// The lines of the file that a button downloads, with its header.
pub fn download_lines(tab: BrowserTab, button: Str) -> List<Text> {
  tab.click(button)
  file = copy (tab.downloads().last() else panic("nothing was downloaded"))
  file.text().replace("\"", "").replace("\u{feff}", "").lines().map(line => Text(line))
}

// The rows of a CSV that's downloaded now, without its header.
pub fn download_rows(tab: BrowserTab) -> List<Text> { download_lines(tab, "Download CSV")[1..] }

pub fn end_early(tab: BrowserTab) {
  tab.click("End")
  tab.click("End early")
}

// With no note of the end, it's as if the page had slept through it.
pub fn sleep_past_the_end(tab: BrowserTab, time: Duration) {
  wait(time)
  tab.store(:local, "endings", none)
  wait(1s)
  expect headline(tab) == "Did you listen for all ten minutes?"
}
