// Stops that a test builds, saves for the page to open, and reads back.
import json
import test_tabs { BrowserTab, open_tab, wait }
import ./periods { Second }
import ./spot { Meters, Spot }
import ./stop { Sightings, Stop, next_stop }
import ./timer { Timer }

// `new` has each species' new birds by period. They're 30 m away, and no question is left open.
pub fn stop_with(name: Str, new: [(Text, List<Int>)], timer: Timer = :ended(600)) -> Stop {
  var stop = Stop { ..next_stop([], Clock.now()), name, timer }
  for (species, by_period) in new {
    for period, birds in by_period {
      for i in 0..birds { add_bird(edit stop, species, 120 * period + i % 120) }
    }
  }

  stop
}

pub fn add_bird(
  edit stop: Stop,
  species: Str,
  second: Second,
  meters: Meters = 30,
) -> ignorable Int {
  bird = stop.sightings.count.hear(species, second, Spot { bearing: 90, meters })
  stop.sightings.count.confirm(bird)
  bird
}

pub fn save_text(tab: BrowserTab, id: Str, text: Str) { tab.store_file("stops/{id}", text.bytes) }

pub fn save_stop(tab: BrowserTab, id: Str, stop: Stop) { save_text(tab, id, json.encode(stop)) }

// Opens the screen of a stop that was saved as this text, under the id "saved".
pub fn open_saved(text: Str) -> BrowserTab {
  tab = open_tab("/")
  save_text(tab, "saved", text)
  tab.visit("/?stop=saved")
  tab
}

pub fn open_stop(stop: Stop) -> BrowserTab { open_saved(json.encode(stop)) }

// Opens the first screen with these stops saved, in this order, each under its name.
pub fn open_first_screen(stops: [Stop]) -> BrowserTab {
  tab = open_tab("/")
  for i, stop in stops {
    save_stop(tab, stop.name, Stop { ..stop, began: stop.began - 1h + 1s * i })
  }

  tab.reload()
  tab
}

pub fn saved_text(tab: BrowserTab, id: Str) -> Text {
  tab.stored_file("stops/{id}")?.text() else panic("the stop isn't saved")
}

// What's saved of the open stop, once its latest change has had time to be written.
pub fn saved_sightings(tab: BrowserTab) -> Sightings {
  wait(100ms)
  id = Text(tab.address().cut('=').1 else panic("no stop is open"))
  json.decode<Stop>(saved_text(tab, id)).sightings
}
