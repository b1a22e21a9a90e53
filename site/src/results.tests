import test_tabs { css, role, wait }
import ./example { example_stop }
import ./helpers {
  bird_rows, chart, end_early, hear, hear_six_wrens, join_count, open_example, start_count, totals,
  toucan, wren,
}
import ./prepared_stops { open_stop }

with test_tabs

test "a bird that calls in two periods is listed once, in the first" {
  set_time_limit(2m)
  tab = start_count()
  wait(119.2s)
  hear(tab, wren, 90.0, 0.0)
  wait(1s)
  hear(tab, toucan, 0.0, 190.0)
  wait(478s)
  hear(tab, wren, 108.0, 0.0)

  // The time runs out before the last question is answered.
  wait(5s)
  expect totals(tab) == "3 2 3 0"
  tab.click("Same bird as 1")
  expect totals(tab) == "2 2 3 0"
  expect bird_rows(tab) == [
    "1 {wren} Henicorhina leucosticta 0–2 min 1:59 25 m E 90° 2",
    "2 {toucan} Ramphastos sulfuratus 2–4 min 2:00 over 100 m S 180° 1",
  ]
}

test "the example's totals and table, sorted by distance" {
  tab = open_example()
  expect totals(tab) == "16 8 32 8" and bird_rows(tab).size == 16
  expect bird_rows(tab)[10] == "11 {wren} Henicorhina leucosticta 2–4 min 3:08 55 m NE 62° 2 Bird 1"
  tab.click(role(:button, "Distance"))
  expect tab.texts(css(".birds .dot"))[..4] == ["14", "10", "1", "2"]
}

test "unidentified birds count as birds, and not as a species" {
  tab = start_count()
  hear(tab, wren, 90.0, 0.0)
  tab.click("Other species")
  tab.type("Name or code", "unidentified bird")
  tab.press("enter")
  for y in [-127.0, 127.0] { hear(tab, "Unidentified Bird", 0.0, y) }
  end_early(tab)
  expect totals(tab) == "3 1 3 0"

  for button in ["Open bird 1", "Delete bird"] { tab.click(button) }
  expect totals(tab) == "2 0 2 0" and chart(tab).starts_with("2 ")
  tab.click("All stops")
  expect tab.texts(css("tbody tr")) == ["Unidentified Bird Aves sp. 1 2 0"]
}

test "a short count's chart has a dash for each period that it never reached" {
  set_time_limit(2m)
  (later, shown, spoken) = each(
    (69s, "0 6 – – –", "0, 6, not counted, not counted, not counted"),
    (70s, "0 6 0 – –", "0, 6, 0, not counted, not counted"),
  )

  tab = join_count(170.2s)
  hear_six_wrens(tab)
  wait(later)
  end_early(tab)
  expect chart(tab) == shown
  expect tab.name_of(css(".chart")) == "New birds in each two minutes: {spoken}"
}

test "a silent stop says so" {
  tab = start_count()
  end_early(tab)
  expect totals(tab) == "0 0 0 0"
  expect tab.is_visible("No birds were heard.") and tab.is_visible("Nothing flew over.")
}

test "the name and the notes are saved as they're typed, and a blank name isn't" {
  tab = start_count()
  end_early(tab)
  tab.type("Stop name", "Ridge trail ")
  tab.type("Stop name", " ")
  tab.type("Notes", "Light rain")
  expect tab.value("Stop name") == "Ridge trail"
  tab.reload()
  expect tab.value("Stop name") == "Ridge trail" and tab.value("Notes") == "Light rain"
}

test "on paper there's all of the results and none of the controls" {
  tab = open_example()
  controls = [
    "All stops", "New stop", "Undo", "Download CSV", "Print", "Replay", "Remove flyover 1",
  ]
  expect controls.all(it => tab.is_visible(it))

  // This is about as wide as a sheet of A4, inside its margins.
  tab.resize(720, 1000)
  tab.set_printing(true)
  expect controls.filter(it => tab.is_visible(it)) == []
  expect totals(tab) == "16 8 32 8" and tab.is_visible("About 5% missed")
  expect tab.texts(css(".diagram .bird-number")).size == 16 and bird_rows(tab).size == 16
  expect tab.texts(css(".flyovers tbody tr:has(input)")).size == 2
  expect not tab.overflows_horizontally(css("html, .birds *:has(> table)"))
}

test "a long name is printed whole" {
  name = "La Selva, Sendero Tres Ríos, 1,250 m marker by the second bridge, west bank, point 14"
  tab = open_example()
  tab.type("Stop name", name)
  tab.resize(720, 1000)
  tab.set_printing(true)
  expect not tab.overflows_horizontally(css("html, h1, h1 *"))
  expect tab.texts(css("h1")) == [name]
}

test "nothing that can be typed is cut off on paper, however long it is" {
  long = each("Sendero Tres Ríos ", "W").repeat(100)
  var stop = Stop {
    ..example_stop(),
    name: long,
    notes: "{long}\n".repeat(3) + "Rain.\n".repeat(80),
  }

  stop.sightings.flyovers[0].size = 1_000_000
  tab = open_stop(stop)
  tab.resize(720, 1000)
  tab.set_printing(true)

  // A field of one line can't be scrolled on paper, so what's in it has to be printed as text.
  expect not tab.is_visible(css("input"))
  expect tab.texts(css("h1")) == [long.trim()] and tab.has_text(css(".flyovers"), "1,000,000")
  expect not tab.overflows_horizontally(css("html, h1, h1 *, textarea, .flyovers td"))
  expect tab.bounding_box("Notes").height > 83.0 * 14.0
}
