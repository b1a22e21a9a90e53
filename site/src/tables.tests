// How the tables lie on a phone and on paper.
import test_tabs { BrowserTab, css }
import ./helpers { open_example }
import ./prepared_stops { open_first_screen, stop_with }
import ./survey_cases { open_survey, river_stops, unfinished_stops }

with test_tabs

// Whether there are this many cells with something in them, all in the window and none on another.
fn are_readable(tab: BrowserTab, table: Str, count: Int, width: Int) -> Bool {
  boxes = tab.bounding_boxes(css("{table} tbody td:not(:empty)")).filter(box => box.width > 0.0)
  boxes.size >= count
    and boxes.all(box => box.x >= 0.0 and box.x + box.width <= F64(width))
    and boxes.all(box => boxes.count(other => other.overlaps(box)) == 1)
    and not tab.overflows_horizontally(css("html, {table} *:has(> table), {table} td"))
}

test "a stop's birds can be read without scrolling sideways" {
  set_time_limit(2m)
  tab = open_example()
  for width in [360, 390, 768, 780] {
    tab.resize(width, 800)
    expect are_readable(tab, ".birds", 16 * 7, width)
  }

  tab.resize(390, 800)
  expect tab.texts(css(`.birds td[data-label="Distance"]`))[3] == "over 100 m"
  expect tab.texts(css(`.birds td[data-label="Direction"]`)).size == 16
  tab.click("Open bird 16")
  expect tab.is_visible("Delete bird")
}

test "a survey's figures can be read without scrolling sideways" {
  set_time_limit(2m)
  tab = open_survey(river_stops())
  for width in [360, 390, 768, 780] {
    tab.resize(width, 800)
    expect are_readable(tab, ".densities", 8 + 6 + 6, width)
  }
}

// This is about the size of a sheet of A4, inside its margins.
fn print_on_a4(tab: BrowserTab) {
  tab.resize(720, 1000)
  tab.set_printing(true)
}

test "a survey prints on one sheet, with the stops left out and none of its controls" {
  set_time_limit(2m)
  tab = open_survey(river_stops() + unfinished_stops())
  controls = ["All stops", "New stop", "Download table", "Download stops", "Print", "Delete D"]
  expect controls.all(it => tab.is_visible(it))
  print_on_a4(tab)
  expect controls.filter(it => tab.is_visible(it)) == [] and not tab.is_visible(css("select"))
  expect tab.texts(css("h1, .stats dd")) == ["River", "50 m", "3 of 6", "2.36 ha"]
  expect are_readable(tab, ".densities", 8 + 6 + 6, 720)
  expect tab.texts(css(".left-out a")) == ["D", "E", "F"]
  expect tab.texts(css(".left-out .note")).size == 3
  expect tab.bounding_box(css("main")).height <= 1000.0
}

test "long names and large figures aren't cut off, on a phone or on paper" {
  set_time_limit(2m)
  tab = open_survey([stop_with("A", [("W".repeat(80), [100, 40, 20, 10, 10])])])
  tab.type("Survey name", "W".repeat(200))
  tab.resize(390, 800)
  expect are_readable(tab, ".densities", 8, 390)
  print_on_a4(tab)
  expect are_readable(tab, ".densities", 8, 720)
}

test "on paper each heading of numbers ends where its numbers do" {
  set_time_limit(2m)
  (tab, table, columns) = match each("birds", "densities", "totals") {
    "birds" => (open_example(), ".birds", 6)
    "densities" => (open_survey(river_stops()), ".densities", 7)
    else => (open_first_screen(river_stops()), ".all-species", 3)
  }

  print_on_a4(tab)
  headings = tab.bounding_boxes(css("{table} th.numeric span"))
  cells = tab.bounding_boxes(css("{table} tbody tr:first-child td.numeric"))
  expect headings.size == columns and cells.size == columns

  // A cell's padding is 6 pixels.
  for i, heading in headings {
    expect (heading.x + heading.width).is_near(cells[i].x + cells[i].width - 6.0, 1.0)
  }
}
