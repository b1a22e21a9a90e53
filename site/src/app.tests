import test_tabs { css, open_tab, role, wait }
import ./helpers {
  chart, end_early, headline, hear, join_count, open_example, question_shown, start_count, tap_pad,
  totals, toucan, wren,
}
import ./survey_cases { open_survey, river_stops, unfinished_stops }

with test_tabs

test "the count in README.md gives the figures that it says" {
  set_time_limit(3m)
  tab = start_count()
  for (x, y) in [(0.0, -90.0), (90.0, 0.0), (0.0, 90.0), (-90.0, 0.0)] { hear(tab, wren, x, y) }
  expect tab.is_visible("4 birds so far") and question_shown(tab) == []

  wait(150s)
  tap_pad(tab, 90.0, 0.0)
  tab.click("Same bird as 2")
  for y in [-127.0, 127.0] { hear(tab, toucan, 0.0, y) }

  wait(120s)
  tap_pad(tab, 127.0, 0.0)
  tab.click("Flyover")
  hear(tab, "Mealy Amazon", -127.0, 0.0)

  wait(332s)
  expect totals(tab) == "7 2 8 1" and chart(tab) == "4 2 1 0 0" and question_shown(tab) == []
  expect headline(tab) == "Under 1% missed"
}

test "a small phone shows the species, the pad and the question together" {
  tab = start_count()
  tab.resize(360, 680)
  for _ in 0..2 { hear(tab, wren, 90.0, 0.0) }
  question = tab.bounding_box(css(".question"))
  expect tab.bounding_box(css(".picker")).y >= 0.0 and question.y + question.height <= 680.0
  expect not question.overlaps(tab.bounding_box("Tap pad"))
  expect not tab.overflows_horizontally(css("html"))
}

test "the other screens fit a phone too" {
  tab = open_tab(each("/", "/?stop=example"))
  tab.resize(360, 680)
  expect not tab.overflows_horizontally(css("html"))
}

test "nothing that's pressed at random breaks a count or its results" {
  set_time_limit(3m)
  tab = if each(true, false) { start_count() } else { open_example() }
  tab.run_random_steps(60)
}

test "nothing that's pressed at random breaks a survey" {
  set_time_limit(3m)
  open_survey(river_stops() + unfinished_stops()).run_random_steps(60)
}

test "a button that's only an icon has a tooltip" {
  tab = start_count()
  tab.hover("Pause")
  wait(1s)
  expect tab.texts(role(:tooltip)) == ["Pause"]
}

test "what's typed in any field is kept, however its screen goes" {
  set_time_limit(3m)
  (field, is_counting) = each(
    ("Stop name", true),
    ("Birds in flyover 1", true),
    ("Birds in flyover 1", false),
    ("Notes", false),
  )

  tab = join_count(595s)
  tab.click("Flyover")
  hear(tab, wren, 90.0, 0.0)
  if not is_counting { end_early(tab) }

  // A new field has to be added to the list above.
  expect tab.count(css("input:not([type=range]), textarea")) == if is_counting { 2 } else { 3 }

  tab.type(field, "40")
  match each("reload", "back", "time") {
    "reload" => tab.reload()
    "back" => {
      tab.back()
      tab.forward()
    }
    else => wait(10s)
  }

  expect tab.value(field) == "40"
}
