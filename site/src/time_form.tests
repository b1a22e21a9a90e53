// Correcting the time of a call, from its bird's sheet.
import test_tabs { BrowserTab, css, open_blank_tab, open_tab, role, wait }
import ./helpers {
  begin_retime, calls_on_sheet, chart, click_on_sheet, download_rows, end_early, headline, hear,
  hear_east, join_count, open_example, question_shown, retime, sheet, time_shown, totals, toucan,
  wren,
}
import ./prepared_stops { save_text }
import ./survey_cases { add_to_survey, make_survey, motmot }

with test_tabs

fn refusal(tab: BrowserTab) -> List<Text> { tab.texts(css("dialog [role=alert]")) }

fn chart_and_headline(tab: BrowserTab) -> Text { "{chart(tab)}, {headline(tab)}" }

fn can_undo(tab: BrowserTab) -> Bool { not tab.is_disabled(css("dialog [aria-label=Undo]")) }

const as_it_opens = "8 4 2 1 1, About 5% missed"

test "an earlier time renumbers the birds and moves the estimate, and is one step to undo" {
  set_time_limit(2m)
  tab = open_example()
  tab.click("Open bird 9")
  retime(tab, "2:20", "1:00")
  expect sheet(tab) == ["6 {motmot} Counted in minutes 0–2", "1:00 58 m N"]
  expect chart_and_headline(tab) == "9 3 2 1 1, About 4% missed" and totals(tab) == "16 8 32 8"

  click_on_sheet(tab, "Undo")
  expect calls_on_sheet(tab) == ["2:20 58 m N"]
    and chart_and_headline(tab) == as_it_opens
    and not can_undo(tab)
  click_on_sheet(tab, "Redo")
  expect calls_on_sheet(tab) == ["1:00 58 m N"]

  tab.click("Close")
  expect download_rows(tab).count(row => row.contains(",bird,{motmot},6,1,1,60,18,58,")) == 1
  tab.click("Open bird 7")
  expect sheet(tab)[..2] == ["7 {motmot} Counted in minutes 0–2", "1:10 30 m S"]
}

test "a bird changes period at 2:00, and not before" {
  set_time_limit(2m)
  tab = open_example()
  tab.click("Open bird 8")
  retime(tab, "1:49", "1:59")
  expect calls_on_sheet(tab) == ["1:59 44 m E", "4:50 34 m E"]
    and chart_and_headline(tab) == as_it_opens
  retime(tab, "1:59", "2:00")
  expect sheet(tab)[0] == "8 Slaty-tailed Trogon Counted in minutes 2–4"
  expect chart_and_headline(tab) == "7 5 2 1 1, About 6% missed"
}

test "a repeat call moves on the sheet and in the replay, and leaves the table alone" {
  set_time_limit(2m)
  tab = open_example()
  table = tab.texts(css(".birds tr"))
  tab.click("Open bird 1")
  retime(tab, "7:10", "2:00")
  expect calls_on_sheet(tab) == ["0:06 18 m NE", "1:35 25 m NE", "2:00 24 m NE", "3:08 33 m NE"]
  tab.click("Close")
  expect tab.texts(css(".birds tr")) == table and chart_and_headline(tab) == as_it_opens

  for (second, repeats) in [(119, 2), (120, 3)] {
    tab.type("Time in the count", "{second}")
    expect tab.count(css(".diagram .repeat")) == repeats
  }
}

test "a refusal, backing out and the time that it already has all leave nothing to undo" {
  set_time_limit(2m)
  tab = open_example()
  tab.click("Open bird 16")
  for typed in ["10:00", "1:75", "-0:05", "", "soon"] {
    retime(tab, "9:08", typed)
    expect refusal(tab) == ["Enter a time from 0:00 to 9:59."]
    tab.click("Cancel")
  }

  for backs_out_by_key in [false, true] {
    begin_retime(tab, "9:08", "5:00")
    expect chart_and_headline(tab) == as_it_opens
    if backs_out_by_key { tab.press("escape") } else { tab.click("Cancel") }
  }

  retime(tab, "9:08", "9:08")
  expect calls_on_sheet(tab) == ["9:08 82 m W"] and not can_undo(tab)

  retime(tab, "9:08", "9:59")
  expect calls_on_sheet(tab) == ["9:59 82 m W"] and can_undo(tab)
  retime(tab, "9:59", "0:00")
  expect sheet(tab) == ["1 Slaty-tailed Trogon Counted in minutes 0–2", "0:00 82 m W"]
  expect chart_and_headline(tab).starts_with("9 4 2 1 0,")
}

test "a time can go up to the timer's, whether that's paused, running or ended" {
  set_time_limit(3m)
  tab = join_count(130s)
  hear(tab, wren, 90.0, 0.0)
  wait(50s)
  tab.click("Pause")
  tab.click("Open bird 1")
  retime(tab, "2:10", "3:01")
  expect refusal(tab) == ["Enter a time from 0:00 to 3:00."]
  tab.type("New time for the call at 2:10", "3:00")
  expect refusal(tab) == []
  tab.click("Set time")
  expect calls_on_sheet(tab) == ["3:00 25 m E"] and time_shown(tab) == "3:00 of 10:00"

  for button in ["Close", "Resume", "Open bird 1"] { tab.click(button) }
  begin_retime(tab, "3:00", "1:5")
  wait(5s)
  tab.press("5")
  expect tab.value("New time for the call at 3:00") == "1:55"
  tab.click("Set time")
  expect sheet(tab) == ["1 {wren} Counted in minutes 0–2", "1:55 25 m E"]
  expect time_shown(tab) == "3:05 of 10:00"

  tab.click("Close")
  wait(25s)
  end_early(tab)
  tab.reload()
  tab.click("Open bird 1")
  retime(tab, "1:55", "3:30")
  expect calls_on_sheet(tab) == ["3:30 25 m E"]
  retime(tab, "3:30", "3:31")
  expect refusal(tab) == ["Enter a time from 0:00 to 3:30."]
}

// This is just as the page saved it before times could be corrected.
const five_wrens = """
  \{"name":"A","began":"2027-03-01T09:00:00.000252Z","species":["{wren}"],"timer":\{"ended":600},
  "sightings":\{"count":\{"calls":[
  [0,\{"id":0,"bird":0,"species":"{wren}","second":10,"spot":\{"bearing":0,"meters":30},"is_confirmed":false}],
  [1,\{"id":1,"bird":1,"species":"{wren}","second":30,"spot":\{"bearing":72,"meters":30},"is_confirmed":false}],
  [2,\{"id":2,"bird":2,"species":"{wren}","second":60,"spot":\{"bearing":144,"meters":30},"is_confirmed":false}],
  [3,\{"id":3,"bird":3,"species":"{wren}","second":150,"spot":\{"bearing":216,"meters":30},"is_confirmed":false}],
  [4,\{"id":4,"bird":4,"species":"{wren}","second":270,"spot":\{"bearing":288,"meters":30},"is_confirmed":false}]
  ],"overlaps":[],"next_id":5},"flyovers":[]},"notes":"","was_away":false}
  """

test "a stop that an earlier version saved can be corrected, and its survey follows" {
  set_time_limit(2m)
  tab = open_tab("/")
  save_text(tab, "A", five_wrens)
  tab.reload()
  make_survey(tab, "River")
  add_to_survey(tab, ["A"])
  figures = css(".densities tbody tr")
  expect tab.texts(figures)
    == ["{wren} Henicorhina leucosticta 1 5 3, 1, 1, 0, 0 6.37 Under 1% 6.43 6.37 to 12.69"]

  tab.click(role(:link, "A"))
  tab.click("Open bird 2")
  retime(tab, "0:30", "9:00")
  expect chart_and_headline(tab) == "2 1 1 0 1, No estimate of missed birds"
  expect tab.has_text(css(".missed"), "New birds weren't clearly tapering off")
  for button in ["Close", "Back to River"] { tab.click(button) }
  expect tab.texts(figures)
    == ["{wren} Henicorhina leucosticta 1 5 2, 1, 1, 0, 1 6.37 Not declining"]
}

test "the number keys are enough, and the focus goes back to the call" {
  set_time_limit(2m)
  tab = open_example()
  tab.click("Open bird 1")
  tab.click("Change the time of the call at 7:10")
  expect tab.attribute("New time for the call at 7:10", "inputmode") == "numeric"
  for key in ["1", "5", "5", "enter"] { tab.press(key) }
  expect calls_on_sheet(tab)[2] == "1:55 24 m NE"
    and tab.is_focused("Change the time of the call at 1:55")
}

test "the sheet fits a phone, with its longest rows and with a refusal" {
  set_time_limit(2m)
  tab = open_blank_tab()
  tab.add_touch_screen()
  tab.visit("/?stop=example")
  tab.resize(each(360, 390), 700)
  for (bird, time) in [(1, "3:08"), (4, "0:41")] {
    tab.click("Open bird {bird}")
    expect not tab.overflows_horizontally(css("dialog, .calls li, .calls span"))
    retime(tab, time, "175")
    expect refusal(tab).size == 1 and not tab.overflows_horizontally(css("dialog, .calls li"))
    tab.click("Close")
  }
}

test "what's typed outlasts another tab's call and the end of the count, and both are kept" {
  set_time_limit(2m)
  tab = join_count(590s)
  hear(tab, wren, 90.0, 0.0)
  tab.click("Open bird 1")
  begin_retime(tab, "9:50", "959")
  tab.click("Set time")
  expect refusal(tab) == ["Enter a time from 0:00 to 9:50."]

  other = open_tab(tab.address())
  hear(other, toucan, 0.0, 90.0)
  wait(12s)
  tab.click("Set time")
  wait(1s)
  expect sheet(tab) == ["2 {wren} Counted in minutes 8–10", "9:59 25 m E"]
  expect other.texts(css(`.birds td[data-label="First heard"]`)) == ["9:50", "9:59"]
}

test "correcting a time and correcting it back brings back no question that was answered" {
  set_time_limit(2m)
  tab = join_count(10s)
  for meters in [25, 41, 60] {
    hear_east(tab, wren, meters)
    if meters == 41 { tab.click("A different bird") }
    wait(20s)
  }

  tab.click("Open bird 3")
  retime(tab, "0:50", "0:20")
  tab.click("Close")
  expect question_shown(tab) == ["3", "Bird 1", "Bird 2", "Counts as new for now."]

  if each(false, true) { tab.reload() }
  tab.click("Open bird 2")
  retime(tab, "0:20", "0:40")
  tab.click("Close")
  expect question_shown(tab) == ["3", "Bird 2", "Counts as new for now."]
  tab.click("A different bird")
  expect question_shown(tab) == []
}
