import test_tabs { BrowserTab, css, wait }
import ./helpers {
  birds_drawn, click_on_sheet, hear, hear_east, latest, question_shown, start_count, tap_pad,
  toucan, wren,
}
import ./prepared_stops { open_saved }

with test_tabs

// Wrens call from 25 m east at 0:04, and from 36 m east at 0:34.
fn two_close_calls() -> BrowserTab {
  tab = start_count()
  wait(4.2s)
  hear(tab, wren, 90.0, 0.0)
  wait(30s)
  tap_pad(tab, 108.0, 0.0)
  tab
}

test "a nearby call is asked about, and the same bird counts once" {
  tab = two_close_calls()
  expect tab.texts(css(".question h2")) == ["2 Same {wren}?"]
  expect tab.texts(css(".evidence")) == ["Bird 1, 11 m off last heard at 0:04"]
  expect tab.count(css(".halo")) == 2

  tab.click("Same bird as 1")
  expect latest(tab) == "Bird 1 again: {wren}, 36 m E, at 0:34."
  expect birds_drawn(tab) == 1 and tab.count(css(".diagram .repeat")) == 1
  expect tab.count(css(".question")) == 0
}

test "either other answer leaves two birds, and singing at once joins them by a line" {
  (reply, lines) = each(("A different bird", 0), ("Sang at once with 1", 1))
  tab = two_close_calls()
  tab.click(reply)
  expect birds_drawn(tab) == 2 and tab.count(css(".diagram .at-once")) == lines
  expect tab.count(css(".question")) == 0
}

test "a question outlasts other calls and a reload" {
  tab = two_close_calls()
  hear(tab, toucan, 100.0, 10.0)
  tab.reload()
  tab.click("Same bird as 1")
  expect tab.texts(css(".tally li")) == ["{wren} 1", "{toucan} 2"]
}

test "a double click answers one question, and not the next as well" {
  tab = two_close_calls()
  hear(tab, toucan, -90.0, 0.0)
  tap_pad(tab, -100.0, 0.0)
  expect tab.has_text(css(".question"), "1 more to answer.")
  tab.double_click("A different bird")
  expect tab.texts(css(".question h2")) == ["2 Same {wren}?"]
}

test "undoing an answer brings its question back" {
  tab = two_close_calls()
  tab.click("Same bird as 1")
  tab.click("Undo")
  expect birds_drawn(tab) == 2 and tab.is_visible("Same bird as 1")
}

// As an earlier version saved it. The wrens were tapped at 0:10, 0:30 and 0:50, and the second was
// said to be a different bird. Two corrections then turned their order round.
const reordered_wrens = [
  `{"name":"Stop 1","began":"2027-03-01T09:00:00.000252Z","species":["White-breasted Wood-Wren",`,
  `"Chestnut-backed Antbird","Keel-billed Toucan","Great Tinamou","Rufous Motmot",`,
  `"Montezuma Oropendola","Mealy Amazon"],"timer":{"paused":50},"sightings":{"count":{"calls":[`,
  `[0,{"id":0,"bird":0,"species":"White-breasted Wood-Wren","second":45,`,
  `"spot":{"bearing":90,"meters":25},"is_confirmed":false}],`,
  `[1,{"id":1,"bird":1,"species":"White-breasted Wood-Wren","second":30,`,
  `"spot":{"bearing":90,"meters":41},"is_confirmed":true}],`,
  `[2,{"id":2,"bird":2,"species":"White-breasted Wood-Wren","second":20,`,
  `"spot":{"bearing":90,"meters":60},"is_confirmed":false}]],"overlaps":[],"next_id":3,`,
  `"exceptions":[[1,2],[0,1]]},"flyovers":[]},"notes":"","was_away":false}`,
].join("")

test "a stop that was saved after its birds changed places opens with the question that it had" {
  tab = open_saved(reordered_wrens)
  expect question_shown(tab) == ["2", "Bird 1", "Counts as new for now."]
  tab.click("A different bird")
  expect question_shown(tab) == []
}

test "merging two birds that were told apart keeps just the earlier one's answers" {
  set_time_limit(2m)
  tab = start_count()
  for meters in [25, 41, 43] { hear_east(tab, wren, meters, after: 20s) }
  for button in ["A different bird", "Open bird 3"] { tab.click(button) }
  click_on_sheet(tab, "Same bird as 2")
  tab.click("Close")
  expect birds_drawn(tab) == 2 and question_shown(tab) == ["2", "Bird 1", "Counts as new for now."]
}

test "a change of species asks again about the later birds nearby, and is one step to undo" {
  set_time_limit(2m)
  tab = start_count()
  hear_east(tab, toucan, 25)
  for meters in [27, 29] { hear_east(tab, wren, meters, after: 10s) }
  tab.click("A different bird")
  expect question_shown(tab) == []

  for button in ["Open bird 1", "Change species"] { tab.click(button) }
  tab.type("Name or code", wren)
  tab.press("enter")
  tab.click("Close")
  expect question_shown(tab)
    == ["3", "Bird 2", "Bird 1", "Counts as new for now. 1 more to answer."]

  tab.click("Undo")
  expect tab.texts(css(".tally li")) == ["{wren} 2 3", "{toucan} 1"] and question_shown(tab) == []
}
