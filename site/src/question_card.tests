import test_tabs { BrowserTab, css, wait }
import ./helpers { birds_drawn, hear, latest, start_count, tap_pad, toucan, wren }

with test_tabs

// Wrens call from 25 m east at 0:04, and from 36 m east at 0:34.
fn two_close_calls() -> BrowserTab {
  tab = start_count()
  wait(4.2s)
  hear(tab, wren, 90.0, 0.0)
  wait(30s)
  tap_pad(tab, 108.0, 0.0)
  tab
}

test "a nearby call is asked about, and the same bird counts once" {
  tab = two_close_calls()
  expect tab.texts(css(".question h2")) == ["2 Same {wren}?"]
  expect tab.texts(css(".evidence")) == ["Bird 1, 11 m off last heard at 0:04"]
  expect tab.count(css(".halo")) == 2

  tab.click("Same bird as 1")
  expect latest(tab) == "Bird 1 again: {wren}, 36 m E, at 0:34."
  expect birds_drawn(tab) == 1 and tab.count(css(".diagram .repeat")) == 1
  expect tab.count(css(".question")) == 0
}

test "either other answer leaves two birds, and singing at once joins them by a line" {
  (reply, lines) = each(("A different bird", 0), ("Sang at once with 1", 1))
  tab = two_close_calls()
  tab.click(reply)
  expect birds_drawn(tab) == 2 and tab.count(css(".diagram .at-once")) == lines
  expect tab.count(css(".question")) == 0
}

test "a question outlasts other calls and a reload" {
  tab = two_close_calls()
  hear(tab, toucan, 100.0, 10.0)
  tab.reload()
  tab.click("Same bird as 1")
  expect tab.texts(css(".tally li")) == ["{wren} 1", "{toucan} 2"]
}

test "a double click answers one question, and not the next as well" {
  tab = two_close_calls()
  hear(tab, toucan, -90.0, 0.0)
  tap_pad(tab, -100.0, 0.0)
  expect tab.has_text(css(".question"), "1 more to answer.")
  tab.double_click("A different bird")
  expect tab.texts(css(".question h2")) == ["2 Same {wren}?"]
}

test "undoing an answer brings its question back" {
  tab = two_close_calls()
  tab.click("Same bird as 1")
  tab.click("Undo")
  expect birds_drawn(tab) == 2 and tab.is_visible("Same bird as 1")
}
