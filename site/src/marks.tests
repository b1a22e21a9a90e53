// Marks of singing at once, followed through the page as birds are split and merged.
import test_tabs { BrowserTab, css, open_tab, wait }
import ./helpers {
  chart, download_rows, end_early, hear_east, open_example, start_count, totals, wren,
}
import ./prepared_stops { open_saved }

with test_tabs

// The rows of the "calls" or the "others" in a bird's sheet, with any buttons that they offer.
fn sheet_rows(tab: BrowserTab, bird: Int, list: Str) -> List<Text> {
  tab.click("Open bird {bird}")
  rows = tab.texts(css(".{list} li"))
  tab.click("Close")
  rows
}

// For each bird in the table, when it was first heard and which birds it sang at once with.
fn marks_listed(tab: BrowserTab) -> List<(Text, Text)> {
  times = tab.texts(css(".birds tr:has(.dot) > :nth-child(4)"))
  marks = tab.texts(css(".birds tr:has(.dot) > :nth-child(8)"))
  List.filled_by(times.size, i => (times[i], marks[i]))
}

fn mark_in_sheet(tab: BrowserTab, bird: Int, other: Int) {
  tab.click("Open bird {bird}")
  tab.click(css(".others [aria-label='Sang at once with {other}']"))
  tab.click("Close")
}

fn split_off(tab: BrowserTab, bird: Int, time: Str) {
  tab.click("Open bird {bird}")
  tab.click("Split off the call at {time}")
  tab.click("Close")
}

test "two wrens that sang at once stay two when one is split from an earlier bird" {
  set_time_limit(3m)
  marked_from = each("question", "keyboard", "sheet")
  tab = start_count()
  hear_east(tab, wren, 25, after: 10.2s)
  hear_east(tab, wren, 30, after: 290s)
  tab.click("Same bird as 1")
  hear_east(tab, wren, 40, after: 2s)
  match marked_from {
    "question" => tab.click("Sang at once with 1")
    "keyboard" => tab.press_in("Tap pad", "a")
    else => mark_in_sheet(tab, 2, 1)
  }

  expect sheet_rows(tab, 1, "calls")
    == ["0:10 25 m E First heard", "5:00 30 m E Heard over another bird Split off"]
  split_off(tab, 1, "5:00")
  expect sheet_rows(tab, 3, "others")
    == ["Bird 1 15 m off Same bird Sang at once", "Bird 2 10 m off Sang at once, so they stay two"]
  wait(5m)
  expect marks_listed(tab) == [("0:10", ""), ("5:00", "Bird 3"), ("5:02", "Bird 2")]
  expect tab.texts(css(".question h2")) == ["3 Same {wren}?"]
  expect tab.texts(css(".evidence strong")) == ["Bird 1"]

  // The early wren may have been the other singer.
  tab.click("Same bird as 1")
  expect marks_listed(tab) == [("0:10", "Bird 2"), ("5:00", "Bird 1")]
  expect sheet_rows(tab, 1, "calls")
    == ["0:10 25 m E First heard", "5:02 40 m E Heard over another bird Split off"]
  expect sheet_rows(tab, 1, "others") == ["Bird 2 5 m off Sang at once, so they stay two"]
  expect chart(tab) == "1 0 1 0 0"
}

test "two wrens that sing together again can be marked again, from either sheet" {
  set_time_limit(3m)
  (bird, other) = each((1, 2), (2, 1))
  tab = start_count()
  for (delay, meters) in [(10.2s, 25), (2s, 40)] { hear_east(tab, wren, meters, after: delay) }
  tab.click("Sang at once with 1")
  for (delay, meters, singer) in [(288s, 25, 1), (2s, 40, 2)] {
    hear_east(tab, wren, meters, after: delay)
    tab.click("Same bird as {singer}")
  }

  end_early(tab)
  apart = "15 m off Sang at once, so they stay two"
  expect sheet_rows(tab, bird, "others") == ["Bird {other} {apart} Sang at once at 5:00 and 5:02"]
  tab.click("Open bird {bird}")
  tab.click("Sang at once at 5:00 and 5:02 with {other}")
  tab.reload()
  expect sheet_rows(tab, 1, "calls")[1] == "5:00 25 m E Heard over another bird Split off"
  expect sheet_rows(tab, 2, "calls")[1] == "5:02 40 m E Heard over another bird Split off"
  expect sheet_rows(tab, bird, "others") == ["Bird {other} {apart}"]
  expect marks_listed(tab) == [("0:10", "Bird 2"), ("0:12", "Bird 1")]
  expect download_rows(tab)[1].ends_with(",25,false,2,2,,,,")

  split_off(tab, 1, "5:00")
  expect sheet_rows(tab, 3, "others") == ["Bird 1 0 m off Same bird Sang at once", "Bird 2 {apart}"]
  split_off(tab, 2, "5:02")
  expect marks_listed(tab)
    == [("0:10", "Bird 2"), ("0:12", "Bird 1"), ("5:00", "Bird 4"), ("5:02", "Bird 3")]
}

test "marking before the merge comes to the same" {
  set_time_limit(2m)
  tab = start_count()
  for (delay, meters) in [(10.2s, 25), (290s, 30), (2s, 40)] {
    hear_east(tab, wren, meters, after: delay)
  }

  tab.click("Sang at once with 2")
  tab.click("Open bird 2")
  tab.click(css(`.others [aria-label="Same bird as 1"]`))
  tab.click("Split off the call at 5:00")
  tab.click("Close")
  end_early(tab)
  expect marks_listed(tab) == [("0:10", ""), ("5:00", "Bird 3"), ("5:02", "Bird 2")]
}

test "the example's two wrens of 3:08 stay two when that call is split off" {
  tab = open_example()
  split_off(tab, 1, "3:08")
  expect sheet_rows(tab, 11, "others")[1] == "Bird 12 23 m off Sang at once, so they stay two"
  expect totals(tab) == "17 8 32 8" and chart(tab) == "8 5 2 1 1"
  marks = marks_listed(tab)
  expect marks[0] == ("0:06", "") and marks[10..12] == [("3:08", "Bird 12"), ("3:08", "Bird 11")]

  // The markers of birds 11 and 12 are this far east.
  expect tab.count(css(`.diagram .at-once[x1="81.5"][x2="117.9"]`)) == 1
  expect tab.count(css(".diagram .at-once")) == 2

  tab.click("Download CSV")
  lines = tab.downloads()[0].text().replace("\"", "").lines()
  expect lines.filter_map(line => line.cut_text("{wren},").1) == [
    "1,1,1,6,48,18,false,3,,,,,",
    "11,1,2,188,52,33,false,1,12,,,,",
    "12,1,2,188,62,55,false,2,11,,,,",
    "14,1,3,262,205,40,false,1,,,,,",
  ]
}

test "the example's birds are offered a mark until one of them has no call left for it" {
  tab = open_example()
  expect sheet_rows(tab, 1, "others")[0].ends_with("stay two Sang at once at 7:10 and 8:25")
  tab.click("Open bird 2")
  offer = "Sang at once at 5:40 and 5:45 with 5"
  tab.click(offer)
  expect tab.texts(css(".others li"))[0].ends_with("so they stay two")
  expect tab.texts(css(".calls small"))
    == ["First heard", "Heard over another bird", "Heard over another bird"]

  tab.click(css("dialog [aria-label=Undo]"))
  expect tab.is_visible(offer) and not tab.is_visible("Same bird as 5")
}

test "a double click makes one mark, and not the next that's offered as well" {
  tab = start_count()
  for meters in [25, -60] { hear_east(tab, wren, meters, after: 1.1s) }
  mark_in_sheet(tab, 1, 2)
  for (meters, bird) in [(25, 1), (-60, 2), (25, 1), (-60, 2)] {
    hear_east(tab, wren, meters, after: if bird == 1 { 10s } else { 1s })
    tab.click("Same bird as {bird}")
  }

  tab.click("Open bird 1")
  tab.double_click("Sang at once at 0:23 and 0:24 with 2")
  expect tab.texts(css(".again")) == ["Sang at once at 0:12 and 0:13"]
}

test "a call with no mark takes none when it's split off, and can join the other singer" {
  tab = open_example()
  split_off(tab, 1, "7:10")
  expect marks_listed(tab)[15] == ("7:10", "")
  tab.click("Open bird 16")
  tab.click("Same bird as 11")
  tab.click("Close")
  marks = marks_listed(tab)
  expect marks.size == 16 and marks[0] == ("0:06", "Bird 11") and marks[10] == ("3:08", "Bird 1")
}

test "of two calls that are as close, the later gets the mark, from either bird's sheet" {
  set_time_limit(3m)
  (bird, other) = each((1, 2), (2, 1))
  tab = start_count()
  hear_east(tab, wren, 25, after: 10.2s)
  hear_east(tab, wren, 25, after: 288s)
  tab.click("Same bird as 1")
  hear_east(tab, wren, -60, after: 2s)
  hear_east(tab, wren, 25, after: 2s)
  tab.click("Same bird as 1")
  wait(5m)

  mark_in_sheet(tab, bird, other)
  tab.reload()
  expect sheet_rows(tab, 1, "calls")[1..]
    == ["4:58 25 m E Split off Remove", "5:02 25 m E Heard over another bird Split off"]
  tab.click("Open bird 1")
  tab.click("Remove the call at 4:58")
  expect tab.texts(css(".calls strong")) == ["0:10", "5:02"]
}

test "splitting off both marked calls frees the birds that they leave, until it's undone" {
  set_time_limit(2m)
  tab = start_count()
  hear_east(tab, wren, 25, after: 10.2s)
  hear_east(tab, wren, -60, after: 50s)
  for (delay, meters, bird) in [(2m, 25, 1), (1s, -60, 2), (239s, -60, 2), (2m, 25, 1)] {
    hear_east(tab, wren, meters, after: delay)
    tab.click("Same bird as {bird}")
  }

  wait(65s)
  mark_in_sheet(tab, 1, 2)
  split_off(tab, 1, "3:00")
  split_off(tab, 2, "3:01")
  expect marks_listed(tab) == [("0:10", ""), ("1:00", ""), ("3:00", "Bird 4"), ("3:01", "Bird 3")]
  expect sheet_rows(tab, 3, "others")[2] == "Bird 4 85 m off Sang at once, so they stay two"
  expect sheet_rows(tab, 1, "others")[0] == "Bird 2 85 m off Same bird Sang at once"

  for _ in 0..2 { tab.click("Undo") }
  expect marks_listed(tab) == [("0:10", "Bird 2"), ("1:00", "Bird 1")]
}

// As an earlier version saved it. The 5:02 call is marked with 0:10, though 5:00 is closer.
const saved_stop = [
  `{"name":"Stop 1","began":"2027-03-01T09:00:00.000252Z",`,
  `"species":["White-breasted Wood-Wren"],"timer":{"ended":600},`,
  `"sightings":{"count":{"calls":[[0,{"id":0,"bird":0,"species":"White-breasted Wood-Wren",`,
  `"second":10,"spot":{"bearing":90,"meters":25},"is_confirmed":false}],[1,{"id":1,"bird":0,`,
  `"species":"White-breasted Wood-Wren","second":300,"spot":{"bearing":90,"meters":30},`,
  `"is_confirmed":false}],[2,{"id":2,"bird":2,"species":"White-breasted Wood-Wren",`,
  `"second":302,"spot":{"bearing":90,"meters":40},"is_confirmed":false}],[3,{"id":3,"bird":0,`,
  `"species":"White-breasted Wood-Wren","second":400,"spot":{"bearing":90,"meters":28},`,
  `"is_confirmed":false}],[4,{"id":4,"bird":4,"species":"White-breasted Wood-Wren",`,
  `"second":401,"spot":{"bearing":90,"meters":60},"is_confirmed":false}]],"overlaps":[{"one":2,`,
  `"other":0},{"one":4,"other":3}],"next_id":5},"flyovers":[]},"notes":""}`,
].join("")

test "a saved stop opens with its marks on the calls that they were saved on" {
  tab = open_saved(saved_stop)
  expect marks_listed(tab) == [("0:10", "Bird 2, Bird 3"), ("5:02", "Bird 1"), ("6:41", "Bird 1")]
  expect sheet_rows(tab, 1, "calls")[1..]
    == ["5:00 30 m E Split off Remove", "6:40 28 m E Heard over another bird Split off"]
}

test "the replay draws a mark's line once both of its calls have been heard" {
  tab = start_count()
  for meters in [25, -60, 25] { hear_east(tab, wren, meters, after: 5.1s) }
  tab.click("Same bird as 1")
  mark_in_sheet(tab, 1, 2)
  end_early(tab)
  for (second, lines) in [(14, 0), (15, 1)] {
    tab.type("Time in the count", "{second}")
    expect tab.count(css(".diagram .at-once")) == lines
  }
}

test "a mark that's made in one tab can't be merged away or undone in another" {
  tab = start_count()
  for meters in [25, 30] { hear_east(tab, wren, meters, after: 1s) }
  other = open_tab(tab.address())
  tab.click("Open bird 1")
  expect tab.texts(css(".others li")) == ["Bird 2 5 m off Same bird Sang at once"]

  other.click("Sang at once with 1")
  wait(1s)
  expect tab.texts(css(".others li")) == ["Bird 2 5 m off Sang at once, so they stay two"]
  tab.click("Close")
  for key in ["s", "ctrl+z"] { tab.press_in("Tap pad", key) }
  wait(1s)
  for one in [tab, other] { expect one.count(css(".diagram .at-once")) == 1 }
}
