// What the surveyor sees when her device has no room for a stop.
import test_tabs { BrowserTab, css, role, wait }
import ./helpers { birds_drawn, end_early, hear, start_count, totals, toucan, wren }

with test_tabs

// A count that has saved a wren, and then fails to save a toucan.
fn run_out_of_room() -> BrowserTab {
  tab = start_count()
  hear(tab, wren, 90.0, 0.0)
  wait(1s)
  expect tab.texts(role(:alert)) == [] and not is_warned(tab)

  tab.set_storage_full(true)
  hear(tab, toucan, -90.0, 0.0)
  wait(1s)
  tab
}

fn is_warned(tab: BrowserTab) -> Bool { tab.is_visible(css(".unsaved")) }

test "with no room she's told at once, and can finish the count and download it" {
  tab = run_out_of_room()
  expect tab.texts(role(:alert)) == ["Your changes couldn't be saved on this device. Dismiss"]
  tab.click("Dismiss")
  hear(tab, wren, 0.0, 150.0)
  end_early(tab)
  expect totals(tab) == "3 2 3 0"
  tab.click("Download CSV")
  expect tab.downloads()[0].text().lines().size == 5
}

test "the browser asks before an unsaved call is lost, and what was saved is kept" {
  tab = run_out_of_room()
  tab.reload()
  expect tab.browser_messages() == ["Leave site?"]
  expect tab.texts(css(".tally li")) == ["{wren} 1"]
}

test "once there's room, the next call saves those before it too" {
  tab = run_out_of_room()
  tab.set_storage_full(false)
  hear(tab, wren, 0.0, 150.0)
  wait(1s)
  expect tab.texts(role(:alert)) == [] and not is_warned(tab)
  tab.reload()
  expect tab.browser_messages() == [] and birds_drawn(tab) == 3
}

test "a warning outlasts the notice, on every screen, until the stop has been saved" {
  tab = run_out_of_room()
  tab.click("Dismiss")
  expect is_warned(tab)
  end_early(tab)
  expect is_warned(tab)
  tab.click("New stop")
  tab.click("All stops")
  tab.click("Try saving again")
  wait(1s)
  expect is_warned(tab)

  tab.set_storage_full(false)
  tab.click("Try saving again")
  wait(1s)
  expect not is_warned(tab)
  tab.reload()
  expect tab.browser_messages() == []
  expect tab.texts(css(".stop .about > span:not(.badge)")) == ["0 birds", "2 birds"]
}

test "the warning doesn't move the pad from under her finger" {
  (width, height) = each((360, 680), (1280, 800))
  tab = start_count()
  tab.resize(width, height)
  pad = tab.bounding_box("Tap pad")
  tab.set_storage_full(true)
  hear(tab, wren, 90.0, 0.0)
  wait(1s)
  expect is_warned(tab) and tab.bounding_box("Tap pad") == pad
  expect not tab.overflows_horizontally(css("html"))
}
