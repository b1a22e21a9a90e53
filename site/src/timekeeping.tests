import test_tabs { css, wait }
import ./helpers { start_count, time_shown }

with test_tabs

test "the timer waits through a pause, runs through a reload, and ends after ten minutes" {
  set_time_limit(2m)
  tab = start_count()
  wait(65.5s)
  expect time_shown(tab) == "1:05 of 10:00"
  tab.click("Pause")
  wait(20m)
  tab.click("Resume")
  tab.reload()
  wait(534.5s)
  expect time_shown(tab) == "9:59 of 10:00"
  wait(1s)
  expect tab.is_visible("Ten minutes are up.") and tab.count(css("[inert] .results")) == 1
  wait(2s)
  expect tab.count(css("main [inert]")) == 0
  expect time_shown(tab) == "" and tab.is_visible("New stop")
}

test "starting a second stop pauses the first" {
  tab = start_count()
  wait(3.5s)
  tab.click("All stops")
  tab.click("New stop")
  tab.click("Start the count")
  wait(9.5s)
  tab.click("All stops")
  expect tab.texts(css(".stop a")) == ["Stop 2", "Stop 1"]
  expect tab.texts(css(".stop .badge")) == ["Counting, 0:09", "Paused at 0:03"]
}
