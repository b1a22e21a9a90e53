import test_tabs { css, open_tab, wait }
import ./helpers { birds_drawn, end_early, hear, join_count, open_example, start_count, wren }
import ./survey_cases { open_survey, river_stops }

shared type FakeDevice {
  is_screen_kept_on: Bool = false,
  refuses: Bool = false,
  buzzes: Int = 0,
  printouts: Int = 0,
}

FakeDevice is Device {
  fn keep_screen_on(edit self) -> Device.keep_screen_on {
    if @refuses { return :refused }
    @is_screen_kept_on = true
    :ok
  }

  fn let_screen_sleep(edit self) -> Device.let_screen_sleep {
    @is_screen_kept_on = false
    :ok
  }

  fn buzz(edit self) { @buzzes += 1 }

  fn print(edit self) { @printouts += 1 }
}

with test_tabs, Device = FakeDevice {}

test "the screen is kept on just while a count is running, on any screen" {
  tab = open_tab("/")
  tab.click("New stop")
  expect not Device.is_screen_kept_on
  for (button, is_kept_on) in [
    ("Start the count", true),
    ("Pause", false),
    ("Resume", true),
    ("All stops", true),
    ("Stop 1", true),
  ] {
    tab.click(button)
    expect Device.is_screen_kept_on == is_kept_on
  }

  end_early(tab)
  expect not Device.is_screen_kept_on
}

test "the screen is kept on again after a look at another app" {
  tab = start_count()

  // A browser drops the lock of a hidden page, and gives it no other.
  Device.refuses = true
  Device.is_screen_kept_on = false
  tab.hide()
  wait(5s)

  Device.refuses = false
  tab.show()
  expect Device.is_screen_kept_on
}

test "a count goes on if the screen can't be kept on" {
  Device.refuses = true
  tab = start_count()
  hear(tab, wren, 90.0, 0.0)
  expect birds_drawn(tab) == 1 and tab.texts(css("[role=alert]")) == []
}

test "it buzzes once when ten minutes are up, even if it's hidden, and lets the screen sleep" {
  set_time_limit(2m)
  tab = start_count()
  if each(false, true) { tab.hide() }
  wait(599.5s)
  expect Device.buzzes == 0 and Device.is_screen_kept_on
  wait(1s)
  expect Device.buzzes == 1 and not Device.is_screen_kept_on
  wait(2m)
  tab.reload()
  wait(1s)
  expect Device.buzzes == 1
}

test "each open tab buzzes just once, whichever sees the end first" {
  set_time_limit(2m)
  _ = join_count(597s)
  stagger = each(0ms, 100ms, 200ms)
  for address in ["/", "/?stop=late"] {
    wait(stagger)
    _ = open_tab(address)
  }

  wait(10s)
  expect Device.buzzes == 3
}

test "it doesn't buzz for a count that was ended early, paused or left to lapse" {
  tab = start_count()
  wait(1s)
  match each("ended", "paused", "closed") {
    "ended" => end_early(tab)
    "paused" => tab.click("Pause")
    else => tab.close()
  }

  wait(12m)
  _ = open_tab("/")
  wait(1s)
  expect Device.buzzes == 0 and not Device.is_screen_kept_on
}

test "the Print button prints a stop or a survey" {
  tab = if each(true, false) { open_example() } else { open_survey(river_stops()) }
  expect Device.printouts == 0
  tab.click("Print")
  expect Device.printouts == 1
}
