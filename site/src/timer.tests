test "time spent paused isn't counted" {
  dawn = Clock.now()
  var timer = Timer.ready
  expect timer.second(dawn) is none

  timer.run(dawn)
  timer.pause(dawn + 70s)
  expect timer.second(dawn + 80s) is none and timer.elapsed(dawn + 1h) == 70

  timer.run(dawn + 1h)
  timer.run(dawn + 1h + 2s)
  expect timer.second(dawn + 1h + 5s) == 75
}

test "the last call is at 9:59" {
  dawn = Clock.now()
  timer = Timer.running(dawn)
  last = dawn + 599_999ms
  expect timer.second(last) == 599 and not timer.has_just_run_out(dawn + 599s, last)
  expect timer.second(dawn + 10m) is none and timer.has_just_run_out(last, dawn + 10m)
}

test "a count that ran out long ago isn't taken to be full" {
  dawn = Clock.now()
  timer = Timer.running(dawn)
  expect timer.phase(dawn + 12m) == :lapsed
  expect not timer.has_just_run_out(dawn + 599s, dawn + 12m) and not timer.is_full()
}

test "a hidden tab that ticks once a minute sees the end, and one that slept doesn't" {
  dawn = Clock.now()
  timer = Timer.running(dawn)
  expect timer.has_just_run_out(dawn + 560s, dawn + 620s)
  expect timer.has_just_run_out(dawn + 530s, dawn + 620s)
  expect not timer.has_just_run_out(dawn + 529s, dawn + 620s)
}

test "a clock that's set back gives no negative time" {
  dawn = Clock.now()
  expect Timer.running(dawn).second(dawn - 1h) == 0
}

test "an ending that a stale tab notes doesn't make a full count of one that was paused or ended early" {
  dawn = Clock.now()
  var endings = Endings {}
  endings.note(:running(dawn), true)
  expect endings.applied_to(:running(dawn)).is_full()
  for timer in [Timer.paused(590), :running(dawn + 5s), :ended(590)] {
    expect endings.applied_to(timer) == timer
  }
}

test "a watch outlasts a sleep of 90 seconds, and stays broken after a longer one" {
  dawn = Clock.now()
  timer = Timer.running(dawn)
  (sleep, is_unbroken) = each((90s, true), (90.001s, false))
  var watch = Watch { timer, last_look: dawn }
  expect watch.is_unbroken(timer, dawn + sleep) == is_unbroken
  for later in [0s, 1s, 60s] {
    watch.look(dawn + sleep + later)
    expect watch.is_unbroken(timer, dawn + sleep + later) == is_unbroken
  }
}
