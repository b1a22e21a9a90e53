import ./example { example_stop }
import ./spot { Spot }

test "the example's flyovers are left out of its count and its estimate" {
  var stop = example_stop()
  expect stop.sightings.count.new_by_period() == [8, 4, 2, 1, 1]
  expect stop.sightings.birds_overhead() == 8

  verdict = stop.verdict()
  stop.sightings.flyovers.push(Flyover { species: "Swift", second: 590, heading: 0, size: 50 })
  expect verdict is :estimated(_) and stop.verdict() == verdict
}

test "a new stop's name is one that isn't in use" {
  first = next_stop([], Clock.now())
  second = next_stop([first], Clock.now())
  expect first.name == "Stop 1" and second.name == "Stop 2"
  expect next_stop([second], Clock.now()).name == "Stop 3"
}

test "a new stop begins with the species that were heard at the last" {
  var first = next_stop([], Clock.now())
  first.keep_at_hand("Snowcap")
  first.keep_at_hand("Bay Wren")
  first.sightings.count.hear("Bay Wren", 5, Spot { bearing: 0, meters: 10 })
  expect next_stop([first], Clock.now()).species == ["Bay Wren"] + species.common[..6]
}

test "a replay has what was noticed in its own second, and nothing later" {
  sightings = example_stop().sightings
  (second, calls, flyovers) = each((5, 0, 0), (6, 1, 0), (74, 7, 0), (75, 7, 1), (600, 32, 2))
  past = sightings.as_of(second)
  expect past.count.calls.size == calls and past.flyovers.size == flyovers
}

test "a count that was given up on ends at its last call or flyover, and gets no estimate" {
  (flew_over, ended) = each((100, 560), (599, 599))
  var stop = Stop { ..example_stop(), timer: :running(Clock.now() - 1h) }
  stop.sightings.flyovers.push(Flyover { species: "Swift", second: flew_over, heading: 0 })
  stop.end_early(0)
  expect stop.timer == :ended(ended) and stop.verdict() == :cut_short

  stop.end_at_ten_minutes(true)
  expect stop.verdict() is :estimated(_)
}

test "every name on the checklist counts as a species, unless it stands for an unknown one" {
  for listed in species.search("", []) {
    var sightings = Sightings {}
    sightings.count.hear(listed.name, 0, Spot { bearing: 0, meters: 10 })
    is_unknown = listed.scientific_name.ends_with(" sp.")
    expect sightings.species_counted().size == if is_unknown { 0 } else { 1 }
  }
}

test "a silent count has a 0 for each period that it reached, and nothing for the others" {
  for seconds in 0..=600 {
    stop = Stop { ..next_stop([], Clock.now()), timer: :ended(seconds) }
    for period, start in [0, 120, 240, 360, 480] {
      expect stop.new_where_counted()[period] == if start <= seconds { some(0) } else { none }
    }
  }
}

test "a count that ended after its clock was set back still shows all of its birds" {
  stop = Stop { ..example_stop(), timer: :ended(100) }
  expect stop.new_where_counted() == [some(8), some(4), some(2), some(1), some(1)]
}

test "a call can be given any time from 0:00 to the last that the timer has reached" {
  now = Clock.now()
  (timer, last) = each(
    (Timer.running(now - 180.9s), 180),
    (Timer.running(now - 1h), 599),
    (Timer.paused(180), 180),
    (Timer.ended(210), 210),
    (Timer.ended(600), 599),
    (Timer.incomplete, 599),
  )

  var stop = Stop { ..next_stop([], now), timer }
  call = stop.sightings.count.hear("Wren", 130, Spot { bearing: 0, meters: 10 })
  before = copy stop
  for second in [-1, last + 1] { expect not stop.correct_time(call, second, now) }
  expect not stop.correct_time(call + 1, 0, now) and stop == before

  for second in [0, last] {
    expect stop.correct_time(call, second, now)
    expect stop.sightings.count.calls[call].second == second and stop.timer == timer
  }
}

test "a count that ends early isn't full, and can't be run again" {
  dawn = Clock.now()
  var stop = Stop { ..example_stop(), timer: :running(dawn) }
  stop.end_early(stop.timer.last_reached(dawn + each(599s, 600s, 1h)))
  stop.timer.run(dawn + 1h)
  expect stop.timer == :ended(599) and stop.verdict() == :cut_short
}

test "an early end is when End was pressed or at a later record, whatever the timer has done since" {
  timer = each(Timer.running(Clock.now() - 1h), :paused(580), :ended(600), :incomplete)
  (pressed_at, ended) = each((240, 560), (570, 570))
  var stop = Stop { ..example_stop(), timer }
  stop.end_early(pressed_at)
  expect stop.timer == :ended(ended) and stop.verdict() == :cut_short
}
