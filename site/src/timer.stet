// The ten-minute timer. It goes by the time of day and not by ticks, so that it stays right through
// a reload or a locked screen.
import json { Json }
import ./periods { Second, count_seconds }

// A hidden tab's timers may run only once a minute. If the page goes any longer than this without
// a look at the clock, it was asleep, and can't tell whether anyone was still listening.
const grace = 90s

pub type Elapsed = Int where 0 <= it <= count_seconds

// `zero` is when the count would have begun if it had never been paused. A count that's over is one
// of three kinds:
// - It's full if it `ended` at 600 seconds. Only these have an estimate, or are used in a survey.
// - It ended early if it `ended` at fewer.
// - It's `incomplete` if it ran for ten minutes, but the surveyor didn't listen to them all.
pub type Timer = ready | running(zero: Moment) | paused(Second) | ended(Elapsed) | incomplete
pub Timer is Json

// A count has `lapsed` if its time has run out, and the page was away then or for a long stretch
// before. It waits for the surveyor to say whether she listened.
pub type Phase = ready | listening | paused | lapsed | ended

pub fn Timer.elapsed(self, now: Moment) -> Elapsed {
  match self {
    :ready => 0
    :running(zero) => ((now - zero).ms() / 1000).clamp(0, count_seconds)
    :paused(second) => second
    :ended(seconds) => seconds
    :incomplete => count_seconds
  }
}

pub fn Timer.phase(self, now: Moment) -> Phase {
  match self {
    :ready => :ready
    :running(_) => if @elapsed(now) < count_seconds { :listening } else { :lapsed }
    :paused(_) => :paused
    :ended(_) | :incomplete => :ended
  }
}

// The time to give a call that's heard now, or none if calls aren't being counted.
pub fn Timer.second(self, now: Moment) -> Second? {
  claim (result is not none) == (@phase(now) == :listening)

  // It's the whole seconds since the start, and no call is counted after ten minutes.
  claim if self is :running(zero) and now >= zero {
    if now - zero < 10m { result == (now - zero).ms() / 1000 } else { result is none }
  }

  if self is :running(_) { Second.of(@elapsed(now)) } else { none }
}

// The latest time that a call can be corrected to, or that a count can be ended early at.
pub fn Timer.last_reached(self, now: Moment) -> Second { min(@elapsed(now), count_seconds - 1) }

pub fn Timer.has_ended(self) -> Bool { self is :ended(_) | :incomplete }

pub fn Timer.is_full(self) -> Bool { self == :ended(count_seconds) }

pub fn Timer.ran_ten_minutes(self) -> Bool { @is_full() or self == :incomplete }

// Whether the page was there for the end, given its last two looks at the clock.
pub fn Timer.has_just_run_out(self, last_look: Moment, now: Moment) -> Bool {
  claim result
    == (self is :running(zero) and last_look - zero < 600s <= now - zero and now - last_look <= 90s)

  // A page that's opened after the end never takes the count to be finished.
  claim if @phase(last_look) != :listening { not result }

  @phase(last_look) == :listening and @phase(now) == :lapsed and now - last_look <= grace
}

// Starts the count, or resumes it.
pub fn Timer.run(edit self, now: Moment) {
  claim if old self is :ready | :paused(_) { self is :running(_) } else { self == old self }

  // It goes on from where it was. Moments run out in 16,000 BC, so that's claimed from 1970 on.
  claim if now >= Moment.epoch() { @elapsed(now) == old @elapsed(now) }

  if self is :ready | :paused(_) { self = :running(now - 1s * @elapsed(now)) }
}

pub fn Timer.pause(edit self, now: Moment) {
  claim self == if old @phase(now) == :listening { :paused(old @elapsed(now)) } else { old self }

  if @second(now) is some(second) { self = :paused(second) }
}

// The timer that the page has kept looking at since it was last started or resumed. This is
// evidence that the page was there, so a watch that's lost can only raise a needless question.
pub data Watch { timer: Timer? = none, last_look: Moment = Moment.epoch() }
pub Watch is Json

pub fn Watch.is_unbroken(self, timer: Timer, now: Moment) -> Bool {
  claim result == (@timer == timer and now - @last_look <= 90s)

  @timer == timer and now - @last_look <= grace
}

pub fn Watch.look(edit self, now: Moment) {
  // Looking again neither breaks a watch nor mends one.
  claim every timer: Timer { @is_unbroken(timer, now) == old @is_unbroken(timer, now) }
  claim @last_look == now

  if now - @last_look > grace { @timer = none }
  @last_look = now
}

// The counts whose ends the page has seen, each known by its `zero`. Those in `zeros` are full
// counts. It had been away from those in `after_absence`, so they've only lapsed.
pub data Endings { zeros: Set<Moment> = Set(), after_absence: Set<Moment> = Set() }
pub Endings is Json

pub fn Endings.note(edit self, timer: Timer, was_watched: Bool) {
  // An end that follows an absence makes no count a full one.
  claim if not was_watched {
    every other: Timer { @applied_to(other) == old @applied_to(other) }
  }

  :running(zero) = timer else return
  if was_watched { @zeros.add(zero) } else { @after_absence.add(zero) }
}

pub fn Endings.came_after_absence(self, timer: Timer) -> Bool {
  timer is :running(zero) and @after_absence.has(zero)
}

pub fn Endings.applied_to(self, timer: Timer) -> Timer {
  // A count that has since been paused or ended early is left as it is.
  claim result == timer or (timer is :running(zero) and @zeros.has(zero))

  if timer is :running(zero) and @zeros.has(zero) { :ended(count_seconds) } else { timer }
}
