// One stop: ten minutes at one point.
import json { Json }
import ./count { Count }
import ./periods { Second, count_seconds, period_seconds }
import ./removal { Verdict }
import ./species
import ./spot { Bearing }
import ./timer { Timer, Watch }

// Migrating raptors cross Costa Rica by the hundred thousand, and no flock is larger.
pub type FlockSize = Int where 1 <= it <= 1_000_000, "A flock has from 1 to 1,000,000 birds."

// Birds that passed overhead, toward `heading`, without using the forest round the point.
pub data Flyover { species: Text, second: Second, heading: Bearing, size: FlockSize = 1 }

// All that was noticed at a stop. Flyovers are kept out of the count, so they can't reach its
// totals.
pub data Sightings { count: Count = Count(), flyovers: List<Flyover> = [] }

pub fn Sightings.birds_overhead(self) -> Int { @flyovers.sum(flyover => flyover.size) }

// The species of the birds that were counted.
pub fn Sightings.species_counted(self) -> Set<Text> {
  // A bird that wasn't identified may be of any of them, so it adds none.
  claim every name: Text {
    result.has(name)
      == (name != "Unidentified Bird" and any _, call in @count.calls { call.species == name })
  }

  Set.of(@count.first_calls().map(call => call.species).filter(it => it != species.unidentified))
}

pub fn Sightings.as_of(self, second: Int) -> Sightings {
  claim result.count == @count.as_of(second)
  claim result.flyovers == @flyovers.filter(flyover => flyover.second <= second)

  Sightings { count: @count.as_of(second), flyovers: @flyovers.filter(it => it.second <= second) }
}

// Whether no call or flyover is later than `second`.
spec fn Sightings.is_over_by(self, second: Int) -> Bool {
  (every _, call in @count.calls { call.second <= second })
    and every flyover in @flyovers { flyover.second <= second }
}

pub fn Sightings.last_second(self) -> Second {
  claim @is_over_by(result)

  seconds = @count.calls.map((_, call) => call.second) + @flyovers.map(flyover => flyover.second)
  seconds.max() else 0
}

pub fn Sightings.has_species(self, name: Str) -> Bool {
  @count.calls.any((_, call) => call.species == name) or @flyovers.any(it => it.species == name)
}

// `species` are those that the surveyor has at hand to pick from. `began` is when the count began,
// or until then when the stop was made. `was_away` says that the page had a long absence before the
// count's latest pause.
pub data Stop {
  name: Text,
  began: Moment,
  species: List<Text>,
  timer: Timer = :ready,
  sightings: Sightings = Sightings {},
  notes: Text = "",
  was_away: Bool = false,
}

pub Stop is Json

pub fn Stop.verdict(self) -> Verdict {
  spec new = @sightings.count.new_by_period()

  // An estimate takes a full count whose new birds are declining. Nothing else has a say in it,
  // such as a flyover or a repeat call.
  claim (result is :estimated(_))
    == (@timer == :ended(600) and new.sum() >= 5 and removal.meets_conditions(new))

  // An incomplete count never has an estimate, and says that this is why.
  claim (result is :incomplete) == (@timer == :incomplete)

  if @timer == :incomplete { return :incomplete }
  removal.judge(@sightings.count.new_by_period(), @timer.is_full())
}

// The new birds in each period, or none for a period that the timer never reached.
pub fn Stop.new_where_counted(self) -> List<Size?> {
  spec new = @sightings.count.new_by_period()
  claim result.size == 5

  // Every bird shows, in its own period.
  claim every period, birds in result { (birds else 0) == new[period] }

  // A record shows that its period was reached, even if the device's clock was then set back.
  claim every period, birds in result {
    start = period * 120
    (birds is none)
      == (@timer is :ended(seconds)
        and seconds < start
        and (every _, call in @sightings.count.calls { call.second < start })
        and (every flyover in @sightings.flyovers { flyover.second < start }))
  }

  ended_at = if @timer is :ended(seconds) { seconds } else { count_seconds }
  reached = max(ended_at, @sightings.last_second())
  totals = @sightings.count.new_by_period()
  List.filled_by(totals.size, it => if it * period_seconds <= reached { totals[it] } else { none })
}

// Whether the page has had no long absence from a running count.
pub fn Stop.was_watched(self, watch: Watch, now: Moment) -> Bool {
  claim if @was_away or not watch.is_unbroken(@timer, now) { not result }

  not @was_away and watch.is_unbroken(@timer, now)
}

// Resuming begins a new watch, so the stop has to keep what this one found.
pub fn Stop.pause(edit self, watch: Watch, now: Moment) {
  claim if old @timer.phase(now) == :listening {
    @timer == :paused(old @timer.elapsed(now)) and @was_away == not old @was_watched(watch, now)
  } else {
    identical(self, old self)
  }

  claim identical(self, Stop { ..old self, timer: @timer, was_away: @was_away })

  if @timer.phase(now) == :listening { @was_away = not @was_watched(watch, now) }
  @timer.pause(now)
}

// Ends the count at `second`, or at its last record if that's later.
pub fn Stop.end_early(edit self, second: Second) {
  // Whatever has happened to the timer meanwhile, the count is a short one, and has no estimate.
  claim @timer is :ended(seconds) and seconds < 600
  claim @verdict() == :cut_short
  claim @timer is :ended(seconds)
    and second <= seconds
    and @sightings.is_over_by(seconds)
    and (seconds == second or not @sightings.is_over_by(seconds - 1))
  claim identical(self, Stop { ..old self, timer: @timer })

  @timer = :ended(max(second, @sightings.last_second()))
}

// Ends a count whose time has run out, as a full one or an incomplete one.
pub fn Stop.end_at_ten_minutes(edit self, is_full: Bool) {
  claim @timer == if is_full { :ended(600) } else { :incomplete }
  claim identical(self, Stop { ..old self, timer: @timer })

  @timer = if is_full { :ended(count_seconds) } else { :incomplete }
}

// Changes which of those two a count is. One that ended early, or hasn't ended, is left as it is.
pub fn Stop.set_full(edit self, is_full: Bool) {
  claim if old @timer is :ended(600) | :incomplete {
    @timer == if is_full { :ended(600) } else { :incomplete }
  } else {
    @timer == old @timer
  }

  claim identical(self, Stop { ..old self, timer: @timer })

  if @timer.ran_ten_minutes() { @end_at_ten_minutes(is_full) }
}

// Whether a timer has got as far as `second`.
spec fn has_reached(timer: Timer, second: Int, now: Moment) -> Bool {
  match timer {
    :ready => second <= 0
    :running(zero) => second <= 0 or second * 1000 <= (now - zero).ms()
    :paused(at) => second <= at
    :ended(at) => second <= at
    :incomplete => second <= 600
  }
}

// Corrects the time of a call. Returns false, and changes nothing, if that time isn't allowed.
pub fn Stop.correct_time(edit self, id: Int, second: Int, now: Moment) -> Bool {
  spec before = old @sightings.count
  claim result == (before.calls.has(id) and 0 <= second <= 599 and has_reached(@timer, second, now))
  claim if result { @sightings.count.calls[id].second == second } else { identical(self, old self) }

  // No call is given a time that the timer hasn't reached, and no other call's time changes.
  claim every other, call in before.calls {
    @sightings.count.calls.get(other) is some(it)
      and (it.second == call.second or (other == id and has_reached(@timer, it.second, now)))
      and it.species == call.species
      and it.spot == call.spot
  }

  // It adds and loses no call or bird, since calls share a bird just if they did before.
  claim @sightings.count.calls.size == before.calls.size
  claim every _, one in before.calls {
    every _, other in before.calls {
      (@sightings.count.bird_of(one.id) == @sightings.count.bird_of(other.id))
        == (one.bird == other.bird)
    }
  }

  // It leaves the marks, the flyovers and the timer alone.
  claim @sightings.count.overlaps == before.overlaps
  claim @sightings.flyovers == old @sightings.flyovers
  claim identical(self, Stop { ..old self, sightings: @sightings })

  if not (@sightings.count.calls.has(id) and 0 <= second <= @timer.last_reached(now)) {
    return false
  }

  @sightings.count.retime(id, second)
  true
}

pub fn Stop.keep_at_hand(edit self, name: Str) {
  if not @species.has(name) { @species.push(name) }
}

// A species' color at this stop. Steps of the golden angle keep those in use far apart.
pub fn Stop.hue_of(self, name: Str) -> Int {
  (85 + 137 * (@species.find_where(it => it == name) else 0)) % 360
}

// The stop that follows `earlier`, which are oldest first.
pub fn next_stop(earlier: [Stop], now: Moment) -> Stop {
  var number = earlier.size + 1
  while earlier.any(stop => stop.name == "Stop {number}") { number += 1 }
  Stop { name: "Stop {number}", began: now, species: species_after(earlier) }
}

// The birds of the last stop are likely at the next, and common ones fill any room that's left.
fn species_after(earlier: [Stop]) -> List<Text> {
  last = earlier.last() else return species.common
  var names = last.species.filter(name => last.sightings.has_species(name))
  for name in last.species + species.common {
    if names.size < species.common.size and not names.has(name) { names.push(name) }
  }

  names
}
