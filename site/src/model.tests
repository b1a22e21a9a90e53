// Everything that a surveyor can do to a count, in any order, against a plain model. The model is
// written from README.md, and calls none of the count's code.
import ./birds { birds_in, open_questions }
import ./count { Count, Overlap }
import ./periods { Second }
import ./report { species_totals }
import ./spot { Spot }
import ./stop { Sightings, next_stop }

type Species = wren | toucan

// One of the calls that are left, or the bird that made it.
type Pick = u8

type Step =
  | hear(Species, Second)
  | merge(Pick, Pick)
  | mark(Pick, Pick)
  | confirm(Pick)
  | split(Pick)
  | remove_call(Pick)
  | remove_bird(Pick)
  | identify(Pick, Species)
  | retime(Pick, Second)

type Steps = List<Step> where it.size <= 40

// Calls with the same `group` are one bird's. A group's number means nothing else. `is_confirmed`
// is her answer for a bird that only later comes to be before this one.
data Tap { id: Int, second: Second, species: Species, group: Int, is_confirmed: Bool = false }

// `apart` has each two groups that she has said are different birds, both ways round.
data Model {
  taps: List<Tap> = [],
  marks: List<Overlap> = [],
  apart: List<(Int, Int)> = [],
  taps_made: Int = 0,
  groups: Int = 0,
}

// Each call has its own place, and they're all near each other.
fn place_of(id: Int) -> Spot { Spot { bearing: id, meters: 5 } }

fn Model.new_group(edit self) -> Int {
  @groups += 1
  @groups
}

fn Model.pick(self, pick: Pick) -> Tap { @taps[Int(pick) % @taps.size] }

fn Model.group_of(self, id: Int) -> Int? { @taps.first_where(tap => tap.id == id)?.group }

fn Model.in_order(self) -> List<Tap> { @taps.sorted_by(tap => (tap.second, tap.id)) }

fn Model.taps_of(self, group: Int) -> List<Tap> { @in_order().filter(tap => tap.group == group) }

fn Model.first_of(self, tap: Tap) -> Tap { @taps_of(tap.group)[0] }

fn Model.firsts(self) -> List<Tap> { @in_order().filter(tap => @first_of(tap) == tap) }

fn Model.are_marked(self, a: Tap, b: Tap) -> Bool {
  @marks.any(mark => {
    groups = [@group_of(mark.one), @group_of(mark.other)]
    a.group != b.group and groups.has(a.group) and groups.has(b.group)
  })
}

fn Model.could_be_one(self, a: Tap, b: Tap) -> Bool {
  a.group != b.group and a.species == b.species and not @are_marked(a, b)
}

// The calls of a's bird that aren't yet marked against b's.
fn Model.free_taps(self, a: Tap, b: Tap) -> List<Tap> {
  ends = @marks.flat_map(mark => [(mark.one, mark.other), (mark.other, mark.one)])
  taken = ends.filter(end => @group_of(end.1) == b.group).map(end => end.0)
  @taps_of(a.group).filter(tap => not taken.has(tap.id))
}

fn Model.mark(edit self, a: Tap, b: Tap) {
  var pairs = @free_taps(a, b).flat_map(one => @free_taps(b, a).map(other => (one, other)))
  if a.group == b.group or pairs.is_empty() { return }
  pairs.sort_by(((one, other)) => min(one.id, other.id))
  pairs.sort_by(((one, other)) => max(one.id, other.id))
  pairs.sort_by(((one, other)) => -(one.second - other.second).abs())
  (one, other) = pairs[pairs.size - 1]
  @marks.push(Overlap { one: one.id, other: other.id })
}

// The bird is asked about again, and so is each later one that could now be the same.
fn Model.identify(edit self, first: Tap, species: Species) {
  if first.species == species { return }
  for edit tap in @taps {
    if tap.group == first.group { tap.species = species }
  }

  @introduce(first.group)
  firsts = @firsts()
  at = firsts.find_where(tap => tap.id == first.id) else panic("it's still a bird")
  reopened = [firsts[at]] + firsts[at..].filter(other => @could_be_one(firsts[at], other))
  for tap in reopened { @answer(tap, false) }
}

fn Model.are_apart(self, a: Tap, b: Tap) -> Bool { @apart.has((a.group, b.group)) }

fn Model.set_apart(edit self, a: Tap, b: Tap, is_apart: Bool) {
  pairs = [(a.group, b.group), (b.group, a.group)]
  @apart.retain(pair => not pairs.has(pair))
  if is_apart { @apart.extend(pairs) }
}

// Gives or takes back her answer about a bird and all of those before it.
fn Model.answer(edit self, first: Tap, is_new: Bool) {
  for other in @firsts().filter(it => (it.second, it.id) < (first.second, first.id)) {
    @set_apart(first, other, is_new)
  }

  for edit tap in @taps {
    if tap.id == first.id { tap.is_confirmed = is_new }
  }
}

// Between a bird that's new to its species and any other, the later one's answer holds.
fn Model.introduce(edit self, group: Int) {
  first = copy @taps_of(group)[0]
  for other in @firsts() {
    is_later = (other.second, other.id) > (first.second, first.id)
    @set_apart(first, other, if is_later { other.is_confirmed } else { first.is_confirmed })
  }
}

// The bird has the earlier one's answers, and the later one's too unless she had told them apart.
fn Model.merge(edit self, a: Tap, b: Tap) {
  (earlier, later) = if (a.second, a.id) < (b.second, b.id) { (a, b) } else { (b, a) }
  if not @are_apart(a, b) {
    for other in @firsts().filter(it => @are_apart(later, it)) { @set_apart(earlier, other, true) }
  }

  for edit tap in @taps {
    if tap.group == later.group { tap.group = earlier.group }
  }
}

// No answer changes, whichever call is then the bird's first.
fn Model.retime(edit self, call: Tap, second: Second) {
  is_confirmed = @first_of(call).is_confirmed
  for edit tap in @taps {
    if tap.id == call.id { tap.second = second }
    if tap.group == call.group { tap.is_confirmed = is_confirmed }
  }
}

fn Model.keep_marks_of_calls_left(edit self) {
  ids = @taps.map(tap => tap.id)
  @marks.retain(mark => ids.has(mark.one) and ids.has(mark.other))
}

fn take_step(edit count: Count, edit model: Model, step: Step) {
  if model.taps.is_empty() and step is not :hear(_, _) { return }
  match step {
    :hear(species, second) => {
      id = model.taps_made
      expect count.hear(species.name, second, place_of(id)) == id
      group = model.new_group()
      model.taps.push(Tap { id, second, species, group })
      model.taps_made += 1
      model.introduce(group)
    }
    :merge(one, other) => {
      (a, b) = (model.first_of(model.pick(one)), model.first_of(model.pick(other)))
      is_allowed = model.could_be_one(a, b)
      expect count.merge(a.id, b.id) == is_allowed
      if is_allowed { model.merge(a, b) }
    }
    :mark(one, other) => {
      (a, b) = (model.first_of(model.pick(one)), model.first_of(model.pick(other)))
      count.mark_at_once(a.id, b.id)
      model.mark(a, b)
    }
    :confirm(pick) => {
      first = model.first_of(model.pick(pick))
      count.confirm(first.id)
      model.answer(first, true)
    }
    :split(pick) => {
      call = model.pick(pick)
      count.split(call.id)
      if model.first_of(call) == call { return }
      group = model.new_group()
      for edit tap in model.taps {
        if tap.id == call.id { tap = Tap { ..call, group, is_confirmed: true } }
      }

      model.introduce(group)
    }
    :remove_call(pick) => {
      call = model.pick(pick)
      count.remove_call(call.id)
      is_marked = model.marks.any(mark => [mark.one, mark.other].has(call.id))
      if model.first_of(call) != call and not is_marked { model.taps.retain(tap => tap != call) }
    }
    :remove_bird(pick) => {
      first = model.first_of(model.pick(pick))
      count.remove_bird(first.id)
      model.taps.retain(tap => tap.group != first.group)
      model.keep_marks_of_calls_left()
    }
    :identify(pick, species) => {
      first = model.first_of(model.pick(pick))
      count.identify(first.id, species.name)
      model.identify(first, species)
    }
    :retime(pick, second) => {
      call = model.pick(pick)
      count.retime(call.id, second)
      model.retime(call, second)
    }
  }
}

fn expect_same_birds(count: Count, model: Model) {
  expect count.overlaps == model.marks
  (birds, firsts) = (birds_in(count), model.firsts())
  expect birds.map(bird => bird.id) == firsts.map(tap => tap.id)
  for index, first in firsts {
    bird = birds[index]
    expect bird.number == index + 1 and bird.period() == first.second / 120
    expect bird.calls.map(call => (call.id, call.second, call.species, call.spot))
      == model.taps_of(first.group)
        .map(tap => (tap.id, tap.second, Text(tap.species.name), place_of(tap.id)))
    expect bird.sang_with.map(number => firsts[number - 1])
      == firsts.filter(other => model.are_marked(first, other))
  }

  for period, new in count.new_by_period() {
    expect new == firsts.count(tap => tap.second / 120 == period)
  }
}

fn expect_same_questions(count: Count, model: Model) {
  firsts = model.firsts()
  var expected = List<(Int, List<Int>)>()
  for index, first in reverse firsts {
    earlier = firsts[..index].filter(other => model.could_be_one(first, other))
    if earlier.any(other => not model.are_apart(first, other)) {
      expected.push((first.id, earlier.map(tap => tap.id).sorted()))
    }
  }

  asked = open_questions(count).map(it => (it.bird.id, it.candidates.map(bird => bird.id).sorted()))
  expect asked == expected
}

fn expect_same_totals(count: Count, model: Model) {
  var stop = next_stop([], Clock.now())
  stop.sightings = Sightings { count }
  totals = species_totals([stop, stop])
  for species in Species.all {
    birds = model.firsts().count(tap => tap.species == species)
    expect totals.filter(it => it.species == species.name).map(it => (it.stops, it.birds))
      == if birds == 0 { [] } else { [(2, 2 * birds)] }
  }
}

// Calls that are crowded round the end of a period often tie.
fn crowded(step: Step) -> Step {
  match step {
    :hear(species, second) => :hear(species, 118 + second % 4)
    :retime(pick, second) => :retime(pick, 118 + second % 4)
    else => step
  }
}

test "a count, its questions, its totals and its replay agree with a plain model" (
  opening: [Second; 5],
  later: Steps,
  replayed_to: Second,
) {
  set_time_limit(2m)

  // It opens with repeat calls, so that there's soon one to split off or remove.
  drawn: List<Step> = opening.map(it => Step.hear(:wren, it)) + [:merge(0, 1), :merge(2, 3)] + later
  is_crowded = each(false, true)
  var count = Count(), model = Model {}
  for step in if is_crowded { drawn.map(crowded) } else { drawn } {
    take_step(edit count, edit model, step)
    expect_same_birds(count, model)
    expect_same_questions(count, model)
  }

  expect_same_totals(count, model)

  second = if is_crowded { 118 + replayed_to % 4 } else { replayed_to }
  model.taps.retain(tap => tap.second <= second)
  model.keep_marks_of_calls_left()
  expect_same_birds(count.as_of(second), model)
}

test "an answer that changed hands doesn't outlast a change of species and back" {
  var count = Count(), model = Model {}
  seconds: List<Second> = [0, 0, 0, 1, 0]
  later: List<Step> = [
    :merge(0, 1), :merge(2, 3), :split(3), :retime(3, 0), :identify(3, :toucan), :mark(4, 3),
    :remove_bird(0), :identify(1, :wren), :merge(0, 1), :split(1),
  ]
  steps = seconds.map(it => Step.hear(:wren, it)) + later
  for step in steps {
    take_step(edit count, edit model, step)
    expect_same_questions(count, model)
  }
}
