import json
import ./periods { Second }
import ./spot { Bearing, Spot }

fn toward(bearing: Bearing) -> Spot { Spot { bearing, meters: 50 } }

// Each question, as the bird's number and its candidates' numbers.
fn asked(count: Count) -> List<(Int, List<Int>)> {
  open_questions(count).map(it => (it.bird.number, it.candidates.map(bird => bird.number)))
}

test "birds are numbered in the order that they were first heard" {
  var count = Count()
  toucan = count.hear("Toucan", 300, toward(0))
  wren = count.hear("Wren", 10, toward(90))
  repeat = count.hear("Wren", 400, toward(95))
  rival = count.hear("Wren", 401, toward(200))
  count.mark_at_once(repeat, rival)
  count.merge(wren, repeat)

  birds = birds_in(count)
  expect birds.map(it => it.id) == [wren, toucan, rival]
  expect birds.map(it => (it.number, it.period(), it.calls.size))
    == [(1, 0, 2), (2, 2, 1), (3, 3, 1)]
  expect birds[0].sang_with == [3] and birds[1].sang_with == [] and birds[2].sang_with == [1]
}

test "only a nearby bird of the same species raises a question" {
  var count = Count()
  count.hear("Wren", 1, toward(0))
  count.hear("Toucan", 2, toward(0))
  count.hear("Wren", 3, toward(60))
  expect asked(count) == []

  count.hear("Wren", 4, toward(35))
  expect asked(count) == [(4, [3, 1])]
}

test "singing at once rules out one candidate, and confirming rules out the rest" {
  var count = Count()
  first = count.hear("Wren", 1, toward(0))
  count.hear("Wren", 2, toward(60))
  between = count.hear("Wren", 3, toward(30))
  count.mark_at_once(first, between)
  expect asked(count) == [(3, [2])]

  count.confirm(between)
  expect asked(count) == []
}

test "unanswered questions wait, with the newest first" {
  var count = Count()
  for second in 1..=3 { count.hear("Wren", second, toward(0)) }
  expect asked(count) == [(3, [1, 2]), (2, [1])]
}

// Calls that are placed like this are near some of the others, and far from the rest.
data Heard { is_wren: Bool, second: Second, bearing: u8, is_confirmed: Bool }

fn pairs_asked(count: Count) -> List<List<Int>> {
  open_questions(count).flat_map(it => it.candidates.map(other => [it.bird.id, other.id].sorted()))
}

// This is kept apart from `are_near`, which it checks.
fn have_called_nearby(one: Bird, other: Bird) -> Bool {
  for ours in one.calls {
    for theirs in other.calls {
      if ours.spot.is_near(theirs.spot) { return true }
    }
  }

  false
}

test "a change of species asks about each pair that it brings together, and reopens no other bird" (
  heard: [Heard; 7],
  pick: u8,
) {
  var count = Count()
  for it in heard {
    id = count.hear(if it.is_wren { "Wren" } else { "Toucan" }, it.second, toward(it.bearing / 2))
    if it.is_confirmed { count.confirm(id) }
  }

  for repeat in [5, 6] { count.merge(repeat - 5, repeat) }
  birds = birds_in(count)
  bird = birds[Int(pick) % birds.size]
  before = pairs_asked(count)
  count.identify(bird.id, "Wren")
  after = pairs_asked(count)

  if bird.first.species == "Wren" {
    expect after == before
    return
  }

  met = birds.filter(it => it.first.species == "Wren" and have_called_nearby(it, bird))
  for other in met { expect after.has([bird.id, other.id].sorted()) }

  // An answer stands unless it's that of the later bird in one of those pairs.
  reopened = [bird.id] + met.filter(it => it.number > bird.number).map(it => it.id)
  for other in birds.filter(it => not reopened.has(it.id)) {
    expect count.calls[other.id] == other.first
  }
}

// Three wrens, at 0:10, 0:20 and 0:30. The middle one is near both of the others.
fn wrens_in_a_row() -> Count {
  var count = Count()
  count.hear("Wren", 10, Spot { bearing: 0, meters: 10 })
  count.hear("Wren", 20, Spot { bearing: 0, meters: 30 })
  count.hear("Wren", 30, Spot { bearing: 0, meters: 55 })
  count
}

test "correcting times closes no open question, and opens none once all are answered" (
  moves: List<(u8, Second)>,
) {
  var count = wrens_in_a_row()
  answered: List<Int> = each([], [1], [2], [1, 2])
  for bird in answered { count.confirm(bird) }
  open = pairs_asked(count)
  expect open.size == 2 - answered.size

  for (call, second) in moves {
    count.retime(Int(call) % 3, second)
    after = pairs_asked(count)
    expect open.all(pair => after.has(pair)) and after.is_empty() == open.is_empty()
  }
}

test "an open question is asked of whichever bird is now the later, and an answered one isn't" {
  var count = wrens_in_a_row()
  count.confirm(2)
  count.retime(0, 25)
  expect open_questions(count).map(it => it.bird.id) == [0] and pairs_asked(count) == [[0, 1]]
  count.retime(2, 5)
  expect open_questions(count).map(it => it.bird.id) == [0] and pairs_asked(count) == [[0, 1]]
}

// Seven calls from five birds, most of them wrens, with some questions answered.
fn five_birds(heard: [Heard]) -> Count {
  var count = Count()
  for index, it in heard {
    species = if index == 4 and not it.is_wren { "Toucan" } else { "Wren" }
    id = count.hear(species, it.second, toward(it.bearing % 8 * 15))
    if it.is_confirmed { count.confirm(id) }
  }

  for repeat in [5, 6] { count.merge(repeat - 5, repeat) }
  count
}

// The birds that should be asked about, given a call of each bird in each pair that's open.
fn later_of_each(count: Count, open: [List<Int>]) -> Set<Int> {
  birds = birds_in(count)
  Set.of(open.map(pair => {
    later = birds.last_where(bird => bird.calls.any(call => pair.has(call.id)))
    later?.id else panic("no bird was deleted")
  }))
}

data Move { call: u8, second: Second, is_then_answered: Bool }

test "however times are corrected, a pair is asked about just until she answers for it" (
  heard: [Heard; 7],
  moves: List<Move>,
) {
  first = five_birds(heard)
  does_answer = each(false, true)
  var count = copy first, open = pairs_asked(first)
  for move in moves {
    count.retime(Int(move.call) % 7, move.second)
    count = json.decode<Count>(json.encode(count))
    questions = open_questions(count)
    expect Set.of(questions.map(it => it.bird.id)) == later_of_each(count, open)

    if does_answer and move.is_then_answered and questions.first() is some(question) {
      open.retain(pair => not later_of_each(count, [pair]).has(question.bird.id))
      count.confirm(question.bird.id)
    }
  }

  for id, call in first.calls { count.retime(id, call.second) }
  expect Set.of(open_questions(count).map(it => it.bird.id)) == later_of_each(count, open)
  if not does_answer { expect asked(count) == asked(first) }
}

test "no answer to a question that changed hands brings back one that was answered" {
  var count = wrens_in_a_row()
  count.confirm(1)
  count.retime(2, 15)
  expect asked(count) == [(3, [1, 2])]
  match each("same", "at once", "different") {
    "same" => count.merge(1, 2)
    "at once" => count.mark_at_once(1, 2)
    else => count.confirm(1)
  }

  expect asked(count) == []
  count.retime(2, 30)
  expect asked(count) == []
}
