import ./spot { Bearing, Spot }

fn toward(bearing: Bearing) -> Spot { Spot { bearing, meters: 50 } }

// Each question, as the bird's number and its candidates' numbers.
fn asked(count: Count) -> List<(Int, List<Int>)> {
  open_questions(count).map(it => (it.bird.number, it.candidates.map(bird => bird.number)))
}

test "birds are numbered in the order that they were first heard" {
  var count = Count()
  toucan = count.hear("Toucan", 300, toward(0))
  wren = count.hear("Wren", 10, toward(90))
  repeat = count.hear("Wren", 400, toward(95))
  rival = count.hear("Wren", 401, toward(200))
  count.mark_at_once(repeat, rival)
  count.merge(wren, repeat)

  birds = birds_in(count)
  expect birds.map(it => it.id) == [wren, toucan, rival]
  expect birds.map(it => (it.number, it.period(), it.calls.size))
    == [(1, 0, 2), (2, 2, 1), (3, 3, 1)]
  expect birds[0].sang_with == [3] and birds[1].sang_with == [] and birds[2].sang_with == [1]
}

test "only a nearby bird of the same species raises a question" {
  var count = Count()
  count.hear("Wren", 1, toward(0))
  count.hear("Toucan", 2, toward(0))
  count.hear("Wren", 3, toward(60))
  expect asked(count) == []

  count.hear("Wren", 4, toward(35))
  expect asked(count) == [(4, [3, 1])]
}

test "singing at once rules out one candidate, and confirming rules out the rest" {
  var count = Count()
  first = count.hear("Wren", 1, toward(0))
  count.hear("Wren", 2, toward(60))
  between = count.hear("Wren", 3, toward(30))
  count.mark_at_once(first, between)
  expect asked(count) == [(3, [2])]

  count.confirm(between)
  expect asked(count) == []
}

test "unanswered questions wait, with the newest first" {
  var count = Count()
  for second in 1..=3 { count.hear("Wren", second, toward(0)) }
  expect asked(count) == [(3, [1, 2]), (2, [1])]
}
