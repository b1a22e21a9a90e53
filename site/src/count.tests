import json

const here = Spot { bearing: 40, meters: 30 }

// A count with a wren at each of these seconds, whose ids are 0, 1, 2 and so on.
fn wrens(seconds: [Second]) -> Count {
  var count = Count()
  for second in seconds { count.hear("Wren", second, here) }
  count
}

expect Count().new_by_period() == [0, 0, 0, 0, 0]
expect wrens([0, 119, 120, 599]).new_by_period() == [2, 1, 0, 0, 1]

test "a merged bird counts in the earlier period, whichever was named or recorded first" {
  var count = wrens(each([130, 500], [500, 130]))
  (a, b) = each((0, 1), (1, 0))
  expect count.merge(a, b)
  expect count.new_by_period() == [0, 1, 0, 0, 0] and count.calls.size == 2
}

test "birds that sang at once can't be merged" {
  var count = wrens([10, 11])
  count.mark_at_once(0, 1)
  expect not count.merge(0, 1)
  expect not count.merge(1, 0)
}

test "nor can they be merged by way of other birds" {
  var count = wrens([10, 20, 200, 201])
  count.mark_at_once(2, 3)
  expect count.merge(0, 2)
  expect count.merge(1, 3)
  expect not count.merge(0, 1)
  expect count.new_by_period() == [2, 0, 0, 0, 0]
}

test "a pair of calls is marked once, and a bird can't overlap with itself" {
  var count = wrens([10, 11])
  for (a, b) in [(0, 1), (1, 0), (0, 0), (0, 7)] { count.mark_at_once(a, b) }
  expect count.overlaps == [Overlap { one: 0, other: 1 }]
}

test "different species can't be merged" {
  var count = wrens([10])
  toucan = count.hear("Toucan", 20, here)
  expect not count.merge(0, toucan)
}

test "a saved count that merges an overlapping pair isn't read" {
  var count = wrens([10, 11])
  count.mark_at_once(0, 1)
  saved = json.encode(count)
  expect json.try_decode<Count>(saved) == count
  expect json.try_decode<Count>(saved.replace(`"bird":1`, `"bird":0`)) is none
}

test "nor is one whose bird called before its first call" {
  var count = wrens([10, 11])
  count.merge(0, 1)
  saved = json.encode(count)
  expect json.try_decode<Count>(saved.replace(`"second":11`, `"second":10`)) is not none
  expect json.try_decode<Count>(saved.replace(`"second":11`, `"second":9`)) is none
}

test "a call that's split off counts as a new bird in its own period" {
  var count = wrens([10, 400])
  count.merge(0, 1)
  count.split(1)
  expect count.new_by_period() == [1, 0, 0, 1, 0]
}

test "a call that's split off keeps its own place, and its bird's latest species" {
  there = Spot { bearing: 200, meters: 75 }
  var count = wrens([10])
  count.merge(0, count.hear("Wren", 400, there))
  count.identify(0, "Antbird")
  count.split(1)
  expect count.calls[1]
    == Call { id: 1, bird: 1, species: "Antbird", second: 400, spot: there, is_confirmed: true }
}

test "an unmarked repeat call can be removed, and a first call can't" {
  var count = wrens([10, 200, 400])
  for repeat in [1, 2] { count.merge(0, repeat) }
  for id in [0, 1, 7] { count.remove_call(id) }
  expect count.calls.keys() == [0, 2]
}

test "a second time that two birds sang together is kept, whether it's marked before or after the last merge" {
  var count = wrens([10, 11, 400, 401])
  count.mark_at_once(0, 1)
  count.merge(0, 2)
  if each(true, false) { count.mark_at_once(0, 3) }
  count.merge(1, 3)
  count.mark_at_once(0, 1)
  expect count.overlaps == [Overlap { one: 0, other: 1 }, Overlap { one: 2, other: 3 }]

  for id in [2, 3] { count.split(id) }
  expect not count.can_merge(0, 1) and not count.can_merge(2, 3)
}

test "a call that's marked against one bird can still be marked against another" {
  var count = wrens([10, 11, 12])
  for other in [1, 2] { count.mark_at_once(0, other) }
  expect count.overlaps == [Overlap { one: 0, other: 1 }, Overlap { one: 0, other: 2 }]
}

test "a marked repeat call can't be removed, and is split off with its mark" {
  var count = wrens([10, 200, 201])
  count.mark_at_once(1, 2)
  count.merge(0, 1)
  before = copy count
  count.remove_call(1)
  expect count == before

  count.split(1)
  expect count.sang_at_once(1, 2) and not count.sang_at_once(0, 2)
}

test "removing a bird takes its calls and its marks, and no others" {
  var count = wrens([10, 20, 30, 40])
  count.mark_at_once(0, 1)
  count.mark_at_once(1, 2)
  count.merge(0, 3)
  count.remove_bird(0)
  expect count.calls.keys() == [1, 2] and count.overlaps == [Overlap { one: 1, other: 2 }]
}

test "a bird dates from its earliest call once a time is corrected, and the first tapped of a tie" {
  (id, second, first, new) = each(
    (0, 115, 0, [1, 0, 0, 0, 0]),
    (0, 400, 0, [0, 0, 0, 1, 0]),
    (0, 599, 1, [0, 0, 0, 1, 0]),
    (1, 130, 0, [0, 1, 0, 0, 0]),
    (1, 0, 1, [1, 0, 0, 0, 0]),
  )

  var count = wrens([130, 400])
  count.merge(0, 1)
  count.retime(id, second)
  expect count.calls[id].second == second and count.new_by_period() == new
  expect count.calls.values().map(call => call.bird) == [first, first]
  expect json.try_decode<Count>(json.encode(count)) == count
}

test "a marked call keeps its mark at its new time" {
  var count = wrens([10, 11, 200])
  count.mark_at_once(0, 1)
  count.merge(0, 2)
  count.retime(0, 300)
  expect count.overlaps == [Overlap { one: 0, other: 1 }] and count.sang_at_once(2, 1)
  expect not count.can_merge(2, 1)
}

type Pick = Int where 0 <= it < 6
type Step = merge(Pick, Pick) | mark(Pick, Pick) | split(Pick)

fn take_step(edit count: Count, step: Step) {
  match step {
    :mark(a, b) => count.mark_at_once(count.calls[a].bird, count.calls[b].bird)
    :merge(a, b) => count.merge(count.calls[a].bird, count.calls[b].bird)
    :split(call) => count.split(call)
  }
}

test "two singers that were both tapped stay two, whatever is answered before or after the mark" (
  earlier: [Second; 4],
  together: Second,
  before: List<Step>,
  after: List<Step>,
) {
  var count = wrens(earlier)
  (one, other) = (count.hear("Wren", together, here), count.hear("Wren", together, here))
  for step in before.filter(it => it is not :mark(_, _)) { take_step(edit count, step) }
  if count.bird_of(one) == count.bird_of(other) { count.split(other) }
  count.mark_at_once(count.calls[one].bird, count.calls[other].bird)

  for step in after + [:split(one), :split(other), :merge(one, other)] {
    take_step(edit count, step)
    expect count.bird_of(one) != count.bird_of(other)
  }
}

test "two singers stay two once they're marked, however often their birds were marked before" (
  earlier: [Second; 6],
  before: List<Step>,
  singers: (Pick, Pick),
  together: Second,
  after: List<Step>,
) {
  var count = wrens(earlier)
  for step in before { take_step(edit count, step) }
  (one, other) = (count.hear("Wren", together, here), count.hear("Wren", together, here))
  take_step(edit count, :mark(singers.0, singers.1))
  count.merge(count.calls[singers.0].bird, one)
  if count.bird_of(singers.1) != count.bird_of(one) {
    count.merge(count.calls[singers.1].bird, other)
  }

  count.mark_at_once(count.calls[one].bird, count.calls[other].bird)

  for step in after { take_step(edit count, step) }
  for id in [one, other] { count.split(id) }
  expect count.is_marked(one) and count.is_marked(other)
  expect not count.can_merge(count.calls[one].bird, count.calls[other].bird)
}

// The calls that the model marks for two groups. It tries the smallest gaps first, and for each gap
// the latest taps, and passes over those that are already marked between the groups.
fn model_mark(seconds: [Second], groups: [Int], marks: [Overlap], a: Int, b: Int) -> Overlap? {
  between = marks.filter(it => [groups[it.one], groups[it.other]].sorted() == [a, b].sorted())
  taken = between.flat_map(it => [it.one, it.other])
  for gap in 0..600 {
    for last in reverse 0..groups.size {
      for first in reverse 0..last {
        if (seconds[last] - seconds[first]).abs() != gap { continue }
        if taken.has(first) or taken.has(last) { continue }
        if (groups[first], groups[last]) == (a, b) { return Overlap { one: first, other: last } }
        if (groups[last], groups[first]) == (a, b) { return Overlap { one: last, other: first } }
      }
    }
  }

  none
}

// The model gives each call the number of a group, and looks for each group's earliest call.
test "merges, marks and splits agree with a plain model" (drawn: [Second; 6], steps: List<Step>) {
  // Calls that are crowded round the end of a period often tie.
  is_crowded = each(false, true)
  seconds: List<Second> = drawn.map(second => if is_crowded { 118 + second % 4 } else { second })
  var count = wrens(seconds)
  var groups: List<Int> = [0, 1, 2, 3, 4, 5]
  var marks = List<Overlap>()
  for index, step in steps {
    take_step(edit count, step)
    match step {
      :mark(a, b) => {
        mark = model_mark(seconds, groups, marks, groups[a], groups[b])
        if groups[a] != groups[b] and mark is some(new) { marks.push(new) }
      }
      :merge(a, b) => {
        joined = groups.map(group => if group == groups[b] { groups[a] } else { group })
        if marks.all(it => joined[it.one] != joined[it.other]) { groups = joined }
      }
      :split(call) => {
        for other, second in seconds {
          is_repeat = groups[other] == groups[call] and (second, other) < (seconds[call], call)
          if is_repeat { groups[call] = groups.size + index }
        }
      }
    }

    expect count.overlaps == marks
  }

  var expected: List<Size> = [0, 0, 0, 0, 0]
  for group in Set.of(groups) {
    var earliest = 599
    for call, second in seconds {
      if groups[call] == group { earliest = min(earliest, second) }
    }

    expected[earliest / 120] += 1
  }

  expect count.new_by_period() == expected
}
