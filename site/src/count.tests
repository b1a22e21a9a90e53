import json

const here = Spot { bearing: 40, meters: 30 }

// A count with a wren at each of these seconds, whose ids are 0, 1, 2 and so on.
fn wrens(seconds: [Second]) -> Count {
  var count = Count()
  for second in seconds { count.hear("Wren", second, here) }
  count
}

expect Count().new_by_period() == [0, 0, 0, 0, 0]
expect wrens([0, 119, 120, 599]).new_by_period() == [2, 1, 0, 0, 1]

test "a merged bird counts in the earlier period, whichever was named or recorded first" {
  var count = wrens(each([130, 500], [500, 130]))
  (a, b) = each((0, 1), (1, 0))
  expect count.merge(a, b)
  expect count.new_by_period() == [0, 1, 0, 0, 0] and count.calls.size == 2
}

test "birds that sang at once can't be merged" {
  var count = wrens([10, 11])
  count.mark_at_once(0, 1)
  expect not count.merge(0, 1)
  expect not count.merge(1, 0)
}

test "nor can they be merged by way of other birds" {
  var count = wrens([10, 20, 200, 201])
  count.mark_at_once(2, 3)
  expect count.merge(0, 2)
  expect count.merge(1, 3)
  expect not count.merge(0, 1)
  expect count.new_by_period() == [2, 0, 0, 0, 0]
}

test "a pair is marked once, and a bird can't overlap with itself" {
  var count = wrens([10, 11])
  for (a, b) in [(0, 1), (1, 0), (0, 0), (0, 7)] { count.mark_at_once(a, b) }
  expect count.overlaps == [Overlap { one: 0, other: 1 }]
}

test "different species can't be merged" {
  var count = wrens([10])
  toucan = count.hear("Toucan", 20, here)
  expect not count.merge(0, toucan)
}

test "a saved count that merges an overlapping pair isn't read" {
  var count = wrens([10, 11])
  count.mark_at_once(0, 1)
  saved = json.encode(count)
  expect json.try_decode<Count>(saved) == count
  expect json.try_decode<Count>(saved.replace(`"bird":1`, `"bird":0`)) is none
}
