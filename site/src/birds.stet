// A count as people read it: a list of birds, and the questions that are still open about them.
import ./count { Call, Count, are_near }
import ./periods { Period, period_of }

// `number` is the bird's place in the order of first detection, from 1. `calls` has them all, in
// order, and `sang_with` has the numbers of the birds that it was heard at once with.
pub data Bird { key id: Int, number: Int, first: Call, calls: List<Call>, sang_with: List<Int> }

pub fn Bird.period(self) -> Period {
  claim result * 120 <= @first.second < (result + 1) * 120

  period_of(@first.second)
}

pub fn Bird.last_call(self) -> Call { @calls[@calls.size - 1] }

// This is its last call too, unless a time has been corrected.
pub fn Bird.last_tapped(self) -> Call {
  @calls.max_by(call => call.id) else panic("a bird has at least one call")
}

// The shortest distance between a call of each.
pub fn Bird.meters_to(self, other: Bird) -> Int {
  gaps = @calls.flat_map(ours => other.calls.map(theirs => ours.spot.meters_to(theirs.spot)))
  gaps.min() else panic("a bird has at least one call")
}

// The table, the diagram, the chart's blocks and the spreadsheet all show this list.
pub fn birds_in(count: Count) -> List<Bird> {
  // Each bird is listed once, and nothing else is.
  claim is_permutation(result.map(bird => bird.first), count.first_calls())
  claim every _, call in count.calls { result.count(bird => bird.id == call.bird) == 1 }

  // It has just its own calls, and dates from the earliest of them.
  claim every bird in result {
    bird.id == bird.first.id
      and count.calls.get(bird.id) == bird.first
      and is_permutation(bird.calls, count.calls.values().filter(call => call.bird == bird.id))
      and every call in bird.calls { bird.first.second <= call.second }
  }

  // The birds are numbered from 1, in the order that they were first heard.
  claim every index, bird in result { bird.number == index + 1 }
  claim every i in 1..result.size {
    (result[i - 1].first.second, result[i - 1].id) <= (result[i].first.second, result[i].id)
  }

  // Each period has the birds that the estimate is worked out from.
  claim every period in 0..5 {
    result.count(bird => bird.period() == period) == count.new_by_period()[period]
  }

  claim every bird in result {
    every other in result {
      bird.sang_with.has(other.number) == count.sang_at_once(bird.id, other.id)
    }
  }

  firsts = count.first_calls().sorted_by(Call.order)
  calls = count.calls.values().sorted_by(Call.order)
  var birds = List<Bird>()
  for index, first in firsts {
    invariant birds.size == index
    invariant every id: Int {
      birds.count(bird => bird.id == id) == firsts[..index].count(call => call.id == id)
    }

    invariant every period in 0..5 {
      birds.count(bird => bird.period() == period)
        == firsts[..index].count(call => period_of(call.second) == period)
    }

    birds.push(Bird {
      id: first.id,
      number: index + 1,
      first,
      calls: calls.filter(call => call.bird == first.id),
      sang_with: numbers_heard_with(count, first, firsts),
    })
  }

  birds
}

fn numbers_heard_with(count: Count, bird: Call, firsts: [Call]) -> List<Int> {
  claim every number in result { 1 <= number <= firsts.size }
  claim every index, other in firsts {
    result.has(index + 1) == count.sang_at_once(bird.id, other.id)
  }

  var numbers = List<Int>()
  for index, other in firsts {
    if count.sang_at_once(bird.id, other.id) { numbers.push(index + 1) }
  }

  numbers
}

// Is `bird` really one of the `candidates`? They're in order of nearness.
pub data Question { bird: Bird, candidates: List<Bird> }

// The newest comes first, since that call is the freshest in the surveyor's mind.
pub fn open_questions(count: Count) -> List<Question> {
  birds = birds_in(count)
  var questions = List<Question>()
  for index, bird in reverse birds {
    if question_about(count, bird, birds[..index]) is some(question) { questions.push(question) }
  }

  questions
}

// A bird is asked about until it has been told apart from each earlier one that it could be. The
// question offers all of those, even one that it has been told apart from.
fn question_about(count: Count, bird: Bird, earlier: [Bird]) -> Question? {
  // This only saves time, since measuring the distances between calls is the slow part.
  if is_told_apart(count, bird, earlier) { return none }

  nearby = earlier.filter(it => count.can_merge(bird.id, it.id) and are_near(bird.calls, it.calls))
  if is_told_apart(count, bird, nearby) { return none }
  Question { bird, candidates: nearby.sorted_by(it => bird.meters_to(it)) }
}

fn is_told_apart(count: Count, bird: Bird, others: [Bird]) -> Bool {
  others.all(other => count.are_told_apart(bird.first, other.first))
}

// The ids of the birds that the first open question is about.
pub fn in_question(count: Count) -> List<Int> {
  questions = open_questions(count)
  question = questions.first() else return []
  [question.bird.id] + question.candidates.map(bird => bird.id)
}
