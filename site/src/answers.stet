// Which birds the surveyor has told apart.
part of count

// Whether the surveyor has said that two birds are different, given the first call of each.
pub fn Count.are_told_apart(self, one: Call, other: Call) -> Bool {
  is_confirmed = if one.precedes(other) { other.is_confirmed } else { one.is_confirmed }
  is_confirmed != @exceptions.has(later_first(one, other))
}

// Notes that the surveyor takes this bird to be a new one.
pub fn Count.confirm(edit self, bird: Int) {
  claim every id, call in old @calls {
    @calls.get(id) == if id == bird { Call { ..call, is_confirmed: true } } else { call }
  }

  // It answers for this bird and each earlier one, and for no other pair.
  claim every a, later in @calls {
    every b, earlier in @calls {
      if earlier.precedes(later) {
        @are_told_apart(later, earlier) == (a == bird or old @are_told_apart(@calls[a], @calls[b]))
      }
    }
  }

  claim @overlaps == old @overlaps and @calls.size == old @calls.size

  if edit @calls.get(bird) is some(call) { call.is_confirmed = true }
  @exceptions.retain(pair => pair.0 != bird)
}

// The birds to ask about again if `bird` becomes one of `species`, which are itself and the later
// ones that could then be it. When they were taken to be new, that wasn't a choice.
fn Count.reopened_by(self, bird: Int, species: Str) -> List<Int> {
  claim every id in result {
    @calls.get(id) is some(call) and (call.bird == bird or call.species == species)
  }

  first = @calls.get(bird) else return []
  if not first.is_first() or first.species == species { return [] }
  later = @first_calls().filter(it => first.precedes(it))
  rivals = later.filter(it => it.species == species and not @sang_at_once(bird, it.id))
  prove every rival in rivals { @calls.get(rival.id) == rival and rival.species == species }
  ours = @calls_of(bird)
  [bird] + rivals.map(it => it.id).filter(other => are_near(ours, @calls_of(other)))
}

fn later_first(one: Call, other: Call) -> (Int, Int) {
  if one.precedes(other) { (other.id, one.id) } else { (one.id, other.id) }
}

// The first calls of the other birds of its species.
fn Count.rivals_of(self, bird: Call) -> List<Call> {
  claim every rival in result { @calls.get(rival.id) == rival and rival.id != bird.id }
  claim every _, call in @calls {
    if call.is_first() and call.species == bird.species and call.id != bird.id { result.has(call) }
  }

  @first_calls().filter(it => it.species == bird.species and it.id != bird.id)
}

fn Count.told_apart_from(self, bird: Call) -> List<Int> {
  claim every id, call in @calls {
    if call.is_first() and call.species == bird.species and id != bird.id {
      result.has(id) == @are_told_apart(bird, call)
    }
  }

  @rivals_of(bird).filter(it => @are_told_apart(bird, it)).map(it => it.id)
}

// Leaves a bird told apart from just these of its rivals.
fn Count.set_answers(edit self, bird: Call, apart: [Int]) {
  claim identical(self, Count { ..old self, exceptions: @exceptions })
  claim every id, call in @calls {
    if call.is_first() and call.species == bird.species and id != bird.id {
      @are_told_apart(bird, call) == apart.has(id)
    }
  }

  claim every pair: (Int, Int) {
    if pair.0 != bird.id and pair.1 != bird.id {
      @exceptions.has(pair) == (old @exceptions).has(pair)
    }
  }

  @forget_exceptions(bird.id)
  wrong = @rivals_of(bird).filter(it => @are_told_apart(bird, it) != apart.has(it.id))
  @exceptions.extend(wrong.map(it => later_first(bird, it)))
}

fn Count.forget_exceptions(edit self, bird: Int) {
  @exceptions.retain(pair => pair.0 != bird and pair.1 != bird)
}
