// Which birds the surveyor has told apart, and what each change to a count does to her answers.
//
// An answer is about a pair of birds, and `are_told_apart` gives it. It's saved in two fields,
// which only this file changes:
// - `is_confirmed`, on a bird's first call, is the answer for that bird and every earlier one. That
//   is what "A different bird" says, and it also covers a bird that turns up before it later on.
// - `exceptions` has the pairs whose answer is the opposite of that, with the later bird first.
//   Only a merge or a corrected time makes any, since those can leave a bird with mixed answers.
//
// Hearing a call, marking and removing need nothing here. A new call has a new id and isn't
// confirmed, so it starts with no answers of its own. What's left of a bird that was deleted or
// merged is never read: no id is used twice, and a call that becomes a bird again has its answers
// set afresh.
part of count

// Whether the surveyor has said that two birds are different, given the first call of each.
pub fn Count.are_told_apart(self, one: Call, other: Call) -> Bool {
  is_confirmed = if one.precedes(other) { other.is_confirmed } else { one.is_confirmed }
  is_confirmed != @exceptions.has(later_first(one, other))
}

// Records her answer of "A different bird".
pub fn Count.confirm(edit self, bird: Int) {
  claim every id, call in old @calls {
    @calls.get(id) == if id == bird { Call { ..call, is_confirmed: true } } else { call }
  }

  // It answers for this bird and each earlier one, and for no other pair.
  claim every a, later in @calls {
    every b, earlier in @calls {
      if earlier.precedes(later) {
        @are_told_apart(later, earlier) == (a == bird or old @are_told_apart(@calls[a], @calls[b]))
      }
    }
  }

  claim @overlaps == old @overlaps and @calls.size == old @calls.size

  @answer_for_earlier([bird], true)
}

// A merged bird has the answers of both birds. But if she had told those two apart, the merge takes
// back the later one's. `earlier` and `later` are their first calls as they were.
fn Count.answers_after_merge(edit self, earlier: Call, later: Call) {
  var apart = @told_apart_from(earlier)
  if not @are_told_apart(earlier, later) { apart.append(@told_apart_from(later)) }
  @set_answers(earlier, apart)
}

// Splitting off a call says that it's a different bird, so it isn't asked about.
fn Count.answers_after_split(edit self, bird: Int) {
  @forget_exceptions(bird)
  @answer_for_earlier([bird], true)
}

// A bird's answers were about its old species, so they go. So do those of each later bird that
// could now be the same one, since this bird wasn't on offer when she answered.
fn Count.answers_after_identify(edit self, bird: Int) {
  proved require @has_bird(bird)
  spec species = (old @calls)[bird].species
  claim @overlaps == old @overlaps and @calls.size == old @calls.size

  // It changes only birds of the new species, and confirms none.
  claim every id, call in old @calls {
    @calls.get(id) == call
      or (call.species == species and @calls.get(id) == Call { ..call, is_confirmed: false })
  }

  // An exception goes along with the answer that it reversed, and otherwise only if it's the
  // bird's.
  claim every pair: (Int, Int) {
    if @exceptions.has(pair) {
      (old @exceptions).has(pair) and @calls.get(pair.0) == (old @calls).get(pair.0)
    } else if (old @exceptions).has(pair) and pair.1 != bird {
      @calls.get(pair.0) is some(later) and later.species == species and not later.is_confirmed
    }
  }

  reopened = [bird] + @later_neighbors_of(@calls[bird])
  @forget_exceptions(bird)
  @answer_for_earlier(reopened, false)
}

// A corrected time changes no answer, though the bird may have passed others, and may have another
// first call. `was` is its first call as it was, and `bird` is its id now.
fn Count.answers_after_retime(edit self, was: Call, bird: Int) {
  proved require @has_bird(bird) and @calls[bird].species == was.species
  claim @overlaps == old @overlaps and @calls.size == old @calls.size
  claim every id, call in old @calls {
    @calls.get(id)
      == if id == bird { Call { ..call, is_confirmed: was.is_confirmed } } else { call }
  }

  // The bird has the answer that it had about each of its rivals, and other pairs keep theirs.
  claim every id, call in old @calls {
    if call.is_first() and call.species == was.species and id != was.id and id != bird {
      @are_told_apart(@calls[bird], call) == old @are_told_apart(was, call)
    }
  }

  claim every pair: (Int, Int) {
    if pair.0 != bird and pair.1 != bird { @exceptions.has(pair) == (old @exceptions).has(pair) }
  }

  apart = @told_apart_from(was)
  @calls[bird].is_confirmed = was.is_confirmed
  @set_answers(copy @calls[bird], apart)
}

// Gives each of these birds one answer for all the birds before it.
fn Count.answer_for_earlier(edit self, birds: [Int], is_different: Bool) {
  claim @overlaps == old @overlaps and @calls.size == old @calls.size
  claim every id, call in old @calls {
    @calls.get(id) == if birds.has(id) { Call { ..call, is_confirmed: is_different } } else { call }
  }

  claim every pair: (Int, Int) {
    @exceptions.has(pair) == ((old @exceptions).has(pair) and not birds.has(pair.0))
  }

  for at, bird in birds {
    invariant every id, call in old @calls {
      @calls.get(id)
        == if birds[..at].has(id) { Call { ..call, is_confirmed: is_different } } else { call }
    }

    if edit @calls.get(bird) is some(call) { call.is_confirmed = is_different }
  }

  @exceptions.retain(pair => not birds.has(pair.0))
}

// Leaves a bird told apart from just these of its rivals.
fn Count.set_answers(edit self, bird: Call, apart: [Int]) {
  claim identical(self, Count { ..old self, exceptions: @exceptions })
  claim every id, call in @calls {
    if call.is_first() and call.species == bird.species and id != bird.id {
      @are_told_apart(bird, call) == apart.has(id)
    }
  }

  claim every pair: (Int, Int) {
    if pair.0 != bird.id and pair.1 != bird.id {
      @exceptions.has(pair) == (old @exceptions).has(pair)
    }
  }

  @forget_exceptions(bird.id)
  wrong = @rivals_of(bird).filter(it => @are_told_apart(bird, it) != apart.has(it.id))
  @exceptions.extend(wrong.map(it => later_first(bird, it)))
}

fn Count.forget_exceptions(edit self, bird: Int) {
  @exceptions.retain(pair => pair.0 != bird and pair.1 != bird)
}

fn later_first(one: Call, other: Call) -> (Int, Int) {
  if one.precedes(other) { (other.id, one.id) } else { (one.id, other.id) }
}

fn Count.told_apart_from(self, bird: Call) -> List<Int> {
  claim every id, call in @calls {
    if call.is_first() and call.species == bird.species and id != bird.id {
      result.has(id) == @are_told_apart(bird, call)
    }
  }

  @rivals_of(bird).filter(it => @are_told_apart(bird, it)).map(it => it.id)
}

// The first calls of the other birds of its species.
fn Count.rivals_of(self, bird: Call) -> List<Call> {
  claim every rival in result { @calls.get(rival.id) == rival and rival.id != bird.id }
  claim every _, call in @calls {
    if call.is_first() and call.species == bird.species and call.id != bird.id { result.has(call) }
  }

  @first_calls().filter(it => it.species == bird.species and it.id != bird.id)
}

// The later birds that could be the same as this one.
fn Count.later_neighbors_of(self, bird: Call) -> List<Int> {
  claim every id in result {
    @calls.get(id) is some(call) and call.species == bird.species
  }

  ours = @calls_of(bird.id)
  later = @rivals_of(bird).filter(it => bird.precedes(it) and not @sang_at_once(bird.id, it.id))
  later.map(it => it.id).filter(other => are_near(ours, @calls_of(other)))
}
