// The ways that the surveyor can correct a count. What each does to her answers is in answers.stet.
part of count

pub fn Count.can_merge(self, a: Int, b: Int) -> Bool {
  claim if result { a != b and @has_bird(a) and @has_bird(b) }

  // Nothing but their species or a mark keeps two birds apart.
  claim every _, one in @calls {
    every _, other in @calls {
      if one.bird == a and other.bird == b and a != b {
        result == (one.species == other.species and not @sang_at_once(a, b))
      }
    }
  }

  a != b
    and @has_bird(a)
    and @has_bird(b)
    and @calls[a].species == @calls[b].species
    and not @sang_at_once(a, b)
}

// Makes two birds one, which dates from the earlier of them. Returns false if they can't be one.
pub fn Count.merge(edit self, a: Int, b: Int) -> ignorable Bool {
  claim result == old @can_merge(a, b)
  claim if result { @bird_of(a) == a or @bird_of(a) == b }
  claim if result { @bird_of(a) == @bird_of(b) } else { identical(self, old self) }
  claim @overlaps == old @overlaps and @calls.size == old @calls.size

  // Of two that were first heard in the same second, it keeps the one that was tapped first.
  claim if result and @calls[a].second == @calls[b].second { @bird_of(a) == min(a, b) }

  // No call is lost or altered, and the other birds keep theirs.
  claim if result {
    every id, call in old @calls {
      bird = if call.bird == a or call.bird == b { @calls[a].bird } else { call.bird }
      @calls.get(id) == Call { ..call, bird }
    }
  }

  if not @can_merge(a, b) { return false }
  (one, other) = (copy @calls[a], copy @calls[b])
  (earlier, later) = if one.precedes(other) { (one, other) } else { (other, one) }
  for _, edit call in @calls {
    if call.bird == later.id { call.bird = earlier.id }
  }

  @answers_after_merge(earlier, later)
  true
}

fn Count.is_repeat(self, id: Int) -> Bool {
  claim result == (@calls.get(id) is some(call) and call.bird != id)

  @calls.has(id) and not @has_bird(id)
}

// Makes a repeat call into a bird of its own, which takes the call's marks.
pub fn Count.split(edit self, id: Int) {
  claim if old @is_repeat(id) { @has_bird(id) } else { identical(self, old self) }
  claim every other, call in old @calls { other == id or @calls.get(other) == call }
  claim @overlaps == old @overlaps and @calls.size == old @calls.size

  // The call keeps its species, time and place, and isn't asked about again.
  claim if old @is_repeat(id) {
    @calls.get(id) == Call { ..(old @calls)[id], bird: id, is_confirmed: true }
  }

  if @is_repeat(id) {
    @calls[id].bird = id
    @answers_after_split(id)
  }
}

// A first call goes only with its bird, and so does one that shows that it sang over another.
pub fn Count.remove_call(edit self, id: Int) {
  claim if old @is_repeat(id) and not old @is_marked(id) {
    not @calls.has(id) and @calls.size == old @calls.size - 1
  } else {
    identical(self, old self)
  }

  claim every mark in old @overlaps { @calls.has(mark.one) and @calls.has(mark.other) }
  claim every other, call in old @calls { other == id or @calls.get(other) == call }
  claim @overlaps == old @overlaps

  if @is_repeat(id) and not @is_marked(id) { @calls.retain((other, _) => other != id) }
}

// Deletes a bird, with its calls and its marks.
pub fn Count.remove_bird(edit self, bird: Int) {
  claim every id, call in old @calls {
    if call.bird == bird { not @calls.has(id) } else { @calls.get(id) == call }
  }

  claim every id, _ in @calls { (old @calls).has(id) }

  // The marks between other birds stay, and there are no new ones.
  claim every overlap in @overlaps { (old @overlaps).has(overlap) }
  claim every overlap in old @overlaps {
    if @calls.has(overlap.one) and @calls.has(overlap.other) { @overlaps.has(overlap) }
  }

  kept = @overlaps.filter(it => @bird_of(it.one) != bird and @bird_of(it.other) != bird)
  @overlaps = kept
  @calls.retain((_, call) => call.bird != bird)
}

// Gives a bird another species.
pub fn Count.identify(edit self, bird: Int, species: Str) {
  // Besides the species of the bird's calls, only which birds are asked about can change.
  claim every id, call in old @calls {
    @calls.get(id) is some(after)
      and after.species == (if call.bird == bird { species } else { call.species })
      and call == Call { ..after, species: call.species, is_confirmed: call.is_confirmed }
  }

  // It never answers a question for the surveyor.
  claim every id, call in @calls {
    if call.is_confirmed { (old @calls)[id].is_confirmed }
  }

  // Two birds are told apart only if they were, or if one is this and the later is confirmed.
  claim every a, later in @calls {
    every b, earlier in @calls {
      if earlier.precedes(later) and @are_told_apart(later, earlier) {
        old @are_told_apart(@calls[a], @calls[b]) or (b == bird and later.is_confirmed)
      }
    }
  }

  // It leaves alone the answers about every bird that isn't then of the new species.
  claim every id, call in @calls {
    if call.species != species { call == (old @calls)[id] }
  }

  claim every _, one in @calls {
    every _, other in @calls {
      if one.species != species and other.species != species {
        @are_told_apart(one, other) == old @are_told_apart(one, other)
      }
    }
  }

  claim @overlaps == old @overlaps and @calls.size == old @calls.size

  if not @has_bird(bird) or @calls[bird].species == species { return }
  for _, edit call in @calls {
    if call.bird == bird { call.species = species }
  }

  prove every id, call in old @calls {
    @calls.get(id)
      == Call { ..call, species: if call.bird == bird { species } else { call.species } }
  }

  prove every id, _ in @calls { (old @calls).has(id) }
  @answers_after_identify(bird)
}

// Gives a call another time. Its bird then dates from whichever of its calls is the earliest.
pub fn Count.retime(edit self, id: Int, second: Second) {
  claim if (old @calls).get(id) is none or (old @calls)[id].second == second {
    identical(self, old self)
  }

  // No other call's time changes, and no call's species or place.
  claim every other, call in old @calls {
    @calls.get(other) is some(after)
      and after.second == (if other == id { second } else { call.second })
      and after.species == call.species
      and after.spot == call.spot
  }

  // No call or mark is added or lost, and each bird has just the calls that it had.
  claim @overlaps == old @overlaps and @calls.size == old @calls.size
  claim every _, one in old @calls {
    every _, other in old @calls {
      (@calls[one.id].bird == @calls[other.id].bird) == (one.bird == other.bird)
    }
  }

  // It gives no answer about two birds of one species, and takes none back.
  claim every _, one in old @calls {
    every _, other in old @calls {
      if one.species == other.species and one.bird != other.bird {
        @are_told_apart(@first_call_of(one.id), @first_call_of(other.id))
          == old @are_told_apart(@first_call_of(one.id), @first_call_of(other.id))
      }
    }
  }

  moved = copy (@calls.get(id) else return)
  if moved.second == second { return }
  first = @call_ids_of(moved.bird)
      .min_by(it => if it == id { Call { ..moved, second }.order() } else { @calls[it].order() })
    else panic("a bird has at least one call")

  was = copy @calls[moved.bird]
  @calls[id].second = second
  for _, edit call in @calls {
    if call.bird == moved.bird { call.bird = first }
  }

  prove @calls[first].species == was.species and @calls[first].is_first()
  prove every other, call in old @calls {
    if call.bird == was.id { @calls[other].bird == first } else { @calls.get(other) == call }
  }

  @answers_after_retime(was, first)
  prove every _, call in old @calls {
    if call.is_first() and call.id != was.id and call.species == was.species {
      @are_told_apart(@calls[first], call) == old @are_told_apart(was, call)
        and @are_told_apart(call, @calls[first]) == old @are_told_apart(call, was)
    }
  }

  prove every _, one in old @calls {
    every _, other in old @calls {
      if one.bird != was.id and other.bird != was.id {
        @are_told_apart(one, other) == old @are_told_apart(one, other)
      }
    }
  }
}

// The first call of the bird that made `call`.
spec fn Count.first_call_of(self, call: Int) -> Call { @calls[@calls[call].bird] }
