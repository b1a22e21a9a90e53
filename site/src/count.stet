// The calls that were heard at one stop, and which bird made each of them.
import json { Json }
import ./periods { Second, period_count, period_of }
import ./spot { Spot }

// A bird is known by the id of its first call, so `bird` is a call's own id when it's the first.
// `is_confirmed` says that the surveyor has been asked, and says that this call is a new bird.
pub data Call {
  id: Int,
  bird: Int,
  species: Text,
  second: Second,
  spot: Spot,
  is_confirmed: Bool = false,
}

pub fn Call.is_first(self) -> Bool { @bird == @id }

// Calls go in order of time, and of two in one second, the one tapped first is the earlier.
pub fn Call.order(self) -> (Second, Int) { (@second, @id) }

fn Call.precedes(self, other: Call) -> Bool { @order() < other.order() }

// Whether two birds could be one as far as their places go, given the calls of each.
pub fn are_near(ours: [Call], theirs: [Call]) -> Bool {
  ours.any(one => theirs.any(other => one.spot.is_near(other.spot)))
}

// A mark on two calls that were heard at once. It goes with them through merges and splits.
pub data Overlap { one: Int, other: Int }

// A bird's `is_confirmed` answers for it and each earlier bird. Once a correction has made birds
// change places, `exceptions` has the pairs for which it's the other way, with the later bird
// first.
pub type Count {
  pub readonly calls: Map<Int, Call> = Map(),
  pub readonly overlaps: List<Overlap> = [],
  next_id: Int = 0,
  exceptions: Set<(Int, Int)> = Set(),
}
  claim every id, call in @calls { call.id == id and id < @next_id }
  // Every call belongs to one bird of its own species, whose first call is no later than it.
  claim every _, call in @calls {
    @calls.get(call.bird) is some(first)
      and first.is_first()
      and first.species == call.species
      and first.second <= call.second
  }
  // Two birds that were heard at the same moment are never one bird.
  claim every overlap in @overlaps {
    @calls.get(overlap.one) is some(one)
      and @calls.get(overlap.other) is some(other)
      and one.bird != other.bird
  }

pub Count is Json

pub fn Count.new() -> Count { Count {} }

pub fn Count.bird_of(self, call: Int) -> Int? { @calls.get(call)?.bird }

pub fn Count.has_bird(self, bird: Int) -> Bool {
  claim result == any _, call in @calls { call.bird == bird }

  @bird_of(bird) == bird
}

pub fn Count.sang_at_once(self, a: Int, b: Int) -> Bool {
  claim result == any mark in @overlaps {
    pair = (@calls[mark.one].bird, @calls[mark.other].bird)
    pair == (a, b) or pair == (b, a)
  }

  @overlaps.any(overlap => {
    (one, other) = (@bird_of(overlap.one), @bird_of(overlap.other))
    (one == a and other == b) or (one == b and other == a)
  })
}

// Records a call as a new bird, and returns its id. A repeat is then merged into its bird.
pub fn Count.hear(edit self, species: Str, second: Second, spot: Spot) -> ignorable Int {
  claim not (old @calls).has(result)
  claim every id, _ in old @calls { id < result }
  claim @calls.get(result) == Call { id: result, bird: result, species, second, spot }
  claim every id, call in old @calls { @calls.get(id) == call }
  claim @calls.size == old @calls.size + 1 and @overlaps == old @overlaps

  id = @next_id
  @next_id += 1
  @calls[id] = Call { id, bird: id, species, second, spot }
  id
}

// The pair of calls that's likelier to have been heard at once is the one that's closer in time. If
// they tie, it's the one tapped latest, going by each pair's last tap and then by its first.
spec fn is_as_likely(pair: (Call, Call), rival: (Call, Call)) -> Bool {
  gap = (pair.0.second - pair.1.second).abs()
  rival_gap = (rival.0.second - rival.1.second).abs()
  if gap != rival_gap { return gap < rival_gap }
  last_tap = max(pair.0.id, pair.1.id)
  rival_last_tap = max(rival.0.id, rival.1.id)
  if last_tap != rival_last_tap { return last_tap > rival_last_tap }
  min(pair.0.id, pair.1.id) >= min(rival.0.id, rival.1.id)
}

// Whether this is a call of `bird` that isn't yet marked against any call of `rival`.
spec fn is_free(count: Count, call: Call, bird: Int, rival: Int) -> Bool {
  call.bird == bird and every mark in count.overlaps {
    (mark.one != call.id or count.calls[mark.other].bird != rival)
      and (mark.other != call.id or count.calls[mark.one].bird != rival)
  }
}

// The two calls that a new mark on these birds would go on.
pub fn Count.next_mark(self, a: Int, b: Int) -> Overlap? {
  // There's one so long as each bird has a call that isn't yet marked against the other.
  claim (result is not none)
    == (a != b
      and (any _, one in @calls { is_free(self, one, a, b) })
      and (any _, other in @calls { is_free(self, other, b, a) }))

  // It joins one such call of each bird, and no two of them are likelier to be the ones.
  claim if result is some(mark) {
    @calls.has(mark.one)
      and @calls.has(mark.other)
      and is_free(self, @calls[mark.one], a, b)
      and is_free(self, @calls[mark.other], b, a)
      and every _, one in @calls {
        every _, other in @calls {
          if is_free(self, one, a, b) and is_free(self, other, b, a) {
            is_as_likely((@calls[mark.one], @calls[mark.other]), (one, other))
          }
        }
      }
  }

  (ours, theirs) = (@free_calls(a, b), @free_calls(b, a))
  if a == b or ours.is_empty() or theirs.is_empty() { return none }

  // Keeping just the best pair for each call saves holding every pair at once.
  @closest(ours.map(one => @closest(theirs.map(other => Overlap { one, other }))))
}

pub fn Count.mark_at_once(edit self, a: Int, b: Int) {
  claim if a != b and @has_bird(a) and @has_bird(b) {
    any overlap in @overlaps {
      pair = (@calls[overlap.one].bird, @calls[overlap.other].bird)
      pair == (a, b) or pair == (b, a)
    }
  }

  claim if old @next_mark(a, b) is some(mark) {
    @overlaps == old @overlaps + [mark]
  } else {
    @overlaps == old @overlaps
  }

  claim every overlap in old @overlaps { @overlaps.has(overlap) }
  claim identical(@calls, old @calls)

  if @next_mark(a, b) is some(mark) { @overlaps.push(mark) }
}

// The calls of `bird` that aren't yet marked against `rival`.
fn Count.free_calls(self, bird: Int, rival: Int) -> List<Int> {
  claim every id in result { @calls.has(id) and is_free(self, @calls[id], bird, rival) }
  claim every id, call in @calls {
    if is_free(self, call, bird, rival) { result.has(id) }
  }

  @call_ids_of(bird).filter(id => {
    not @overlaps.any(it => {
      (it.one == id and @bird_of(it.other) == rival)
        or (it.other == id and @bird_of(it.one) == rival)
    })
  })
}

fn Count.call_ids_of(self, bird: Int) -> List<Int> {
  @calls.keys().filter(id => @bird_of(id) == bird)
}

fn Count.calls_of(self, bird: Int) -> List<Call> { @call_ids_of(bird).map(id => @calls[id]) }

// Ids rise with each tap, so of pairs that tie, this takes the one tapped latest.
fn Count.closest(self, pairs: [Overlap]) -> Overlap {
  best = pairs.min_by(it => {
    gap = (@calls[it.one].second - @calls[it.other].second).abs()
    (gap, -max(it.one, it.other), -min(it.one, it.other))
  })

  best else panic("a bird has at least one call")
}

pub fn Count.can_merge(self, a: Int, b: Int) -> Bool {
  claim if result { a != b and @has_bird(a) and @has_bird(b) }

  // Nothing but their species or a mark keeps two birds apart.
  claim every _, one in @calls {
    every _, other in @calls {
      if one.bird == a and other.bird == b and a != b {
        result == (one.species == other.species and not @sang_at_once(a, b))
      }
    }
  }

  a != b
    and @has_bird(a)
    and @has_bird(b)
    and @calls[a].species == @calls[b].species
    and not @sang_at_once(a, b)
}

// Makes two birds one, which dates from the earlier of them. Returns false if they can't be one.
pub fn Count.merge(edit self, a: Int, b: Int) -> ignorable Bool {
  claim result == old @can_merge(a, b)
  claim if result { @bird_of(a) == a or @bird_of(a) == b }
  claim if result { @bird_of(a) == @bird_of(b) } else { identical(self, old self) }
  claim @overlaps == old @overlaps and @calls.size == old @calls.size

  // Of two that were first heard in the same second, it keeps the one that was tapped first.
  claim if result and @calls[a].second == @calls[b].second { @bird_of(a) == min(a, b) }

  // No call is lost or altered, and the other birds keep theirs.
  claim if result {
    every id, call in old @calls {
      bird = if call.bird == a or call.bird == b { @calls[a].bird } else { call.bird }
      @calls.get(id) == Call { ..call, bird }
    }
  }

  if not @can_merge(a, b) { return false }
  (earlier, later) = if @calls[a].precedes(@calls[b]) { (a, b) } else { (b, a) }

  // Her answers about the later bird stand, unless this goes against one of them.
  (kept, joined) = (copy @calls[earlier], copy @calls[later])
  var apart = @told_apart_from(kept)
  if not @are_told_apart(kept, joined) { apart.append(@told_apart_from(joined)) }
  for _, edit call in @calls {
    if call.bird == later { call.bird = earlier }
  }

  @set_answers(kept, apart)
  true
}

// Whether the surveyor has said that two birds are different, given the first call of each.
pub fn Count.are_told_apart(self, one: Call, other: Call) -> Bool {
  is_confirmed = if one.precedes(other) { other.is_confirmed } else { one.is_confirmed }
  is_confirmed != @exceptions.has(later_first(one, other))
}

fn later_first(one: Call, other: Call) -> (Int, Int) {
  if one.precedes(other) { (other.id, one.id) } else { (one.id, other.id) }
}

// The first calls of the other birds of its species.
fn Count.rivals_of(self, bird: Call) -> List<Call> {
  claim every rival in result { @calls.get(rival.id) == rival and rival.id != bird.id }
  claim every _, call in @calls {
    if call.is_first() and call.species == bird.species and call.id != bird.id { result.has(call) }
  }

  @first_calls().filter(it => it.species == bird.species and it.id != bird.id)
}

fn Count.told_apart_from(self, bird: Call) -> List<Int> {
  claim every id, call in @calls {
    if call.is_first() and call.species == bird.species and id != bird.id {
      result.has(id) == @are_told_apart(bird, call)
    }
  }

  @rivals_of(bird).filter(it => @are_told_apart(bird, it)).map(it => it.id)
}

// Leaves a bird told apart from just these of its rivals.
fn Count.set_answers(edit self, bird: Call, apart: [Int]) {
  claim identical(self, Count { ..old self, exceptions: @exceptions })
  claim every id, call in @calls {
    if call.is_first() and call.species == bird.species and id != bird.id {
      @are_told_apart(bird, call) == apart.has(id)
    }
  }

  claim every pair: (Int, Int) {
    if pair.0 != bird.id and pair.1 != bird.id {
      @exceptions.has(pair) == (old @exceptions).has(pair)
    }
  }

  @forget_exceptions(bird.id)
  wrong = @rivals_of(bird).filter(it => @are_told_apart(bird, it) != apart.has(it.id))
  @exceptions.extend(wrong.map(it => later_first(bird, it)))
}

fn Count.forget_exceptions(edit self, bird: Int) {
  @exceptions.retain(pair => pair.0 != bird and pair.1 != bird)
}

// Notes that the surveyor takes this bird to be a new one.
pub fn Count.confirm(edit self, bird: Int) {
  claim every id, call in old @calls {
    @calls.get(id) == if id == bird { Call { ..call, is_confirmed: true } } else { call }
  }

  // It answers for this bird and each earlier one, and for no other pair.
  claim every a, later in @calls {
    every b, earlier in @calls {
      if earlier.precedes(later) {
        @are_told_apart(later, earlier) == (a == bird or old @are_told_apart(@calls[a], @calls[b]))
      }
    }
  }

  claim @overlaps == old @overlaps and @calls.size == old @calls.size

  if edit @calls.get(bird) is some(call) { call.is_confirmed = true }
  @exceptions.retain(pair => pair.0 != bird)
}

fn Count.is_repeat(self, id: Int) -> Bool {
  claim result == (@calls.get(id) is some(call) and call.bird != id)

  @calls.has(id) and not @has_bird(id)
}

pub fn Count.is_marked(self, id: Int) -> Bool {
  claim result == any mark in @overlaps { id == mark.one or id == mark.other }

  @overlaps.any(overlap => overlap.one == id or overlap.other == id)
}

// Makes a repeat call into a bird of its own, which takes the call's marks.
pub fn Count.split(edit self, id: Int) {
  claim if old @is_repeat(id) { @has_bird(id) } else { identical(self, old self) }
  claim every other, call in old @calls { other == id or @calls.get(other) == call }
  claim @overlaps == old @overlaps and @calls.size == old @calls.size

  // The call keeps its species, time and place, and isn't asked about again.
  claim if old @is_repeat(id) {
    @calls.get(id) == Call { ..(old @calls)[id], bird: id, is_confirmed: true }
  }

  if @is_repeat(id) {
    @calls[id] = Call { ..@calls[id], bird: id, is_confirmed: true }
    @forget_exceptions(id)
  }
}

// A first call goes only with its bird, and so does one that shows that it sang over another.
pub fn Count.remove_call(edit self, id: Int) {
  claim if old @is_repeat(id) and not old @is_marked(id) {
    not @calls.has(id) and @calls.size == old @calls.size - 1
  } else {
    identical(self, old self)
  }

  claim every mark in old @overlaps { @calls.has(mark.one) and @calls.has(mark.other) }
  claim every other, call in old @calls { other == id or @calls.get(other) == call }
  claim @overlaps == old @overlaps

  if @is_repeat(id) and not @is_marked(id) { @calls.retain((other, _) => other != id) }
}

pub fn Count.remove_bird(edit self, bird: Int) {
  claim every id, call in old @calls {
    if call.bird == bird { not @calls.has(id) } else { @calls.get(id) == call }
  }

  claim every id, _ in @calls { (old @calls).has(id) }

  // The marks between other birds stay, and there are no new ones.
  claim every overlap in @overlaps { (old @overlaps).has(overlap) }
  claim every overlap in old @overlaps {
    if @calls.has(overlap.one) and @calls.has(overlap.other) { @overlaps.has(overlap) }
  }

  kept = @overlaps.filter(it => @bird_of(it.one) != bird and @bird_of(it.other) != bird)
  @overlaps = kept
  @calls.retain((_, call) => call.bird != bird)
}

pub fn Count.identify(edit self, bird: Int, species: Str) {
  // Besides the species of the bird's calls, only which birds are asked about can change.
  claim every id, call in old @calls {
    @calls.get(id) is some(after)
      and after.species == (if call.bird == bird { species } else { call.species })
      and call == Call { ..after, species: call.species, is_confirmed: call.is_confirmed }
  }

  // It never answers a question for the surveyor.
  claim every id, call in @calls {
    if call.is_confirmed { (old @calls)[id].is_confirmed }
  }

  // Two birds are told apart only if they were, or if one is this and the later is confirmed.
  claim every a, later in @calls {
    every b, earlier in @calls {
      if earlier.precedes(later) and @are_told_apart(later, earlier) {
        old @are_told_apart(@calls[a], @calls[b]) or (b == bird and later.is_confirmed)
      }
    }
  }

  // It leaves alone the answers about every bird that isn't then of the new species.
  claim every id, call in @calls {
    if call.species != species { call == (old @calls)[id] }
  }

  claim every _, one in @calls {
    every _, other in @calls {
      if one.species != species and other.species != species {
        @are_told_apart(one, other) == old @are_told_apart(one, other)
      }
    }
  }

  claim @overlaps == old @overlaps and @calls.size == old @calls.size

  reopened = @reopened_by(bird, species)
  for id, edit call in @calls {
    if call.bird == bird { call.species = species }
    if reopened.has(id) { call.is_confirmed = false }
  }

  prove every id, call in old @calls {
    @calls.get(id) == Call {
      ..call,
      species: if call.bird == bird { species } else { call.species },
      is_confirmed: call.is_confirmed and not reopened.has(id),
    }
  }

  prove every id, _ in @calls { (old @calls).has(id) }

  // The bird's exceptions were with its old species, and a question that's asked again has none.
  @exceptions.retain(pair => not (reopened.has(pair.0) or (pair.1 == bird and reopened.has(bird))))
}

// The birds to ask about again if `bird` becomes one of `species`, which are itself and the later
// ones that could then be it. When they were taken to be new, that wasn't a choice.
fn Count.reopened_by(self, bird: Int, species: Str) -> List<Int> {
  claim every id in result {
    @calls.get(id) is some(call) and (call.bird == bird or call.species == species)
  }

  first = @calls.get(bird) else return []
  if not first.is_first() or first.species == species { return [] }
  later = @first_calls().filter(it => first.precedes(it))
  rivals = later.filter(it => it.species == species and not @sang_at_once(bird, it.id))
  prove every rival in rivals { @calls.get(rival.id) == rival and rival.species == species }
  ours = @calls_of(bird)
  [bird] + rivals.map(it => it.id).filter(other => are_near(ours, @calls_of(other)))
}

// Gives a call another time. Its bird then dates from whichever of its calls is the earliest.
pub fn Count.retime(edit self, id: Int, second: Second) {
  claim if (old @calls).get(id) is none or (old @calls)[id].second == second {
    identical(self, old self)
  }

  // No other call's time changes, and no call's species or place.
  claim every other, call in old @calls {
    @calls.get(other) is some(after)
      and after.second == (if other == id { second } else { call.second })
      and after.species == call.species
      and after.spot == call.spot
  }

  // No call or mark is added or lost, and each bird has just the calls that it had.
  claim @overlaps == old @overlaps and @calls.size == old @calls.size
  claim every _, one in old @calls {
    every _, other in old @calls {
      (@calls[one.id].bird == @calls[other.id].bird) == (one.bird == other.bird)
    }
  }

  // It gives no answer about two birds of one species, and takes none back.
  claim every _, one in old @calls {
    every _, other in old @calls {
      if one.species == other.species and one.bird != other.bird {
        @are_told_apart(@first_call_of(one.id), @first_call_of(other.id))
          == old @are_told_apart(@first_call_of(one.id), @first_call_of(other.id))
      }
    }
  }

  moved = copy (@calls.get(id) else return)
  if moved.second == second { return }
  first = @call_ids_of(moved.bird)
      .min_by(it => if it == id { Call { ..moved, second }.order() } else { @calls[it].order() })
    else panic("a bird has at least one call")

  was = copy @calls[moved.bird]
  apart = @told_apart_from(was)
  @calls[id].second = second
  for _, edit call in @calls {
    if call.bird == moved.bird { call.bird = first }
  }

  @calls[first].is_confirmed = was.is_confirmed
  prove @calls[first].species == was.species and @calls[first].is_first()
  prove every other, call in old @calls {
    if call.bird == was.id { @calls[other].bird == first } else { @calls.get(other) == call }
  }

  @set_answers(copy @calls[first], apart)
  prove every _, call in old @calls {
    if call.is_first() and call.id != was.id and call.species == was.species {
      @are_told_apart(@calls[first], call) == old @are_told_apart(was, call)
        and @are_told_apart(call, @calls[first]) == old @are_told_apart(call, was)
    }
  }

  prove every _, one in old @calls {
    every _, other in old @calls {
      if one.bird != was.id and other.bird != was.id {
        @are_told_apart(one, other) == old @are_told_apart(one, other)
      }
    }
  }
}

// The first call of the bird that made `call`.
spec fn Count.first_call_of(self, call: Int) -> Call { @calls[@calls[call].bird] }

// The count without the calls that came after `second`.
pub fn Count.as_of(self, second: Int) -> Count {
  // It has every call up to then, with the same bird, and no others.
  claim every id, call in @calls {
    if call.second <= second { result.calls.get(id) == call } else { not result.calls.has(id) }
  }

  claim every id, _ in result.calls { @calls.has(id) }

  // It has a mark once both of its calls have been heard.
  claim every mark in result.overlaps { @overlaps.has(mark) }
  claim every mark in @overlaps {
    result.overlaps.has(mark) == (max(@calls[mark.one].second, @calls[mark.other].second) <= second)
  }

  // So at the end it's the whole count.
  claim if second >= 599 { result.calls == @calls and result.overlaps == @overlaps }

  var calls = @calls
  calls.retain((_, call) => call.second <= second)
  overlaps = @overlaps.filter(it => calls.has(it.one) and calls.has(it.other))
  Count { calls, overlaps, next_id: @next_id, exceptions: @exceptions }
}

// The first call of each bird.
pub fn Count.first_calls(self) -> List<Call> {
  claim every _, call in @calls { result.count(first => first.id == call.bird) == 1 }
  claim every first in result { first.bird == first.id and @calls.get(first.id) == first }

  @calls.values().filter(call => call.is_first())
}

// How many birds were first heard in each period.
pub fn Count.new_by_period(self) -> List<Size> {
  claim result.size == period_count
  claim every period in 0..period_count {
    result[period] == @first_calls().count(call => period_of(call.second) == period)
  }

  // No bird is counted twice, and none is left out.
  claim result.sum() == @first_calls().size

  var totals: List<Size> = List.filled(period_count, 0)
  for call in @first_calls() { totals[period_of(call.second)] += 1 }
  totals
}
