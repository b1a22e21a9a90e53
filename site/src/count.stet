// The calls that were heard at one stop, and which bird made each of them.
import json { Json }
import ./periods { Second, period_count, period_of }
import ./spot { Spot }

part answers, corrections, marks

// A bird is known by the id of its first call, so `bird` is a call's own id when it's the first.
// `is_confirmed` is part of the surveyor's answers, so ask `Count.are_told_apart` and not this.
pub data Call {
  id: Int,
  bird: Int,
  species: Text,
  second: Second,
  spot: Spot,
  is_confirmed: Bool = false,
}

pub fn Call.is_first(self) -> Bool { @bird == @id }

// Calls go in order of time, and of two in one second, the one tapped first is the earlier.
pub fn Call.order(self) -> (Second, Int) { (@second, @id) }

fn Call.precedes(self, other: Call) -> Bool { @order() < other.order() }

// Whether two birds could be one as far as their places go, given the calls of each.
pub fn are_near(ours: [Call], theirs: [Call]) -> Bool {
  ours.any(one => theirs.any(other => one.spot.is_near(other.spot)))
}

// A mark on two calls that were heard at once. It goes with them through merges and splits.
pub data Overlap { one: Int, other: Int }

// `overlaps` are the marks, and `exceptions` is the rest of her answers (answers.stet).
pub type Count {
  pub readonly calls: Map<Int, Call> = Map(),
  pub readonly overlaps: List<Overlap> = [],
  next_id: Int = 0,
  exceptions: Set<(Int, Int)> = Set(),
}
  claim every id, call in @calls { call.id == id and id < @next_id }
  // Every call belongs to one bird of its own species, whose first call is no later than it.
  claim every _, call in @calls {
    @calls.get(call.bird) is some(first)
      and first.is_first()
      and first.species == call.species
      and first.second <= call.second
  }
  // Two birds that were heard at the same moment are never one bird.
  claim every overlap in @overlaps {
    @calls.get(overlap.one) is some(one)
      and @calls.get(overlap.other) is some(other)
      and one.bird != other.bird
  }

pub Count is Json

pub fn Count.new() -> Count { Count {} }

pub fn Count.bird_of(self, call: Int) -> Int? { @calls.get(call)?.bird }

pub fn Count.has_bird(self, bird: Int) -> Bool {
  claim result == any _, call in @calls { call.bird == bird }

  @bird_of(bird) == bird
}

// Records a call as a new bird, and returns its id. A repeat is then merged into its bird.
pub fn Count.hear(edit self, species: Str, second: Second, spot: Spot) -> ignorable Int {
  claim not (old @calls).has(result)
  claim every id, _ in old @calls { id < result }
  claim @calls.get(result) == Call { id: result, bird: result, species, second, spot }
  claim every id, call in old @calls { @calls.get(id) == call }
  claim @calls.size == old @calls.size + 1 and @overlaps == old @overlaps

  id = @next_id
  @next_id += 1
  @calls[id] = Call { id, bird: id, species, second, spot }
  id
}

fn Count.call_ids_of(self, bird: Int) -> List<Int> {
  @calls.keys().filter(id => @bird_of(id) == bird)
}

fn Count.calls_of(self, bird: Int) -> List<Call> { @call_ids_of(bird).map(id => @calls[id]) }

// The count without the calls that came after `second`.
pub fn Count.as_of(self, second: Int) -> Count {
  // It has every call up to then, with the same bird, and no others.
  claim every id, call in @calls {
    if call.second <= second { result.calls.get(id) == call } else { not result.calls.has(id) }
  }

  claim every id, _ in result.calls { @calls.has(id) }

  // It has a mark once both of its calls have been heard.
  claim every mark in result.overlaps { @overlaps.has(mark) }
  claim every mark in @overlaps {
    result.overlaps.has(mark) == (max(@calls[mark.one].second, @calls[mark.other].second) <= second)
  }

  // So at the end it's the whole count.
  claim if second >= 599 { result.calls == @calls and result.overlaps == @overlaps }

  var calls = @calls
  calls.retain((_, call) => call.second <= second)
  overlaps = @overlaps.filter(it => calls.has(it.one) and calls.has(it.other))
  Count { calls, overlaps, next_id: @next_id, exceptions: @exceptions }
}

// The first call of each bird.
pub fn Count.first_calls(self) -> List<Call> {
  claim every _, call in @calls { result.count(first => first.id == call.bird) == 1 }
  claim every first in result { first.bird == first.id and @calls.get(first.id) == first }

  @calls.values().filter(call => call.is_first())
}

// How many birds were first heard in each period.
pub fn Count.new_by_period(self) -> List<Size> {
  claim result.size == period_count
  claim every period in 0..period_count {
    result[period] == @first_calls().count(call => period_of(call.second) == period)
  }

  // No bird is counted twice, and none is left out.
  claim result.sum() == @first_calls().size

  var totals: List<Size> = List.filled(period_count, 0)
  for call in @first_calls() { totals[period_of(call.second)] += 1 }
  totals
}
