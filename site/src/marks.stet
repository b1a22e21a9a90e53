// Marks on birds that sang at once, and which two calls each goes on.
part of count

pub fn Count.sang_at_once(self, a: Int, b: Int) -> Bool {
  claim result == any mark in @overlaps {
    pair = (@calls[mark.one].bird, @calls[mark.other].bird)
    pair == (a, b) or pair == (b, a)
  }

  @overlaps.any(overlap => {
    (one, other) = (@bird_of(overlap.one), @bird_of(overlap.other))
    (one == a and other == b) or (one == b and other == a)
  })
}

pub fn Count.is_marked(self, id: Int) -> Bool {
  claim result == any mark in @overlaps { id == mark.one or id == mark.other }

  @overlaps.any(overlap => overlap.one == id or overlap.other == id)
}

pub fn Count.mark_at_once(edit self, a: Int, b: Int) {
  claim if a != b and @has_bird(a) and @has_bird(b) {
    any overlap in @overlaps {
      pair = (@calls[overlap.one].bird, @calls[overlap.other].bird)
      pair == (a, b) or pair == (b, a)
    }
  }

  // It adds at most that one mark, and those that were there stay.
  claim if old @next_mark(a, b) is some(mark) {
    @overlaps == old @overlaps + [mark]
  } else {
    @overlaps == old @overlaps
  }

  claim identical(@calls, old @calls)

  if @next_mark(a, b) is some(mark) { @overlaps.push(mark) }
}

// The pair of calls that's likelier to have been heard at once is the one that's closer in time. If
// they tie, it's the one tapped latest, going by each pair's last tap and then by its first.
spec fn is_as_likely(pair: (Call, Call), rival: (Call, Call)) -> Bool {
  gap = (pair.0.second - pair.1.second).abs()
  rival_gap = (rival.0.second - rival.1.second).abs()
  if gap != rival_gap { return gap < rival_gap }
  last_tap = max(pair.0.id, pair.1.id)
  rival_last_tap = max(rival.0.id, rival.1.id)
  if last_tap != rival_last_tap { return last_tap > rival_last_tap }
  min(pair.0.id, pair.1.id) >= min(rival.0.id, rival.1.id)
}

// Whether this is a call of `bird` that isn't yet marked against any call of `rival`.
spec fn is_free(count: Count, call: Call, bird: Int, rival: Int) -> Bool {
  call.bird == bird and every mark in count.overlaps {
    (mark.one != call.id or count.calls[mark.other].bird != rival)
      and (mark.other != call.id or count.calls[mark.one].bird != rival)
  }
}

// The two calls that a new mark on these birds would go on.
pub fn Count.next_mark(self, a: Int, b: Int) -> Overlap? {
  // There's one so long as each bird has a call that isn't yet marked against the other.
  claim (result is not none)
    == (a != b
      and (any _, one in @calls { is_free(self, one, a, b) })
      and (any _, other in @calls { is_free(self, other, b, a) }))

  // It joins one such call of each bird, and no two of them are likelier to be the ones.
  claim if result is some(mark) {
    @calls.has(mark.one)
      and @calls.has(mark.other)
      and is_free(self, @calls[mark.one], a, b)
      and is_free(self, @calls[mark.other], b, a)
      and every _, one in @calls {
        every _, other in @calls {
          if is_free(self, one, a, b) and is_free(self, other, b, a) {
            is_as_likely((@calls[mark.one], @calls[mark.other]), (one, other))
          }
        }
      }
  }

  (ours, theirs) = (@free_calls(a, b), @free_calls(b, a))
  if a == b or ours.is_empty() or theirs.is_empty() { return none }

  // Keeping just the best pair for each call saves holding every pair at once.
  @closest(ours.map(one => @closest(theirs.map(other => Overlap { one, other }))))
}

// The calls of `bird` that aren't yet marked against `rival`.
fn Count.free_calls(self, bird: Int, rival: Int) -> List<Int> {
  claim every id in result { @calls.has(id) and is_free(self, @calls[id], bird, rival) }
  claim every id, call in @calls {
    if is_free(self, call, bird, rival) { result.has(id) }
  }

  @call_ids_of(bird).filter(id => {
    not @overlaps.any(it => {
      (it.one == id and @bird_of(it.other) == rival)
        or (it.other == id and @bird_of(it.one) == rival)
    })
  })
}

// Ids rise with each tap, so of pairs that tie, this takes the one tapped latest.
fn Count.closest(self, pairs: [Overlap]) -> Overlap {
  best = pairs.min_by(it => {
    gap = (@calls[it.one].second - @calls[it.other].second).abs()
    (gap, -max(it.one, it.other), -min(it.one, it.other))
  })

  best else panic("a bird has at least one call")
}
