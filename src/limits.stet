// Limits on the time between two events, and what they add up to. This shares no code with the
// tightening, whose results it's used to check.
import ./procedure { Event }
import ./strategy { Run }

// `to` happens at most `at_most` minutes after `from`.
pub data Limit { from: Event, to: Event, at_most: Int }

pub spec fn Limit.is_kept(self, run: Run) -> Bool { run.time(@to) - run.time(@from) <= @at_most }

pub spec fn all_kept(limits: [Limit], run: Run) -> Bool {
  every limit in limits { limit.is_kept(run) }
}

// How long after `from` each event is known to happen, at the most.
pub data Reach { from: Event, bounds: List<Int?> }

pub spec fn Reach.holds(self, run: Run) -> Bool {
  every to, bound in @bounds {
    if bound is some(at_most) { run.time(to) - run.time(@from) <= at_most }
  }
}

pub fn Reach.new(from: Event, event_count: Size) -> Reach {
  claim result.from == from and result.bounds.size == event_count
  claim every run: Run { result.holds(run) }

  var bounds = List<Int?>.filled(event_count, none)
  bounds[from] = 0
  Reach { from, bounds }
}

pub fn Reach.is_within(self, to: Event, minutes: Int) -> Bool {
  @bounds[to] is some(at_most) and at_most <= minutes
}

// `leaving` has the positions of the limits that count from each event.
pub type Network { pub readonly limits: List<Limit>, leaving: List<List<Size>> }

pub fn Network.new(take limits: List<Limit>, event_count: Size) -> Network {
  claim result.limits == limits

  var leaving = List<List<Size>>.filled(event_count, [])
  for id, limit in limits { leaving[limit.from].push(id) }
  Network { limits, leaving }
}

// Follows every chain of limits on from what's known. It only ends if some run keeps them all.
pub fn Network.extend(self, known: Reach) -> Reach {
  claim result.from == known.from and result.bounds.size == known.bounds.size
  claim every run: Run {
    if known.holds(run) and all_kept(@limits, run) { result.holds(run) }
  }

  var reach = copy known, pending = Deque<Event>()
  var is_pending = known.bounds.map(bound => bound is not none)
  for event, bound in known.bounds {
    if bound is not none { pending.push_back(event) }
  }

  while pending.pop_front() is some(event) {
    is_pending[event] = false
    for id in @leaving[event] {
      limit = @limits[id]
      if reach.tighten(limit) and not is_pending[limit.to] {
        is_pending[limit.to] = true
        pending.push_back(limit.to)
      }
    }
  }

  reach
}

// Returns whether the limit gave its `to` a tighter bound.
fn Reach.tighten(edit self, limit: Limit) -> Bool {
  claim @from == old @from and @bounds.size == old @bounds.size
  claim every run: Run {
    if (old self).holds(run) and limit.is_kept(run) { @holds(run) }
  }

  at_most = (@bounds[limit.from] else return false) + limit.at_most
  if @is_within(limit.to, at_most) { return false }
  @bounds[limit.to] = at_most
  true
}
