// Defines a chain of lines, and shows that a search misses none.
part of ordering

// Returns whether one line, which wasn't missed, puts `second` at or after `first`.
spec fn are_ordered(first: Event, second: Event, whole: Procedure, log: Logbook) -> Bool {
  (any task in whole.tasks { task.from == first and task.to == second }) or any gap in whole.gaps {
    puts_in_order(gap, first, second) and not is_missed(gap, log)
  }
}

spec fn puts_in_order(gap: Gap, first: Event, second: Event) -> Bool {
  (gap.from == first and gap.to == second and gap.least >= 0)
    or (gap.from == second and gap.to == first and gap.most is some(most) and most <= 0)
}

spec fn leads_to(
  chain: [Event],
  first: Event,
  last: Event,
  whole: Procedure,
  log: Logbook,
) -> Bool {
  chain.first() == first
    and chain.last() == last
    and every at in 1..chain.size { are_ordered(chain[at - 1], chain[at], whole, log) }
}

// Returns whether no chain of lines leads from a running task's end to an event that's ready.
pub spec fn waits_for_ends(entries: [Entry], rest: Remainder) -> Bool {
  every entry in entries {
    every end_in_whole in rest.in_whole {
      if is_ready(entry)
          and ends_running_task(end_in_whole, rest.whole, rest.log)
          and rest.in_whole.get(entry.event) is some(event_in_whole) {
        every chain: List<Event> {
          not leads_to(chain, end_in_whole, event_in_whole, rest.whole, rest.log)
        }
      }
    }
  }
}

spec fn has_every_link(next: [List<Event>], whole: Procedure, log: Logbook) -> Bool {
  every first: Event, second: Event {
    if are_ordered(first, second, whole, log) { first < next.size and next[first].has(second) }
  }
}

proof fn chain_stays_among(found: Set<Event>, next: [List<Event>], chain: [Event], at: Int) {
  require 0 <= at < chain.size, found.has(chain[0])
  require every link in 1..chain.size {
    next.get(chain[link - 1]) is some(later) and later.has(chain[link])
  }

  require every first, later in next {
    if found.has(first) {
      every second in later { found.has(second) }
    }
  }

  claim found.has(chain[at])
  decreases at

  if at > 0 { chain_stays_among(found, next, chain, at - 1) }
}
