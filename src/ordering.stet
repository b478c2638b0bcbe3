// Keeps staff from going ahead of a task's end that isn't in the log. A plan counts on a task in
// its last minute to end in that minute, so it has nothing wait for it. But that task may overrun.
part proofs/ordering

import ./logbook { Logbook }
import ./notes { is_missed }
import ./plan { Entry }
import ./procedure { Event, Gap, Procedure }
import ./remainder { Remainder }
import ./summary { is_ready }

// Has each ready event in the remainder's plan wait for the running tasks' ends that the lines put
// it at or after.
pub fn hold_back(entries: [Entry], rest: Remainder) -> List<Entry> {
  claim waits_for_ends(result, rest)

  order = Order.of(rest)
  entries.map(entry => if is_ready(entry) {
    held(entry, order.ends_before(entry.event))
  } else {
    entry
  })
}

// The instructions stay in the order of their anchors.
fn held(entry: Entry, ends: [Event]) -> Entry {
  claim result.event == entry.event
  claim if is_ready(result) { ends.is_empty() }

  :chosen(given) = entry.timing else return entry
  var instructions = copy given
  for end in ends {
    at = instructions.find_where(other => other is :within(anchor, _) and anchor > end)
    instructions.insert(at else instructions.size, :after(end, 0, none))
  }

  Entry { ..entry, timing: :chosen(instructions) }
}

// Only this type uses both numberings. The functions above take the remainder's events, and those
// after its methods take the whole procedure's. It has a set of followers for each of the
// remainder's events, which is empty unless that event ends a running task.
type Order { rest: read Remainder, followers_in_whole: List<Set<Event>> }

fn Order.of(rest: Remainder) -> Order {
  next = successors(rest.whole, rest.log)
  followers_in_whole = rest.in_whole.map(
    end_in_whole => if ends_running_task(end_in_whole, rest.whole, rest.log) {
      followers_of(end_in_whole, next)
    } else {
      Set<Event>()
    }
  )

  Order { rest, followers_in_whole }
}

// Returns the running tasks' ends that the lines put this event at or after.
fn Order.ends_before(self, event: Event) -> List<Event> {
  claim if result.is_empty() {
    every followers in @followers_in_whole { not followers.has(@rest.in_whole[event]) }
  }

  event_in_whole = @rest.in_whole[event]
  var ends = List<Event>()
  for end, followers in @followers_in_whole {
    if followers.has(event_in_whole) { ends.push(end) }
  }

  ends
}

fn ends_running_task(event: Event, procedure: Procedure, log: Logbook) -> Bool {
  not log.has_happened(event)
    and procedure.tasks.any(task => task.to == event and log.has_happened(task.from))
}

// Lists the events that one line puts at or after each event. A remainder's lines wouldn't do,
// since its start stands for every logged event, and would join chains that don't meet.
fn successors(whole: Procedure, log: Logbook) -> List<List<Event>> {
  claim has_every_link(result, whole, log)

  var next = List<List<Event>>.filled(whole.names.size, [])
  for task in whole.tasks { next[task.from].push(task.to) }
  for gap in whole.gaps {
    if is_missed(gap, log) { continue }
    if gap.least >= 0 { next[gap.from].push(gap.to) }
    if gap.most is some(most) and most <= 0 { next[gap.to].push(gap.from) }
  }

  next
}

fn followers_of(end: Event, next: [List<Event>]) -> Set<Event> {
  claim every chain: List<Event>, last: Event, whole: Procedure, log: Logbook {
    if has_every_link(next, whole, log) and leads_to(chain, end, last, whole, log) {
      result.has(last)
    }
  } by {
    chain_stays_among(result, next, chain, chain.size - 1)
  }

  var found = Set.of([end]), pending: List<Event> = [end]
  while pending.pop() is some(event) {
    invariant found.has(end) and every first, later in next {
      if found.has(first) and not pending.has(first) {
        every second in later { found.has(second) }
      }
    }

    pending.append(next[event].filter(later => not found.has(later)))
    found.extend(next[event])
  }

  found
}
