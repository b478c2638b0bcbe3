// Picks out what staff may do at a plan's start, and what they have to do first.
import ./plan { Elapsed, Entry }
import ./procedure { Event }

pub data Due { latest: Elapsed, events: List<Event> }

// Returns the events that staff may do in the plan's first minute, before anything else happens.
pub fn ready(entries: [Entry]) -> List<Event> {
  entries.filter(entry => is_ready(entry)).map(entry => entry.event)
}

// Any other instruction waits for an event, or for a minute that's still to come.
pub fn is_ready(entry: Entry) -> Bool {
  entry.timing is :chosen(instructions)
    and entry.earliest == 0
    and instructions.all(instruction => instruction is :within(_, _))
}

// Returns the staff's events whose windows close first, or none if none of their windows closes.
pub fn due_first(entries: [Entry]) -> Due? {
  chosen = entries.filter(entry => entry.timing is :chosen(_))
  latest = try chosen.filter_map(entry => entry.latest).min()
  Due { latest, events: chosen.filter(entry => entry.latest == latest).map(entry => entry.event) }
}
