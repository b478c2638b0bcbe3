// Turns tightened bounds into time windows and instructions. Staff who keep to them all are left
// with every choice that's safe, and with no other.
import ./procedure { Event, Procedure, Task, start }
import ./tightening { Bounds }

// Instructions only count forward from something that has happened, so they need no foresight.
pub type Elapsed = Int where it >= 0

pub type Instruction =
  // Wait for the anchor to happen, and then act between `least` and `most` minutes after it.
  | after(anchor: Event, least: Elapsed, most: Elapsed?)
  // There's no need to wait for the anchor, but if it happens, act at most this long after it.
  | within(anchor: Event, most: Elapsed)
  // Wait until the task has ended or has run for this long.
  | wait(task: Task, minutes: Elapsed)

pub type Timing = observed(Task) | chosen(List<Instruction>)

// `earliest` and `latest` count from the start.
pub data Entry { event: Event, earliest: Elapsed, latest: Elapsed?, timing: Timing }

// A number of minutes after an event.
type Offset { anchor: Event, minutes: Elapsed }

type Planner { procedure: read Procedure, bounds: read Bounds, causes: List<Task?> }

// Returns an entry for each event but the start, in the order in which their windows open.
pub fn make(procedure: Procedure, bounds: Bounds) -> List<Entry> {
  causes = List.filled_by(procedure.names.size, event => procedure.task_ending_at(event))
  planner = Planner { procedure, bounds, causes }
  var entries = List<Entry>()
  for event in 1..procedure.names.size { entries.push(planner.entry(event)) }
  entries.sort_by(entry => (entry.earliest, planner.count_before(entry.event)))
  entries
}

fn Planner.entry(self, event: Event) -> Entry {
  earliest = @least_after(start, event) else panic("nothing happens before the start")
  timing: Timing = if @causes[event] is some(task) {
    :observed(task)
  } else {
    :chosen(@instructions(event, earliest))
  }

  Entry { event, earliest, latest: @bounds.at_most(start, event), timing }
}

fn Planner.count_before(self, event: Event) -> Int {
  var count = 0
  for other in 0..@causes.size {
    if @precedes(other, event) { count += 1 }
  }

  count
}

// Returns none if the event may come before the anchor.
fn Planner.least_after(self, anchor: Event, event: Event) -> Elapsed? {
  Elapsed.of(-(try @bounds.at_most(event, anchor)))
}

// Returns whether `to` is sure to be at most this long after `from`.
fn Planner.is_within(self, from: Event, to: Event, minutes: Int) -> Bool {
  @bounds.at_most(from, to) is some(bound) and bound <= minutes
}

// The end of a task that takes no time is never an anchor. Its beginning does as well, and mustn't
// be left waiting for it.
fn Planner.can_anchor(self, event: Event) -> Bool {
  not (@causes[event] is some(task) and task.takes_no_time())
}

// Returns whether the event is to wait for the anchor. Of events that always share a minute, one
// has to lead, or each would wait for the other. It's the one that staff can't choose, if any.
fn Planner.precedes(self, anchor: Event, event: Event) -> Bool {
  if not @can_anchor(anchor) or not @is_within(event, anchor, 0) { return false }
  if not @is_within(anchor, event, 0) { return true }
  (@is_chosen(anchor), anchor) < (@is_chosen(event), event)
}

fn Planner.is_chosen(self, event: Event) -> Bool { @causes[event] is none }

fn Planner.instructions(self, event: Event, earliest: Elapsed) -> List<Instruction> {
  lower = @lower_offsets(event, earliest)
  upper = @upper_offsets(event)
  waits = @waits(event, lower)
  var instructions = List<Instruction>()
  for anchor in 1..@causes.size {  // The window has the offsets that count from the start.
    most = upper.first_where(offset => offset.anchor == anchor)?.minutes
    if @precedes(anchor, event) and @least_after(anchor, event) is some(least) {
      is_waited_for =
        waits.any(wait => wait is :wait(task, _) and task.from == anchor and least <= task.shortest)
      is_needed = lower.any(offset => offset.anchor == anchor) and not is_waited_for
      if is_needed or most is not none { instructions.push(:after(anchor, least, most)) }
    } else if most is some(minutes) {
      instructions.push(:within(anchor, minutes))
    }
  }

  instructions + waits
}

// Returns the offsets that the event mustn't come before, less those that others imply.
fn Planner.lower_offsets(self, event: Event, earliest: Elapsed) -> List<Offset> {
  var offsets: List<Offset> = [Offset { anchor: start, minutes: earliest }]
  for anchor in 1..@causes.size {
    if @precedes(anchor, event) and @least_after(anchor, event) is some(minutes) {
      offsets.push(Offset { anchor, minutes })
    }
  }

  @essential(offsets, (kept, other) => @is_no_later(other, kept))
}

// Returns the offsets that the event mustn't come after, less those that others imply.
fn Planner.upper_offsets(self, event: Event) -> List<Offset> {
  var offsets = List<Offset>()
  for anchor in 0..@causes.size {
    minutes = Elapsed.of(@bounds.at_most(anchor, event) else continue) else continue

    // Staff get no notice of an offset of 0, so where they can, they have the anchor wait instead.
    is_left_to_anchor = minutes == 0 and @is_chosen(anchor) and not @precedes(anchor, event)
    if @can_anchor(anchor) and not is_left_to_anchor { offsets.push(Offset { anchor, minutes }) }
  }

  @essential(offsets, (kept, other) => @is_no_later(kept, other))
    .filter(offset => not @is_met_by_beginning(offset, event))
}

// A waived task may take no time, but that needs no word to an event that it can't begin without.
fn Planner.is_met_by_beginning(self, offset: Offset, event: Event) -> Bool {
  @causes[offset.anchor] is some(task) and task.is_waived() and @is_within(task.from, event, 0)
}

fn Planner.is_no_later(self, first: Offset, second: Offset) -> Bool {
  @is_within(second.anchor, first.anchor, second.minutes - first.minutes)
}

// Leaves out each offset that another implies. Of two that imply each other, it keeps the start's,
// which the window shows anyway, or else the one with the nearer anchor, or the one that leads.
fn Planner.essential(
  self,
  take offsets: List<Offset>,
  implies: fn(Offset, Offset) -> Bool,
) -> List<Offset> {
  offsets.sort_by(offset => (offset.anchor != start, offset.minutes, @is_chosen(offset.anchor)))
  var kept = List<Offset>()
  for offset in offsets {
    if kept.any(other => implies(other, offset)) { continue }
    kept.retain(other => not implies(offset, other))
    kept.push(offset)
  }

  kept
}

// Returns the event's waits, less those that are over once its lower offsets have passed.
fn Planner.waits(self, event: Event, lower: [Offset]) -> List<Instruction> {
  var waits = List<Instruction>()
  for id, task in @procedure.tasks {
    longest = task.longest else continue  // A waived task's end is among the lower offsets instead.
    minutes = min(@bounds.wait(event, id) else continue, longest)
    is_implied = minutes <= task.shortest
      or lower.any(
        offset => @bounds.wait(offset.anchor, id) is some(waited)
          and waited + offset.minutes >= minutes
      )
    if not is_implied { waits.push(:wait(task, minutes)) }
  }

  waits
}
