// Keeps staff from going ahead of a task's end that isn't in the log. A plan counts on a task in
// its last minute to end in that minute, so it has nothing wait for it. But that task may overrun.
import graph
import ./logbook { Logbook }
import ./notes { is_missed }
import ./plan { Entry, Instruction }
import ./procedure { Event, Procedure }
import ./summary { is_ready }

// Has each ready event wait for the running tasks' ends that the lines put it at or after. The
// entries are a remainder's, and `events` has their places in `whole`.
pub fn hold_back(entries: [Entry], events: [Event], whole: Procedure, log: Logbook) -> List<Entry> {
  next = successors(whole, log)
  followers = events.map(end => if ends_running_task(end, whole, log) {
    graph.reachable([end], event => next[event])
  } else {
    Set<Event>()
  })

  entries.map(entry => {
    var held = entry
    for end, later in followers {
      if later.has(events[entry.event]) and is_ready(entry) { wait_for(end, edit held) }
    }

    held
  })
}

fn ends_running_task(event: Event, procedure: Procedure, log: Logbook) -> Bool {
  not log.has_happened(event)
    and procedure.tasks.any(task => task.to == event and log.has_happened(task.from))
}

// Lists the events that one line puts at or after each event. A remainder's lines wouldn't do,
// since its start stands for every logged event, and would join chains that don't meet.
fn successors(whole: Procedure, log: Logbook) -> List<List<Event>> {
  var next = List<List<Event>>.filled(whole.names.size, [])
  for task in whole.tasks { next[task.from].push(task.to) }
  for gap in whole.gaps {
    if is_missed(gap, log) { continue }
    if gap.least >= 0 { next[gap.from].push(gap.to) }
    if gap.most is some(most) and most <= 0 { next[gap.to].push(gap.from) }
  }

  next
}

// The instructions stay in the order of their anchors.
fn wait_for(end: Event, edit entry: Entry) {
  if edit entry.timing is :chosen(instructions) {
    at = instructions.find_where(other => other is :within(anchor, _) and anchor > end)
    instructions.insert(at else instructions.size, :after(end, 0, none))
  }
}
