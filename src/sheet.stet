// A plan's lines, listed by event, once they're known to fit the procedure and not to leave staff
// waiting for each other in a circle.
part proofs/sheet

import graph
import ./following {
  are_in_range, follows, follows_lines, has_lengths, holds_back, is_due, keeps_every_line,
  is_possible, lines_of, suits_every_length,
}
import ./plan { Entry, Instruction }
import ./procedure { Event, Procedure, Task, start }
import ./strategy { Run }

pub type Sheet {
  pub readonly procedure: read Procedure,
  pub readonly entries: [Entry],
  pub readonly lines: List<List<Instruction>>,
  // An event has a higher rank than any that it has to wait for.
  pub readonly ranks: List<Size>,
}
  claim covers(@procedure, @entries)
  claim are_listed(@lines, @procedure, @entries)
  claim are_ranked(@ranks, @procedure, @lines)
  claim every own in @lines {
    every line in own {
      if line is :wait(task, _) { @procedure.tasks.has(task) }
    }
  }

// Returns none if the entries don't fit the procedure, or events wait for each other.
pub fn Sheet.of(procedure: Procedure, entries: [Entry]) -> Sheet? {
  claim if result is some(sheet) {
    identical(sheet.procedure, procedure) and sheet.entries == entries
  }

  if not covers(procedure, entries) { return none }
  var lines = List<List<Instruction>>.filled(procedure.names.size, [])
  for entry in entries {
    lines[entry.event] = match entry.timing {
      :observed(_) => []
      :chosen(instructions) =>
        [Instruction.after(start, entry.earliest, entry.latest)] + instructions
    }
  }

  ranks = try propose_ranks(procedure, lines)
  if not are_ranked(ranks, procedure, lines) { return none }
  Sheet { procedure, entries, lines, ranks }
}

pub spec fn Sheet.is_never_early(self, run: Run) -> Bool {
  is_possible(run, @procedure) and every event, lines in @lines {
    every line in lines { not holds_back(line, run, run.time(event)) }
  }
}

pub spec fn Sheet.is_never_late(self, run: Run) -> Bool {
  every event, lines in @lines {
    every line in lines { not is_due(line, run, run.time(event) - 1) }
  }
}

pub spec fn Sheet.is_followed(self, run: Run) -> Bool {
  is_possible(run, @procedure) and every event, lines in @lines { follows_lines(run, event, lines) }
}

// Returns whether no line holds the event back at this minute.
pub spec fn Sheet.allows(self, run: Run, event: Event, now: Int) -> Bool {
  event < @lines.size and every line in @lines[event] { not holds_back(line, run, now) }
}

// Returns whether there's one entry for each event but the start, and the entries have each task
// with the procedure's own range, and give no instructions for its end.
pub fn covers(procedure: Procedure, entries: [Entry]) -> Bool {
  size = procedure.names.size
  size > 0
    and entries.all(entry => start < entry.event < size and fits(entry, procedure))
    and (every event in 1..size { entries.any(entry => entry.event == event) })
    and (every j in 0..entries.size {
      every i in 0..j { entries[i].event != entries[j].event }
    })
    and procedure.tasks.all(task => entries.any(entry => entry.timing == :observed(task)))
}

fn fits(entry: Entry, procedure: Procedure) -> Bool {
  match entry.timing {
    :observed(task) => task.to == entry.event and procedure.tasks.has(task)
    :chosen(instructions) => instructions.all(instruction => if instruction is :wait(task, _) {
      procedure.tasks.has(task)
    } else {
      true
    })
  }
}

spec fn are_listed(lines: [List<Instruction>], procedure: Procedure, entries: [Entry]) -> Bool {
  lines.size == procedure.names.size
    and lines.size > 0
    and lines[start].is_empty()
    and every entry in entries {
      entry.event < lines.size and lines[entry.event] == lines_of(entry)
    }
}

// A wait is over at a set time after its task begins, so it doesn't rest on the task's end.
fn awaited(line: Instruction) -> Event? {
  match line {
    :after(anchor, _, _) => anchor
    :within(_, _) => none
    :wait(task, _) => task.from
  }
}

fn propose_ranks(procedure: Procedure, lines: [List<Instruction>]) -> List<Size>? {
  var waits: List<(Int, Int)> = procedure.tasks.map(task => (Int(task.to), Int(task.from)))
  for event, own in lines {
    for line in own { waits.push((event, awaited(line) else continue)) }
  }

  order = (try graph.Graph.from_edges(lines.size, waits)).reverse_toposort() catch _ { return none }
  var ranks = List<Size>.filled(lines.size, 0)
  for rank, event in order { ranks[event] = rank }
  ranks
}

fn are_ranked(ranks: [Size], procedure: Procedure, lines: [List<Instruction>]) -> Bool {
  ranks.size == lines.size
    and (procedure.tasks.all(task => is_below(ranks, task.from, task.to)))
    and every event, own in lines {
      own.all(line => {
        match line {
          :after(anchor, _, _) => is_below(ranks, anchor, event)
          :within(anchor, _) => anchor < ranks.size
          :wait(task, _) => is_below(ranks, task.from, event)
        }
      })
    }
}

fn is_below(ranks: [Size], first: Event, second: Event) -> Bool {
  first < ranks.size and second < ranks.size and ranks[first] < ranks[second]
}
