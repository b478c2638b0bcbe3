// What it means for staff to follow a plan. Only claims use this.
import ./plan { Entry, Instruction }
import ./procedure { Event, Procedure, start }
import ./strategy { Run }

// Returns whether the instruction says, at this minute, that it's too soon to act.
pub spec fn holds_back(instruction: Instruction, run: Run, now: Int) -> Bool {
  match instruction {
    :after(anchor, least, _) => now < run.time(anchor) + least
    :within(_, _) => false
    :wait(task, minutes) => now < run.time(task.to) and now < run.time(task.from) + minutes
  }
}

// Returns whether the instruction says, at this minute, that the next would be too late.
pub spec fn is_due(instruction: Instruction, run: Run, now: Int) -> Bool {
  match instruction {
    :after(anchor, _, some(most)) | :within(anchor, most) => now >= run.time(anchor) + most
    :after(_, _, none) | :wait(_, _) => false
  }
}

// Returns whether the runs can't be told apart by what has happened up to this minute.
pub spec fn look_alike(run: Run, other: Run, now: Int) -> Bool {
  every event: Event {
    run.time(event) == other.time(event) or min(run.time(event), other.time(event)) > now
  }
}

// What an instruction tells staff depends only on what has happened. So it can't depend on the
// length of a task that hasn't finished.
pub proof fn needs_no_foresight(instruction: Instruction, run: Run, other: Run, now: Int) {
  require look_alike(run, other, now)
  claim holds_back(instruction, run, now) == holds_back(instruction, other, now)
  claim is_due(instruction, run, now) == is_due(instruction, other, now)
}

// Staff don't act while a line holds them back. Once none does, they don't let a minute pass in
// which one is due. This doesn't suppose that the lines agree, so staff who are held back past a
// limit are still following them.
pub spec fn follows_lines(run: Run, event: Event, lines: [Instruction]) -> Bool {
  time = run.time(event)
  (every line in lines { not holds_back(line, run, time) })
    and ((any line in lines { holds_back(line, run, time - 1) })
      or (every line in lines { not is_due(line, run, time - 1) }))
}

// Returns what staff are told about an event, with its window as a line that counts from the start.
// They have no say in an observed event.
pub spec fn lines_of(entry: Entry) -> [Instruction] {
  match entry.timing {
    :observed(_) => []
    :chosen(instructions) => [:after(start, entry.earliest, entry.latest)] + instructions
  }
}

// Returns whether the run begins at minute 0, and each task takes a time in the procedure's range.
pub spec fn is_possible(run: Run, procedure: Procedure) -> Bool {
  run.time(start) == 0 and every task in procedure.tasks { run.is_in_range(task) }
}

pub spec fn follows(run: Run, procedure: Procedure, entries: [Entry]) -> Bool {
  is_possible(run, procedure)
    and every entry in entries { follows_lines(run, entry.event, lines_of(entry)) }
}

// Returns whether no event is too soon or too late for any of its lines.
pub spec fn keeps_every_line(run: Run, entries: [Entry]) -> Bool {
  every entry in entries {
    time = run.time(entry.event)
    every line in lines_of(entry) {
      not holds_back(line, run, time) and not is_due(line, run, time - 1)
    }
  }
}

pub spec fn is_in_window(run: Run, entry: Entry) -> Bool {
  time = run.time(entry.event)
  time >= entry.earliest and (if entry.latest is some(latest) { time <= latest } else { true })
}

// Returns whether the run meets every gap and deadline, and each event, even one that's only
// observed, falls in the window that the plan shows.
pub spec fn goes_as_planned(run: Run, procedure: Procedure, entries: [Entry]) -> Bool {
  run.succeeds_at(procedure) and every entry in entries { is_in_window(run, entry) }
}

// Returns whether a run has these lengths, which are listed by the events that end the tasks.
pub spec fn has_lengths(run: Run, procedure: Procedure, lengths: [Int]) -> Bool {
  every task in procedure.tasks { lengths.get(task.to) == run.length(task) }
}

pub spec fn are_in_range(lengths: [Int], procedure: Procedure) -> Bool {
  every task in procedure.tasks {
    lengths.get(task.to) is some(length) and task.shortest <= length <= (task.longest else length)
  }
}

// Returns whether the plan can be followed, however long each task takes within its whole range.
pub spec fn suits_every_length(procedure: Procedure, entries: [Entry]) -> Bool {
  every lengths: List<Int> {
    if are_in_range(lengths, procedure) {
      any run: Run {
        has_lengths(run, procedure, lengths) and follows(run, procedure, entries)
      }
    }
  }
}
