// Sets aside the lines that staff waive.
import ./following { follows_lines, lines_of }
import ./plan { Entry }
import ./procedure { Gap, Procedure, Task, Waiver, start }
import ./source { is_as_written }
import ./strategy { Run }

pub data Refusal { message: Text }

pub Refusal is Shown {
  fn text(self) -> Text { "--waive: {@message}" }
}

// Reads a line's number, as a conflict quotes it.
pub fn parse_line(word: Str) -> Int {
  if word.to_int() is some(line) and line >= 1 and word == "{line}" { return line }
  fail Refusal { message: "expected a line's number, such as 6, but found {word}" }
}

// Returns the procedure as if these lines were blank, with a waiver for each. Fails with the first
// that has no range or deadline.
pub fn apply(written: Procedure, lines: [Int]) -> Procedure {
  claim succeeds == every line in lines { written.uses_line(line) }
  claim if succeeds { sets_aside(result, written, lines) }
  claim if succeeds and is_as_written(written) { is_as_written(result) }
  claim if succeeds and is_as_written(written) {
    every task in written.tasks {
      if lines.has(task.line) { result.waives_task_ending_at(task.to) }
    }
  }

  usable = Set.of(written.lines())
  for line in lines {
    if not usable.has(line) {
      fail Refusal { message: "line {line} has no range or deadline" }
    }
  }

  // A line only says one thing, so the first task that's found on it is as good as any.
  prove if is_as_written(written) {
    every task in written.tasks {
      written.tasks.first_where(other => other.line == task.line)?.to == task.to
    }
  }

  waived = Set.of(lines)
  waivers = waived.keys().sorted().map(line => Waiver {
    line,
    task_end: written.tasks.first_where(task => task.line == line)?.to,
  })

  Procedure { ..written.only_lines(usable.difference(waived)), waivers }
}

// Returns whether `left` has a waiver for each of these lines, and all that's written on the
// others.
pub spec fn sets_aside(left: Procedure, written: Procedure, lines: [Int]) -> Bool {
  left.names == written.names
    and identical(left.statements, written.statements)
    and (every gap: Gap {
      left.gaps.has(gap) == (written.gaps.has(gap) and not lines.has(gap.line))
    })
    and (every task: Task {
      left.tasks.has(task) == (written.tasks.has(task) and not lines.has(task.line))
    })
    and every line: Int { left.waives(line) == lines.has(line) }
}

// A plan takes a waived task's end for an event that staff time, but a waiver gives them no say in
// it. So this fails unless the plan lets each such end come at any minute.
pub fn check_plan(entries: [Entry], procedure: Procedure) {
  claim if succeeds { leaves_tasks_free(entries, procedure) }

  for waiver in procedure.waivers {
    end = waiver.task_end else continue
    if entries.any(entry => entry.event == end and not is_free(entry)) {
      fail Refusal {
        message: "line {waiver.line} is a task that hasn't ended, and a plan without it would "
          + "have staff time {procedure.names[end]}, which they can only observe",
      }
    }
  }
}

// Returns whether a waived task can't go against its entry, whatever minute it ends in.
pub spec fn leaves_tasks_free(entries: [Entry], procedure: Procedure) -> Bool {
  every entry in entries {
    every run: Run {
      if procedure.waives_task_ending_at(entry.event) and run.time(entry.event) >= run.time(start) {
        follows_lines(run, entry.event, lines_of(entry))
      }
    }
  }
}

fn is_free(entry: Entry) -> Bool {
  entry.earliest == 0 and entry.latest is none and entry.timing is :chosen([])
}
