// Sets aside the lines that staff waive. `Task.is_waived` says what becomes of a waived task.
import ./argument { Step }
import ./conflict { Conflict }
import ./conflict_text
import ./procedure { Gap, Procedure, Task }
import ./source { is_as_written_unless_waived }
import ./strategy { is_hopeless }

// What follows --waive isn't the number of a line that can be waived.
pub data Mistake { message: Text }

pub Mistake is Shown {
  fn text(self) -> Text { "--waive: {@message}" }
}

// Staff can't be sure of some lines, since a waived task may end at any time.
pub type Refusal { found: Conflict }

pub Refusal is Shown {
  fn text(self) -> Text { "--waive: {conflict_text.render_refusal(@found)}" }
}

// Reads a line's number, as a conflict quotes it.
pub fn parse_line(word: Str) -> Int {
  if word.to_int() is some(line) and line >= 1 and word == "{line}" { return line }
  fail Mistake { message: "expected a line's number, such as 6, but found {word}" }
}

// Returns the procedure without these lines' gaps and ranges, and with a waiver for each. Fails
// with the first that has no range or deadline.
pub fn apply(written: Procedure, lines: [Int]) -> Procedure {
  claim succeeds == every line in lines { written.uses_line(line) }
  claim if succeeds { sets_aside(result, written, lines) }
  claim if succeeds and is_as_written_unless_waived(written) { is_as_written_unless_waived(result) }

  usable = Set.of(written.lines())
  for line in lines {
    if not usable.has(line) {
      fail Mistake { message: "line {line} has no range or deadline" }
    }
  }

  waived = Set.of(lines)
  Procedure {
    ..written,
    gaps: written.gaps.filter(gap => not waived.has(gap.line)),
    tasks: written.tasks.map(task => if waived.has(task.line) {
      Task { ..task, shortest: 0, longest: none }
    } else {
      task
    }),
    waivers: waived.keys().sorted(),
  }
}

// Returns whether `left` has a waiver for each of these lines, and all that's written on the
// others. A waived task is still there, and may take any time.
pub spec fn sets_aside(left: Procedure, written: Procedure, lines: [Int]) -> Bool {
  left.names == written.names
    and identical(left.statements, written.statements)
    and (every gap: Gap {
      left.gaps.has(gap) == (written.gaps.has(gap) and not lines.has(gap.line))
    })
    and left.tasks.size == written.tasks.size
    and (every id, task in written.tasks {
      kept = left.tasks[id]
      if lines.has(task.line) {
        (kept.from, kept.to, kept.line) == (task.from, task.to, task.line)
          and kept.shortest == 0
          and kept.longest is none
      } else {
        kept == task
      }
    })
    and every line: Int { left.waives(line) == lines.has(line) }
}

// Returns the conflict that a defeated procedure would have if its waived tasks' lines were blank.
// Fails if it would then have a plan.
pub fn conflict_if_blank(procedure: Procedure, steps: [Step]) -> Conflict {
  claim is_hopeless(procedure)
  claim if succeeds { not result.culprits.has_waived_task() }

  blank = Procedure { ..procedure, tasks: procedure.tasks.filter(task => not task.is_waived()) }
  blank_steps = conflict.defeat(blank)
    else fail Refusal { found: conflict.isolate(procedure, steps) }
  conflict.isolate(blank, blank_steps)
}
