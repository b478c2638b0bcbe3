// Sets aside the lines that staff waive.
import ./plan { Entry }
import ./procedure { Procedure, Waiver }

pub data Refusal { message: Text }

pub Refusal is Shown {
  fn text(self) -> Text { "--waive: {@message}" }
}

// Reads a line's number, as a conflict quotes it.
pub fn parse_line(word: Str) -> Int {
  if word.to_int() is some(line) and line >= 1 and word == "{line}" { return line }
  fail Refusal { message: "expected a line's number, such as 6, but found {word}" }
}

// Returns the procedure as if these lines were blank, with a waiver for each. Fails with the first
// that has no range or deadline.
pub fn apply(written: Procedure, lines: [Int]) -> Procedure {
  usable = Set.of(written.lines())
  for line in lines {
    if not usable.has(line) {
      fail Refusal { message: "line {line} has no range or deadline" }
    }
  }

  waived = Set.of(lines)
  waivers = waived.keys().sorted().map(line => Waiver {
    line,
    task_end: written.tasks.first_where(task => task.line == line)?.to,
  })

  Procedure { ..written.only_lines(usable.difference(waived)), waivers }
}

// A plan takes a waived task's end for an event that staff time, but a waiver gives them no say in
// it. So this fails unless the plan lets each such end come at any minute.
pub fn check_plan(entries: [Entry], procedure: Procedure) {
  for waiver in procedure.waivers {
    end = waiver.task_end else continue
    if entries.any(entry => entry.event == end and not is_free(entry)) {
      fail Refusal {
        message: "line {waiver.line} is a task that hasn't ended, and a plan without it would "
          + "have staff time {procedure.names[end]}, which they can only observe",
      }
    }
  }
}

fn is_free(entry: Entry) -> Bool {
  entry.earliest == 0 and entry.latest is none and entry.timing is :chosen([])
}
