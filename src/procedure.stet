// A procedure: its events, the gaps that have to hold between them, and the tasks that staff can
// only observe.

// An event's position in `Procedure.names`.
pub type Event = Size

// The event that begins the procedure. It happens at minute 0, and nothing happens before it.
pub const start: Event = 0

// This is some 1,900 years. It leaves room to add up long chains of gaps.
pub const max_minutes = 999_999_999

pub type Minutes = Int where 0 <= it <= max_minutes
pub type SignedMinutes = Int where -max_minutes <= it <= max_minutes

// Staff have to keep the time from `from` to `to` between `least` and `most`. Chosen durations and
// deadlines are gaps too, since they ask the same of staff.
pub data Gap { from: Event, to: Event, least: SignedMinutes, most: SignedMinutes?, line: Int }

// A task begins at `from` and ends at `to`. Staff have no say in how long it takes, and only learn
// that when it ends. Only a task whose range is waived has no `longest`.
pub data Task { from: Event, to: Event, shortest: Minutes, longest: Minutes?, line: Int }
  where shortest <= (longest else shortest)

pub fn Task.takes_no_time(self) -> Bool { @longest == 0 }

// A waived task loses its range, but staff still only observe its end. It shows in three places:
//
// - Its line is in `Procedure.waivers`, as a waived gap's is. That only affects the wording.
// - It stays in `Procedure.tasks`, with a `shortest` of 0 and no `longest`. This is what it means,
//   and what a plan is checked against. `waiver.apply` makes both of these.
// - The rules in argument.stet need a length for a slow task, so there it takes `ages`.
//
// `ages` can't give a wrong answer. Staff have to cope with every length, so lines that defeat them
// at that one really are hopeless, and a plan's check never uses it.
//
// Nor is it printed. It only gets into facts that suppose the task to be slow. A plan leaves out
// those waits, and has the event follow the task's end instead. A conflict that has a waived task
// is a refusal, which shows no argument.
pub fn Task.is_waived(self) -> Bool { @longest is none }

// Returns how long the task is supposed to take when it's slow.
pub fn Task.slow_length(self) -> Int { @longest else ages }

// This is longer than any chain of lines that would fit in memory, so no wait for it can run out.
const ages = 1_000_000_000_000_000_000

pub data Procedure {
  names: List<Text> = [],
  gaps: List<Gap> = [],
  tasks: List<Task> = [],
  statements: Map<Int, Text> = Map(),  // what's written on each line, for quoting it
  waivers: List<Int> = [],             // the lines that staff have set aside, in order
}

// Returns none for an event that staff control.
pub fn Procedure.task_ending_at(self, event: Event) -> Task? {
  @tasks.first_where(task => task.to == event)
}

pub fn Procedure.quote(self, line: Int) -> Text { "line {line}: {@statements[line]}" }

pub spec fn Procedure.uses_line(self, line: Int) -> Bool {
  (any gap in @gaps { gap.line == line }) or any task in @tasks { task.line == line }
}

pub spec fn Procedure.waives(self, line: Int) -> Bool { @waivers.has(line) }

pub fn Procedure.has_waived_task(self) -> Bool { @tasks.any(task => task.is_waived()) }

// Returns the lines that have a gap or a task, in order.
pub fn Procedure.lines(self) -> List<Int> {
  claim every line: Int { result.has(line) == @uses_line(line) }

  (@gaps.map(gap => gap.line) + @tasks.map(task => task.line)).sorted()
}

// Leaves out the other lines' gaps and tasks. Staff control the end of a task that's left out.
pub fn Procedure.only_lines(self, lines: Set<Int>) -> Procedure {
  Procedure {
    ..self,
    gaps: @gaps.filter(gap => lines.has(gap.line)),
    tasks: @tasks.filter(task => lines.has(task.line)),
  }
}
