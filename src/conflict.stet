// Narrows a defeat down to the lines that cause it.
import ./argument { Reason, Step, StepId }
import ./procedure { Procedure }
import ./strategy { is_hopeless }
import ./tightening

// Some of a procedure's gaps and tasks, and the argument that they defeat every strategy.
pub type Conflict { pub readonly culprits: Procedure, pub readonly steps: List<Step> }
  claim is_hopeless(@culprits)

// Returns a conflict that has no line to spare. `steps` are those that defeated the procedure.
pub fn isolate(procedure: Procedure, steps: [Step]) -> Conflict {
  // The culprits are the procedure's own, with no range changed.
  claim every gap in result.culprits.gaps { procedure.gaps.has(gap) }
  claim every task in result.culprits.tasks { procedure.tasks.has(task) }
  claim result.culprits.names == procedure.names
  claim identical(result.culprits.statements, procedure.statements)
  claim is_hopeless(procedure)

  // A waived task is there whichever lines are quoted, so the other lines are dropped first.
  waived = procedure.tasks.filter(task => task.is_waived()).map(task => task.line)
  unwaived = needed_among(lines_behind(procedure, steps), waived, procedure)
  culprits = procedure.only_lines(Set.of(unwaived + needed_among(waived, unwaived, procedure)))
  explanation = trimmed(defeat(culprits) else panic("a defeat's own lines are defeated"))
  if not argument.refutes(culprits, explanation) { panic("a conflict's argument is unsound") }
  Conflict { culprits, steps: explanation }
}

// Returns those of the lines that a conflict needs, besides the given ones.
fn needed_among(lines: [Int], given: [Int], procedure: Procedure) -> List<Int> {
  // The first `needed` suspects are in every conflict among them, so they stay in front.
  var suspects = lines.filter(line => not given.has(line)), needed = 0
  while needed < suspects.size {
    others = procedure.only_lines(Set.of(given + suspects[..needed] + suspects[needed + 1..]))
    if defeat(others) is some(shorter) {
      suspects = lines_behind(others, shorter).filter(line => not given.has(line))
    } else {
      needed += 1
    }
  }

  suspects
}

// Returns none if the procedure has a plan.
pub fn defeat(procedure: Procedure) -> List<Step>? {
  _ = tightening.tighten(procedure) catch e { return e.steps }
  none
}

// Returns the lines that the last step rests on, in order.
fn lines_behind(procedure: Procedure, steps: [Step]) -> List<Int> {
  Set.of(trimmed(steps).filter_map(step => line_cited(procedure, step.reason))).keys().sorted()
}

// Returns the line of the procedure that a reason takes a number from.
fn line_cited(procedure: Procedure, reason: Reason) -> Int? {
  match reason {
    :gap_least(id) | :gap_most(id) => procedure.gaps[id].line
    :task_shortest(id) | :task_longest(id) | :task_is_slow(id) | :may_end_early(id, _) =>
      procedure.tasks[id].line
    // A step that allows for a slow task rests on the one that supposed it, which cites its line.
    :after_start(_) | :chain(_) | :may_be_slow(_) => none
  }
}

// Returns just the last step and those that it rests on, each soon before its first use.
fn trimmed(steps: [Step]) -> List<Step> {
  var excerpt = Excerpt {}
  _ = excerpt.include(steps, steps.size - 1)
  take excerpt.steps
}

type Excerpt { steps: List<Step> = [], new_ids: Map<StepId, StepId> = Map() }

fn Excerpt.include(edit self, all: [Step], id: StepId) -> StepId {
  if @new_ids.get(id) is some(new_id) { return new_id }
  reason: Reason = match all[id].reason {
    :chain(links) => :chain(links.map(link => @include(all, link)))
    :may_end_early(task, premise) => :may_end_early(task, @include(all, premise))
    :may_be_slow(premise) => :may_be_slow(@include(all, premise))
    :after_start(_)
      | :gap_least(_)
      | :gap_most(_)
      | :task_shortest(_)
      | :task_longest(_)
      | :task_is_slow(_) => all[id].reason
  }

  @new_ids[id] = @steps.size
  @steps.push(Step { fact: all[id].fact, reason })
  @steps.size - 1
}
