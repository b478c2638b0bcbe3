// The rules for tightening a procedure's constraints. They are Morris and Muscettola's, from
// "Temporal Dynamic Controllability Revisited" (2005), whose names for them are in parentheses.
import ./procedure { Event, Procedure, start }
import ./strategy { Run, Strategy, is_hopeless }

// A position in `Procedure.tasks`.
pub type TaskId = Size

// Every strategy that always succeeds has `to` happen at most `at_most` minutes after `from`. With
// a `slow_task`, that's only said of the runs in which that task takes its longest.
pub data Fact { from: Event, to: Event, at_most: Int, slow_task: TaskId? = none }

// A position in a list of steps.
pub type StepId = Size

pub type Reason =
  | after_start(Event)
  | gap_least(Size)
  | gap_most(Size)
  | task_shortest(TaskId)
  | task_longest(TaskId)
  // The task is supposed to take its longest (an upper-case edge).
  | task_is_slow(TaskId)
  // Earlier facts are joined end to end (the no-case and upper-case rules).
  | chain(List<StepId>)
  // What has to happen before a task ends is settled without knowing its length, so it has to suit
  // the shortest (the lower-case and cross-case rules).
  | may_end_early(TaskId, StepId)
  // Until a task could have ended, staff have to act as if it's slow (label removal).
  | may_be_slow(StepId)

pub data Step { fact: Fact, reason: Reason }

spec fn Fact.holds_in(self, procedure: Procedure, run: Run) -> Bool {
  is_kept = run.time(@to) - run.time(@from) <= @at_most
  id = @slow_task else return is_kept
  procedure.tasks.get(id) is some(task) and (is_kept or run.length(task) != task.slow_length())
}

spec fn Fact.holds(self, procedure: Procedure, strategy: Strategy) -> Bool {
  every run in strategy.runs { @holds_in(procedure, run) }
}

spec fn all_hold(steps: [Step], procedure: Procedure, strategy: Strategy) -> Bool {
  every step in steps { step.fact.holds(procedure, strategy) }
}

// Returns what follows by this reason, or none if it doesn't apply.
pub fn conclusion(procedure: Procedure, earlier: [Step], reason: Reason) -> Fact? {
  claim every strategy: Strategy {
    if result is some(fact)
        and strategy.always_succeeds(procedure)
        and all_hold(earlier, procedure, strategy) {
      fact.holds(procedure, strategy)
    }
  }

  match reason {
    :after_start(event) => if event < procedure.names.size {
      Fact { from: event, to: start, at_most: 0 }
    } else {
      none
    }
    :gap_least(id) => {
      gap = try procedure.gaps.get(id)
      Fact { from: gap.to, to: gap.from, at_most: -gap.least }
    }
    :gap_most(id) => {
      gap = try procedure.gaps.get(id)
      Fact { from: gap.from, to: gap.to, at_most: try gap.most }
    }
    :task_shortest(id) => {
      task = try procedure.tasks.get(id)
      Fact { from: task.to, to: task.from, at_most: -task.shortest }
    }
    :task_longest(id) => {
      task = try procedure.tasks.get(id)
      Fact { from: task.from, to: task.to, at_most: try task.longest }
    }
    :task_is_slow(id) => {
      task = try procedure.tasks.get(id)
      Fact { from: task.to, to: task.from, at_most: -task.slow_length(), slow_task: id }
    }
    :chain(links) => joined(earlier, links)
    :may_end_early(id, premise) =>
      allowing_early_end(procedure, id, (try earlier.get(premise)).fact)
    :may_be_slow(premise) => allowing_slow_end(procedure, (try earlier.get(premise)).fact)
  }
}

fn joined(earlier: [Step], links: [StepId]) -> Fact? {
  claim every procedure: Procedure, strategy: Strategy {
    if result is some(fact) and all_hold(earlier, procedure, strategy) {
      fact.holds(procedure, strategy)
    }
  }

  var sum = (try earlier.get(try links.first())).fact
  for link in links[1..] {
    next = (try earlier.get(link)).fact
    if next.from != sum.to or sum.slow_task is not none { return none }
    sum = Fact { ..next, from: sum.from, at_most: sum.at_most + next.at_most }
  }

  sum
}

pub fn allowing_early_end(procedure: Procedure, id: TaskId, premise: Fact) -> Fact? {
  claim every strategy: Strategy {
    if result is some(fact)
        and strategy.always_succeeds(procedure)
        and premise.holds(procedure, strategy) {
      fact.holds(procedure, strategy)
    }
  }

  task = try procedure.tasks.get(id)

  // At 0 there's no need for foresight, since staff can react within the minute.
  if premise.from != task.to or premise.at_most >= 0 { return none }

  // A task can't be supposed to be slow and to end early.
  if premise.slow_task is some(slow) and (try procedure.tasks.get(slow)).to == task.to {
    return none
  }

  Fact { ..premise, from: task.from, at_most: task.shortest + premise.at_most }
}

pub fn allowing_slow_end(procedure: Procedure, premise: Fact) -> Fact? {
  claim every strategy: Strategy {
    if result is some(fact)
        and strategy.always_succeeds(procedure)
        and premise.holds(procedure, strategy) {
      fact.holds(procedure, strategy)
    }
  }

  task = try procedure.tasks.get(try premise.slow_task)
  if premise.to != task.from { return none }
  Fact { from: premise.from, to: premise.to, at_most: max(premise.at_most, -task.shortest) }
}

// Returns whether an event would have to come before itself.
pub fn Fact.is_impossible(self) -> Bool { @from == @to and @at_most < 0 }

// Returns whether each step follows from those before it, and the last is impossible.
pub fn refutes(procedure: Procedure, steps: [Step]) -> Bool {
  claim if result { is_hopeless(procedure) }

  for at, step in steps {
    invariant every strategy: Strategy {
      if strategy.always_succeeds(procedure) { all_hold(steps[..at], procedure, strategy) }
    }

    if conclusion(procedure, steps[..at], step.reason) != step.fact { return false }
  }

  steps.last() is some(last) and last.fact.is_impossible()
}
