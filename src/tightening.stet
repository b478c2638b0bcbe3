// Decides whether a procedure is dynamically controllable, by applying the rules in argument.stet
// until they add nothing or reach something impossible.
import ./argument { Fact, Reason, Step, StepId, TaskId }
import ./procedure { Event, Procedure, start }

// The steps end with an impossible fact. They include some that it doesn't rest on.
pub data Defeated { steps: List<Step> }

// The total of the tightest chain of facts between two events, and that chain's first link. The
// chain from an event to itself has no links, and nor has an event's wait for a waived task's end.
type Bound { at_most: Int, first_link: StepId? }

// Each event has a row of bounds, with a column for each event and then one for each task. A task's
// column holds the bounds on its beginning that suppose it to be slow, which are the waits.
pub type Bounds { procedure: read Procedure, steps: List<Step>, rows: List<List<Bound?>> }

// Fails with Defeated if no strategy always succeeds.
pub fn tighten(procedure: Procedure) -> Bounds {
  var bounds = Bounds.new(procedure)
  bounds.add_given_facts()
  loop {
    known = bounds.steps.size
    for id in bounds.tasks_from_last() {
      bounds.allow_for_slow_end(id)
      bounds.allow_for_early_end(id)
    }

    if bounds.steps.size == known { break }
  }

  bounds.wait_for_waived_tasks()

  // The rules reach something impossible whenever a range would be narrowed. This doesn't rely on
  // it.
  if not bounds.keeps_observed_ranges() { panic("an observed range was narrowed") }
  bounds
}

// Returns how long `to` may be after `from` at the most, or none if there's no limit.
pub fn Bounds.at_most(self, from: Event, to: Event) -> Int? { @rows[from][to]?.at_most }

// Returns how long after the task begins the event has to wait, unless the task ends sooner.
pub fn Bounds.wait(self, event: Event, id: TaskId) -> Int? {
  -(try @rows[event][@task_column(id)]).at_most
}

fn Bounds.keeps_observed_ranges(self) -> Bool {
  @procedure.tasks.all(
    task => @at_most(task.from, task.to) == task.longest
      and @at_most(task.to, task.from) == -task.shortest
  )
}

fn Bounds.new(procedure: Procedure) -> Bounds {
  var rows = List<List<Bound?>>()
  for event in 0..procedure.names.size {
    var row = List<Bound?>.filled(procedure.names.size + procedure.tasks.size, none)
    row[event] = Bound { at_most: 0, first_link: none }
    rows.push(row)
  }

  Bounds { procedure, steps: [], rows }
}

fn Bounds.task_column(self, id: TaskId) -> Int { @rows.size + id }

fn Bounds.column(self, fact: Fact) -> Int {
  if fact.slow_task is some(id) { @task_column(id) } else { fact.to }
}

fn Bounds.add_given_facts(edit self) {
  for id in 0..@procedure.tasks.size {
    @add(:task_shortest(id))
    if not @procedure.tasks[id].is_waived() { @add(:task_longest(id)) }
    @add(:task_is_slow(id))
  }

  for id in 0..@procedure.gaps.size {
    @add(:gap_least(id))
    if @procedure.gaps[id].most is not none { @add(:gap_most(id)) }
  }

  for event in 0..@rows.size { @add(:after_start(event)) }
}

// Any order gives the same bounds. In this one, a deadline passes back through a whole run of tasks
// in one round.
fn Bounds.tasks_from_last(self) -> List<TaskId> {
  List<TaskId>
    .filled_by(@procedure.tasks.size, id => id)
    .sorted_by(
      id => @at_most(@procedure.tasks[id].to, start) else panic("nothing happens before the start")
    )
}

fn Bounds.allow_for_slow_end(edit self, id: TaskId) {
  column = @task_column(id)
  beginning = @procedure.tasks[id].from
  if @fact_at(beginning, column) is some(own_wait) and own_wait.is_impossible() {
    @give_up(@links(beginning, column))
  }

  for event in 0..@rows.size {
    premise = @fact_at(event, column) else continue
    if argument.allowing_slow_end(@procedure, premise) is some(fact) and @is_tighter(fact) {
      @add(:may_be_slow(@join(@links(event, column))))
    }
  }
}

fn Bounds.allow_for_early_end(edit self, id: TaskId) {
  end = @procedure.tasks[id].to
  for column in 0..@rows[end].size {
    premise = @fact_at(end, column) else continue
    if argument.allowing_early_end(@procedure, id, premise) is some(fact) and @is_tighter(fact) {
      @add(:may_end_early(id, @join(@links(end, column))))
    }
  }
}

// A wait for a waived task never runs out, so the event can't come before that task's end. The
// rules have already drawn all that follows from the wait, so no argument needs a step for this.
fn Bounds.wait_for_waived_tasks(edit self) {
  for id, task in @procedure.tasks {
    if not task.is_waived() { continue }
    for event in 0..@rows.size {
      follows_end = Fact { from: event, to: task.to, at_most: 0 }
      if @wait(event, id) is none or not @is_tighter(follows_end) { continue }
      if @contradicts(follows_end) { panic("a wait for a waived task brought a defeat") }
      @spread(follows_end, none)
    }
  }
}

fn Bounds.fact_at(self, from: Event, column: Int) -> Fact? {
  at_most = (try @rows[from][column]).at_most
  if column < @rows.size { return Fact { from, to: column, at_most } }
  id = column - @rows.size
  Fact { from, to: @procedure.tasks[id].from, at_most, slow_task: id }
}

fn beats(at_most: Int, bound: Bound?) -> Bool {
  if bound is some(known) { at_most < known.at_most } else { true }
}

fn Bounds.is_tighter(self, fact: Fact) -> Bool {
  beats(fact.at_most, @rows[fact.from][@column(fact)])
}

// Returns whether the fact and the bound the other way would put an event before itself.
fn Bounds.contradicts(self, fact: Fact) -> Bool {
  fact.slow_task is none and @at_most(fact.to, fact.from) is some(back) and fact.at_most + back < 0
}

// Returns the chain of facts that adds up to a bound.
fn Bounds.links(self, from: Event, column: Int) -> List<StepId> {
  var links = List<StepId>(), reached: Int = from
  while reached != column {
    link = @rows[reached][column]?.first_link else panic("a bound's chain reaches its column")
    links.push(link)
    reached = @column(@steps[link].fact)
  }

  links
}

fn Bounds.step_for(self, take reason: Reason) -> Step {
  fact = argument.conclusion(@procedure, @steps, reason) else panic("a rule was misapplied")
  Step { fact, reason }
}

// Returns a step that states a chain's total.
fn Bounds.join(edit self, take links: List<StepId>) -> StepId {
  if links is [only] { return only }
  @steps.push(@step_for(:chain(links)))
  @steps.size - 1
}

fn Bounds.give_up(edit self, take cycle: List<StepId>) {
  @steps.push(@step_for(:chain(cycle)))
  fail Defeated { steps: @steps }
}

// Adds what follows by this reason, unless it's already known.
fn Bounds.add(edit self, take reason: Reason) {
  step = @step_for(reason)
  fact = step.fact
  if not @is_tighter(fact) { return }
  link = @steps.size
  @steps.push(step)
  if fact.is_impossible() { fail Defeated { steps: @steps } }
  if @contradicts(fact) { @give_up([link] + @links(fact.to, fact.from)) }
  @spread(fact, link)
}

// Tightens each bound that a chain through the new fact beats. That can only happen in a row that
// gains on the fact's end, and in a column that the fact's own row gains on. It's the hot
// loop, so it's inline, as `gains` is.
inline fn Bounds.spread(edit self, fact: Fact, link: StepId?) {
  end = @column(fact)
  gains = @gains(fact)
  for edit row in @rows {
    before = row[fact.from] else continue
    if not beats(before.at_most + fact.at_most, row[end]) { continue }
    first_link = before.first_link else link
    for (column, onward) in gains {
      at_most = before.at_most + onward
      if beats(at_most, row[column]) { row[column] = Bound { at_most, first_link } }
    }
  }
}

// Returns the columns in a new fact's own row that it tightens, and their new bounds.
inline fn Bounds.gains(self, fact: Fact) -> List<(Int, Int)> {
  // No chain goes on from a fact that supposes a slow task.
  if fact.slow_task is not none { return [(@column(fact), fact.at_most)] }
  var gains = List<(Int, Int)>()
  for column, onward in @rows[fact.to] {
    at_most = fact.at_most + (onward else continue).at_most
    if beats(at_most, @rows[fact.from][column]) { gains.push((column, at_most)) }
  }

  gains
}
