// What it means for staff to succeed without foresight. Only claims use this.
import ./procedure { Event, Gap, Procedure, Task, start }

// The minute of each event, in one way that the procedure may go.
pub spec data Run { times: List<Int> }

// A strategy is known by the runs that it leads to, as the observed tasks' lengths vary. It has
// to be spec data: a list in code has at most 2^48 items, which is too few runs for 49 tasks.
pub spec data Strategy { runs: List<Run> }

pub spec fn Run.time(self, event: Event) -> Int { @times.get(event) else 0 }

pub spec fn Run.length(self, task: Task) -> Int { @time(task.to) - @time(task.from) }

pub spec fn Run.meets(self, gap: Gap) -> Bool {
  length = @time(gap.to) - @time(gap.from)
  length >= gap.least and (if gap.most is some(most) { length <= most } else { true })
}

pub spec fn Run.is_in_range(self, task: Task) -> Bool {
  length = @length(task)
  length >= task.shortest and (if task.longest is some(longest) { length <= longest } else { true })
}

pub spec fn Run.succeeds_at(self, procedure: Procedure) -> Bool {
  (every event in 0..procedure.names.size { @time(event) >= @time(start) })
    and (every gap in procedure.gaps { @meets(gap) })
    and (every task in procedure.tasks { @is_in_range(task) })
}

// Two runs in which only this task's length differs can't differ until it ends in one of them.
pub spec fn Run.is_variant(self, other: Run, procedure: Procedure, task: Task) -> Bool {
  first_end = min(@time(task.to), other.time(task.to))
  (every rest in procedure.tasks { rest.to == task.to or @length(rest) == other.length(rest) })
    and @time(task.from) == other.time(task.from)
    and every event: Event {
      @time(event) == other.time(event) or min(@time(event), other.time(event)) >= first_end
    }
}

// Returns whether the strategy has an answer if, in this run, the task had another length.
pub spec fn Strategy.copes(self, procedure: Procedure, run: Run, task: Task, length: Int) -> Bool {
  any other in @runs {
    other.length(task) == length and run.is_variant(other, procedure, task)
  }
}

// This only asks about each task's two extremes, or if it has no longest, one very long time.
// Whatever defeats these strategies therefore also defeats those that cope with every length.
pub spec fn Strategy.always_succeeds(self, procedure: Procedure) -> Bool {
  @runs.size > 0 and (every run in @runs { run.succeeds_at(procedure) }) and every run in @runs {
    every task in procedure.tasks {
      @copes(procedure, run, task, task.shortest)
        and @copes(procedure, run, task, task.slow_length())
    }
  }
}

pub spec fn is_hopeless(procedure: Procedure) -> Bool {
  every strategy: Strategy { not strategy.always_succeeds(procedure) }
}

// The definition can be met, so being hopeless means something. Here staff act in the very minute
// in which a task ends, whether or not it's waived.
pub proof fn reacting_is_a_strategy(procedure: Procedure, task: Task) {
  require procedure.names.size == 3
  require procedure.tasks == [task], task.from == 0, task.to == 1
  require procedure.gaps == [Gap { from: 1, to: 2, least: 0, most: 0, line: 2 }]
  claim not is_hopeless(procedure)

  early = Run { times: [0, task.shortest, task.shortest] }
  late = Run { times: [0, task.slow_length(), task.slow_length()] }
  prove Strategy { runs: [early, late] }.always_succeeds(procedure)
}
