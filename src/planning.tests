// Shortcuts through the tightening and the planner, for the tests.
import ./argument
import ./plan { Entry }
import ./procedure { Procedure }
import ./samples
import ./tightening

// A defeat has to come with a sound argument.
pub fn is_controllable(procedure: Procedure) -> Bool {
  _ = tightening.tighten(procedure) catch e {
    expect argument.refutes(procedure, e.steps)
    return false
  }

  true
}

// Returns the plan before it's checked, or none if the procedure is defeated.
pub fn entries_for(procedure: Procedure) -> List<Entry>? {
  plan.make(procedure, tightening.tighten(procedure) catch _ { return none })
}

// Tries the gaps in order, and keeps each if the procedure still fits with it.
pub fn with_gaps_that_fit(all: Procedure, fits: fn(Procedure) -> Bool) -> Procedure {
  var procedure = Procedure { ..all, gaps: [] }
  for gap in all.gaps {
    procedure.gaps.push(gap)
    if not fits(procedure) { procedure.gaps.truncate(procedure.gaps.size - 1) }
  }

  procedure
}

// Keeps each gap that leaves the procedure controllable, so that it ends up only just so.
pub fn crowded_procedure(source: Str) -> Procedure {
  with_gaps_that_fit(samples.parsed(source), is_controllable)
}
