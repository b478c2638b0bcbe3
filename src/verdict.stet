// Decides whether a procedure has a plan or a conflict. The first answer and every later one come
// from here.
import ./audit { CheckedPlan }
import ./conflict { Conflict }
import ./plan { Entry }
import ./procedure { Procedure }
import ./source { is_as_written, is_as_written_unless_waived }
import ./strategy { is_hopeless }
import ./tightening
import ./waiver

pub type Verdict = controllable(CheckedPlan) | defeated(Conflict)

// `amend` may add to a plan before it's checked. Fails with a Refusal if only a waived task stands
// in the way of a plan.
pub fn reach(procedure: Procedure, amend: fn(take List<Entry>) -> List<Entry>) -> Verdict {
  // A plan is only given once it has passed its check against this very procedure.
  claim if succeeds and result is :controllable(checked) { identical(checked.procedure, procedure) }
  claim if fails or result is :defeated(_) { is_hopeless(procedure) }

  // A conflict's lines are the procedure's own.
  claim if succeeds and result is :defeated(found) {
    identical(found.culprits.statements, procedure.statements)
      and if is_as_written_unless_waived(procedure) { is_as_written(found.culprits) }
  }

  bounds = tightening.tighten(procedure) catch e {
    if procedure.has_waived_task() {
      return :defeated(waiver.conflict_if_blank(procedure, e.steps))
    }

    return :defeated(conflict.isolate(procedure, e.steps))
  }

  entries = amend(plan.make(procedure, bounds))
  :controllable(audit.check(procedure, entries) else panic("a plan failed its check"))
}
