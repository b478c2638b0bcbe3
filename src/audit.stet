// Checks a plan just before it's printed. It reads only the procedure and the plan's own windows
// and instructions, so it doesn't rely on the tightening, or on which instructions were left out.
import ./following { suits_every_length }
import ./plan { Entry }
import ./procedure { Procedure }
import ./sheet { Sheet, can_be_followed, covers }

pub type CheckedPlan { pub readonly procedure: read Procedure, pub readonly entries: [Entry] }
  // Every event is listed once, and each observed task is shown with the procedure's own range.
  claim covers(@procedure, @entries)
  // No range is narrowed: whatever time each task takes, there's a way to follow the plan.
  claim suits_every_length(@procedure, @entries)

// Returns none if the plan can't be shown to be right.
pub fn check(procedure: Procedure, entries: [Entry]) -> CheckedPlan? {
  claim if result is some(checked) {
    identical(checked.procedure, procedure) and checked.entries == entries
  }

  sheet = try Sheet.of(procedure, entries)
  proof can_be_followed(sheet)
  CheckedPlan { procedure, entries }
}
