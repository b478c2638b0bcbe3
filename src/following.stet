// What it means for staff to follow a plan. Only claims use this.
import ./plan { Instruction }
import ./procedure { Event }
import ./strategy { Run }

// Returns whether the instruction says, at this minute, that it's too soon to act.
pub spec fn holds_back(instruction: Instruction, run: Run, now: Int) -> Bool {
  match instruction {
    :after(anchor, least, _) => now < run.time(anchor) + least
    :within(_, _) => false
    :wait(task, minutes) => now < run.time(task.to) and now < run.time(task.from) + minutes
  }
}

// Returns whether the instruction says, at this minute, that the next would be too late.
pub spec fn is_due(instruction: Instruction, run: Run, now: Int) -> Bool {
  match instruction {
    :after(anchor, _, some(most)) | :within(anchor, most) => now >= run.time(anchor) + most
    :after(_, _, none) | :wait(_, _) => false
  }
}

// Returns whether the runs can't be told apart by what has happened up to this minute.
pub spec fn look_alike(run: Run, other: Run, now: Int) -> Bool {
  every event: Event {
    run.time(event) == other.time(event) or min(run.time(event), other.time(event)) > now
  }
}

// What an instruction tells staff depends only on what has happened. So it can't depend on the
// length of a task that hasn't finished.
pub proof fn needs_no_foresight(instruction: Instruction, run: Run, other: Run, now: Int) {
  require look_alike(run, other, now)
  claim holds_back(instruction, run, now) == holds_back(instruction, other, now)
  claim is_due(instruction, run, now) == is_due(instruction, other, now)
}
