import ./planning { crowded_procedure, entries_for }
import ./printout { Line, between, first_printout, task_as_written }
import ./samples

// The proofs are about a plan's entries, so this is what ties them to the text.
test "the text says just what the entries do, and shows each task's whole range" {
  set_time_limit(120s)
  for seed in 0..1_000 {
    procedure = crowded_procedure(samples.tied_source(seed))
    printout = first_printout(procedure) else panic("only gaps that leave a plan were kept")
    for entry in entries_for(procedure) else [] {
      expect printout.windows[entry.event] == (entry.earliest, entry.latest)
      var expected = meaning(:after(start, entry.earliest, entry.latest))
      if entry.timing is :chosen(instructions) {
        expected.append(instructions.flat_map(instruction => meaning(instruction)))
      }

      expect printout.lines[entry.event] == expected
      expect printout.tasks[entry.event] == task_as_written(procedure, entry.event)
    }
  }
}

fn meaning(instruction: Instruction) -> List<Line> {
  match instruction {
    :after(anchor, least, none) => [:not_before(anchor, least)]
    :after(anchor, least, some(most)) => between(anchor, least, most)
    :within(anchor, most) => [:not_after(anchor, most)]
    :wait(task, minutes) => [:either(task.to, task.from, minutes)]
  }
}
