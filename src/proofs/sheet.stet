// Shows that a sheet can be followed whatever the tasks' lengths, by building the run in which
// staff do everything as soon as they may.
part of sheet

pub proof fn lines_are_the_entries(sheet: Sheet, run: Run) {
  require is_possible(run, sheet.procedure)
  claim follows(run, sheet.procedure, sheet.entries) == sheet.is_followed(run)
  claim keeps_every_line(run, sheet.entries)
    == (sheet.is_never_early(run) and sheet.is_never_late(run))
}

pub proof fn nothing_precedes_the_start(sheet: Sheet, run: Run, event: Event) {
  require sheet.is_never_early(run), event < sheet.lines.size
  claim run.time(event) >= 0
  decreases sheet.rank(event)

  if sheet.entries.first_where(entry => entry.event == event) is some(entry) {
    match entry.timing {
      :observed(task) => nothing_precedes_the_start(sheet, run, task.from)
      :chosen(_) => {
        prove not holds_back(sheet.lines[event][0], run, run.time(event))
      }
    }
  }
}

pub proof fn can_be_followed(sheet: Sheet) {
  claim suits_every_length(sheet.procedure, sheet.entries)

  prove every lengths: List<Int> {
    if are_in_range(lengths, sheet.procedure) {
      any run: Run {
        has_lengths(run, sheet.procedure, lengths) and follows(run, sheet.procedure, sheet.entries)
      }
    }
  } by {
    prompt_run_follows(sheet, lengths)
  }
}

spec fn Sheet.rank(self, event: Int) -> Int { @ranks.get(event) else 0 }

spec fn Sheet.line_count(self, event: Int) -> Int { @lines.get(event)?.size else 0 }

// How long after the awaited event a line stops holding staff back.
spec fn delay(line: Instruction, lengths: [Int]) -> Int {
  match line {
    :after(_, least, _) => least
    :within(_, _) => 0
    :wait(task, minutes) => min(minutes, lengths.get(task.to) else 0)
  }
}

// The first minute that an event's task, or else its first `count` lines, allow.
spec fn Sheet.soonest(self, lengths: [Int], event: Int, count: Int) -> Int {
  decreases (@rank(event), max(count, 0))

  if @procedure.tasks.first_where(task => task.to == event) is some(task) {
    if @rank(task.from) >= @rank(event) { return 0 }
    return @soonest(lengths, task.from, @line_count(task.from)) + (lengths.get(event) else 0)
  }

  if count <= 0 or count > @line_count(event) { return 0 }
  others = @soonest(lengths, event, count - 1)
  line = @lines[event][count - 1]
  anchor = awaited(line) else return others
  if @rank(anchor) >= @rank(event) { return others }
  max(others, @soonest(lengths, anchor, @line_count(anchor)) + delay(line, lengths))
}

spec fn Sheet.is_prompt(self, run: Run, lengths: [Int]) -> Bool {
  every event in 0..@lines.size {
    run.time(event) == @soonest(lengths, event, @line_count(event))
  }
}

spec fn Sheet.prompt_run(self, lengths: [Int]) -> Run {
  claim @is_prompt(result, lengths)

  Run {
    times: range_list(0, @lines.size).map(event => @soonest(lengths, event, @line_count(event))),
  }
}

proof fn prompt_run_follows(sheet: Sheet, lengths: [Int]) {
  require are_in_range(lengths, sheet.procedure)
  claim has_lengths(sheet.prompt_run(lengths), sheet.procedure, lengths)
  claim follows(sheet.prompt_run(lengths), sheet.procedure, sheet.entries)

  run = sheet.prompt_run(lengths)
  tasks_take_their_lengths(sheet, run, lengths)
  prove every entry in sheet.entries { follows_lines(run, entry.event, lines_of(entry)) } by {
    if entry.timing is :chosen(_) {
      lines = sheet.lines[entry.event]
      prove every task in sheet.procedure.tasks { task.to != entry.event }
      soonest_is_first_allowed(sheet, run, lengths, entry.event, lines.size)
      prove lines[0] is :after(0, _, _)
      prove if run.time(entry.event) == 0 { holds_back(lines[0], run, -1) }
    }
  }
}

proof fn tasks_take_their_lengths(sheet: Sheet, run: Run, lengths: [Int]) {
  require are_in_range(lengths, sheet.procedure), sheet.is_prompt(run, lengths)
  claim has_lengths(run, sheet.procedure, lengths)
  claim run.time(start) == 0

  prove every task in sheet.procedure.tasks { lengths.get(task.to) == run.length(task) }
}

proof fn soonest_is_first_allowed(
  sheet: Sheet,
  run: Run,
  lengths: [Int],
  event: Event,
  count: Int,
) {
  require sheet.is_prompt(run, lengths), has_lengths(run, sheet.procedure, lengths)
  require event < sheet.lines.size, 0 <= count <= sheet.lines[event].size
  require every task in sheet.procedure.tasks { task.to != event }
  require every line in sheet.lines[event] {
    if line is :wait(task, _) { sheet.procedure.tasks.has(task) }
  }

  claim every i in 0..count {
    not holds_back(sheet.lines[event][i], run, sheet.soonest(lengths, event, count))
  }

  claim sheet.soonest(lengths, event, count) == 0 or any i in 0..count {
    holds_back(sheet.lines[event][i], run, sheet.soonest(lengths, event, count) - 1)
  }

  decreases count

  if count > 0 {
    soonest_is_first_allowed(sheet, run, lengths, event, count - 1)
  }
}
