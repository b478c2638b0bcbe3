// Shows that no limit can be the first to be missed.
part of never_stuck

spec fn due_at(limit: Limit, run: Run) -> Int { run.time(limit.from) + limit.at_most }

spec fn level(levels: [Size], event: Int) -> Int { levels.get(event) else 0 }

spec fn is_due_before(first: Limit, second: Limit, run: Run, levels: [Size]) -> Bool {
  due_at(first, run) < due_at(second, run)
    or (due_at(first, run) == due_at(second, run)
      and level(levels, first.to) < level(levels, second.to))
}

spec fn earlier_are_kept(run: Run, due: [Limit], levels: [Size], limit: Limit) -> Bool {
  every other in due {
    if is_due_before(other, limit, run, levels) { other.is_kept(run) }
  }
}

spec fn is_kept_in_turn(sheet: Sheet, due: [Limit], levels: [Size], limit: Limit) -> Bool {
  every run: Run {
    if sheet.is_followed(run) and earlier_are_kept(run, due, levels, limit) { limit.is_kept(run) }
  }
}

// An event's time, or if it hasn't happened when the limit falls due, the next turn that it gets.
spec fn time_so_far(run: Run, levels: [Size], limit: Limit, event: Int) -> Int {
  has_had_its_turn = level(levels, event) < level(levels, limit.to)
  min(run.time(event), due_at(limit, run) + if has_had_its_turn { 1 } else { 0 })
}

spec fn cut_off(run: Run, levels: [Size], limit: Limit) -> Run {
  claim every event in 0..levels.size {
    result.time(event) == time_so_far(run, levels, limit, event)
  }

  Run { times: range_list(0, levels.size).map(event => time_so_far(run, levels, limit, event)) }
}

spec fn View.holds(self, run: Run, limit: Limit) -> Bool {
  @sheet.is_never_early(run)
    and leads_forward(limit, @levels)
    and @past.from == limit.from
    and @past.holds(run)
    and @to_come.from == limit.from
    and @to_come.bounds.size == @levels.size
    and @to_come.holds(cut_off(run, @levels, limit))
}

proof fn cut_off_keeps_all(run: Run, due: [Limit], levels: [Size], limit: Limit) {
  require every other in due { leads_forward(other, levels) }
  require earlier_are_kept(run, due, levels, limit)
  claim all_kept(due, cut_off(run, levels, limit))
}

proof fn none_is_first_missed(sheet: Sheet, run: Run, due: [Limit], levels: [Size], limit: Limit) {
  require sheet.is_followed(run), levels.size == sheet.lines.size, due.has(limit)
  require every other in due {
    leads_forward(other, levels) and is_kept_in_turn(sheet, due, levels, other)
  }

  claim limit.is_kept(run)
  decreases (max(due_at(limit, run), 0), level(levels, limit.to))

  prove every other in due {
    if is_due_before(other, limit, run, levels) { other.is_kept(run) }
  } by {
    nothing_precedes_the_start(sheet, run, other.from)
    none_is_first_missed(sheet, run, due, levels, other)
  }
}
