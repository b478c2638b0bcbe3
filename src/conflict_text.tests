// Checks the steps under "Why" as a reader would, from their words and the lines that are quoted.
import ./procedure { Event, start }
import ./samples { named }
import ./tightening

fn number(word: Str) -> Int {
  Int(word.trim_suffix(",").trim_suffix(":").parse_digits(10) else panic("{word} isn't a number"))
}

fn read_fact(procedure: Procedure, words: [Str]) -> Fact {
  match words {
    ["if", from, "->", to, "takes", "its", "longest,", ..] => {
      id = procedure.tasks.find_where(
        task => task.from == named(procedure, from) and task.to == named(procedure, to)
      )
      expect id is not none
      Fact { ..read_fact(procedure, words[7..]), slow_task: id }
    }
    [later, "is", "at", "least", n, _, "after", earlier] => Fact {
      from: named(procedure, later),
      to: named(procedure, if earlier == "itself" { later } else { earlier }),
      at_most: -number(n),
    }
    [later, "isn't", "before", earlier] => Fact {
      from: named(procedure, later),
      to: named(procedure, earlier),
      at_most: 0,
    }
    [later, "is", "at", "most", n, _, "after", earlier] => Fact {
      from: named(procedure, earlier),
      to: named(procedure, later),
      at_most: number(n),
    }
    else => panic("{words} isn't a fact")
  }
}

fn is_on_line(fact: Fact, procedure: Procedure, line: Int) -> Bool {
  if fact.slow_task is some(id) {
    task = procedure.tasks[id]
    return task.line == line and is_end_of_range(fact, task.from, task.to, task.slow_length(), none)
  }

  procedure.gaps.any(
    gap => gap.line == line and is_end_of_range(fact, gap.from, gap.to, gap.least, gap.most)
  )
    or procedure.tasks.any(
      task => task.line == line
        and is_end_of_range(fact, task.from, task.to, task.shortest, task.slow_length())
    )
}

fn is_end_of_range(fact: Fact, from: Event, to: Event, least: Int, most: Int?) -> Bool {
  (fact.from == to and fact.to == from and fact.at_most == -least)
    or (fact.from == from and fact.to == to and fact.at_most == most)
}

fn follows_from(fact: Fact, words: [Str], procedure: Procedure, earlier: [Fact]) -> Bool {
  match words {
    ["nothing", "comes", "before", "the", "start"] => fact.to == start and fact.at_most == 0
    ["line", line] => is_on_line(fact, procedure, number(line))
    ["from", step, end, "can't", "be", "foreseen,", "and", "may", "take", "only", n, _] => {
      premise = earlier[number(step) - 1]
      task = procedure.task_ending_at(named(procedure, end)) else return false
      premise.from == task.to
        and number(n) == task.shortest
        and task.shortest < task.slow_length()
        and fact == Fact { ..premise, from: task.from, at_most: premise.at_most + number(n) }
    }
    ["from", step, "staff", "can't", "know", ..] => {
      premise = earlier[number(step) - 1]
      task = procedure.tasks[premise.slow_task else return false]
      fact == Fact { ..premise, at_most: max(premise.at_most, -task.shortest), slow_task: none }
    }
    ["from", _, ..] => {
      links = words[1..].map(step => earlier[number(step) - 1])
      total = links.sum(link => link.at_most)
      (every at in 1..links.size { links[at].from == links[at - 1].to })
        and fact == Fact { ..links[links.size - 1], from: links[0].from, at_most: total }
    }
    else => false
  }
}

test "each step under Why follows from what it cites, and the last is impossible" {
  set_time_limit(120s)
  var with_several_tasks = 0
  for seed in 0..3_000 {
    procedure = samples.parsed(samples.tied_source(seed))
    _ = tightening.tighten(procedure) catch e {
      found = conflict.isolate(procedure, e.steps)
      check_steps(render_first(found), found.culprits)
      if found.culprits.tasks.size > 1 { with_several_tasks += 1 }
    }
  }

  expect with_several_tasks > 100
}

fn check_steps(text: Str, culprits: Procedure) {
  var facts = List<Fact>()
  lines = (text.cut_text("\nWhy:\n").1 else panic("{text} has no steps")).lines()
  for at, line in lines {
    (sentence, some(cited)) =
      line.trim_suffix(")").cut_text(" (") else panic("{line} cites nothing")
    words = sentence.trim_suffix(", which is impossible").words().list()
    fact = read_fact(culprits, words[1..])
    is_last = at == lines.size - 1
    expect words[0] == "{at + 1}."
    expect (text, line, follows_from(fact, cited.words().list(), culprits, facts))
      == (text, line, true)
    expect fact.is_impossible() == is_last and sentence.ends_with("impossible") == is_last
    facts.push(fact)
  }
}
