// Shows that the runs and commands which `unfold` claims to give meet the claims on a Timeline.
part of timeline

spec fn has_run_at(spans: [Span], id: Int, second: Int) -> Bool {
  any each in spans {
    each.launch.id == id and each.launch.start <= second <= each.last_second
  }
}

// `spans` has each of these runs' parents, running when it starts them.
spec fn has_parents(spans: [Span], children: [Span]) -> Bool {
  every child in children {
    if child.launch.parent is some(parent) {
      parent < child.launch.id and any each in spans {
        each.launch.id == parent and each.launch.start <= child.launch.start <= each.last_second
      }
    }
  }
}

// `spans` has the caller of each of these runs that's awaited, counting for as long as it does.
spec fn have_callers(spans: [Span], children: [Span]) -> Bool {
  every child in children {
    if child.launch.is_awaited {
      child.launch.parent is some(parent) and any each in spans {
        each.launch.id == parent and child.last_second <= each.last_second
      }
    }
  }
}

spec fn count_until_they_end(spans: [Span]) -> Bool {
  every each in spans {
    max(each.launch.start, each.end - 1) <= each.last_second <= each.end
  }
}

spec fn are_well_formed(spans: [Span], commands: [Sent]) -> Bool {
  every command in commands {
    has_run_at(spans, command.run, command.at) and (command.kind == :use or command.seconds == 1)
  }
}

spec fn counts_from(spans: [Span], first: Int) -> Bool {
  every i, each in spans { each.launch.id == first + i }
}

// `spans` is any list that has the run and all that these steps of it start.
proof fn steps_form_trees(
  library: Library,
  launch: Launch,
  list: [Step],
  levels: Int,
  spans: [Span],
) {
  decreases (max(levels, 0), list.size)
  require any each in spans {
    each.launch == launch
      and launch.start + length(library, list, levels) <= each.end
      and launch.start + last_second_of(library, list, levels) <= each.last_second
  }

  require every each in spans_started_by(library, launch, list, levels) { spans.has(each) }
  claim counts_from(spans_started_by(library, launch, list, levels), launch.id + 1)
  claim has_parents(spans, spans_started_by(library, launch, list, levels))
  claim have_callers(spans, spans_started_by(library, launch, list, levels))
  claim count_until_they_end(spans_started_by(library, launch, list, levels))
  claim are_well_formed(spans, sent_by(library, launch, list, levels))

  if levels > 0 and list.last() is some(last) {
    earlier = list[..list.size - 1]
    steps_form_trees(library, launch, earlier, levels, spans)
    if last.action.value is :call(target) | :start(target) {
      child = launch_by_step(library, launch, earlier, last, target.routine, levels)
      steps_form_trees(library, child, steps_of(library, target.routine), levels - 1, spans)
    }
  }
}

proof fn calls_form_trees(library: Library, calls: [Call], spans: [Span]) {
  require every each in spans_of_plan(library, calls) { spans.has(each) }
  claim counts_from(spans_of_plan(library, calls), 0)
  claim has_parents(spans, spans_of_plan(library, calls))
  claim have_callers(spans, spans_of_plan(library, calls))
  claim count_until_they_end(spans_of_plan(library, calls))
  claim are_well_formed(spans, sent_by_plan(library, calls))

  if calls.last() is some(last) {
    earlier = calls[..calls.size - 1]
    calls_form_trees(library, earlier, spans)
    launch = launch_by_plan(library, earlier, last)
    steps_form_trees(library, launch, steps_of(library, last.routine), max_nesting, spans)
  }
}

proof fn forms_trees(library: Library, calls: [Call], runs: [Run], commands: [Command]) {
  require runs.map(run => span(run)) == spans_of_plan(library, calls)
  require commands.map(command => sent(command)) == sent_by_plan(library, calls)
  claim every id, run in runs { run.id == id }
  claim every run in runs {
    if run.parent is some(parent) { parent < run.id and counts_in(runs, parent, run.start) }
  }

  claim every run in runs { max(run.start, run.end - 1) <= run.last_second <= run.end }
  claim every run in runs {
    if run.is_awaited {
      run.parent is some(parent) and counts_in(runs, parent, run.last_second)
    }
  }

  claim every command in commands { counts_in(runs, command.run, command.at) }
  claim every command in commands { command.kind == :use or command.seconds == 1 }

  calls_form_trees(library, calls, spans_of_plan(library, calls))
}
