import cli
import io
import system
import time
import zone
import ./care { Tree }
import ./days { Day, Period }
import ./files
import ./free_time { FreeTime }
import ./planner
import ./report { TreePlan }

// Prints a bonsai care calendar from the frost.csv, rules.csv, trees.csv and history.csv in FOLDER.
// If FOLDER has a time.csv, the work is fitted into that free time.
data Options {
  folder: cli.File,
  today: time.Date?,        // plan from this date, and not from the computer's
  months: days.Count = 12,  // plan this many months ahead
}

Options is cli.Cli { folder as "FOLDER", today as "--today YYYY-MM-DD" }

// The files can't be planned from (exit code 1), or the command can't be carried out (2).
type Failure = bad_data(Text) | cannot_run(Text)

fn local_today() -> time.Date {
  here = zone.local(system.time_zone()) catch e { fail Failure.cannot_run("{e}") }
  here.to_local(Clock.now()).date
}

fn read_folder(folder: Path) -> files.Contents {
  files.Contents {
    frost: io.read_text("{folder}/frost.csv"),
    rules: io.read_text("{folder}/rules.csv"),
    trees: io.read_text("{folder}/trees.csv"),
    history: io.read_text("{folder}/history.csv"),

    // A link to nothing exists, so it's unreadable and isn't taken for having no limit on time.
    time: if io.exists("{folder}/time.csv") { io.read_text("{folder}/time.csv") } else { none },
  }
}

fn plan_together(trees: [Tree], today: Day, last: Day, free: FreeTime) -> List<TreePlan> {
  // Every tree gets its own part of the plan.
  claim if succeeds {
    result.size == trees.size and every i, tree in trees {
      result[i].tree == tree
        and result[i].entries
          == planner.plan(trees, today, last, free).filter(entry => entry.tree == i)
    }
  }

  entries = planner.plan(trees, today, last, free) catch e {
    tree = trees[e.tree]
    rule = tree.rules[e.job]
    day = if rule.minutes == 0 { "clear day" } else { "clear day with enough free time" }
    fail Failure.bad_data("\"{tree.name}\" has no {day} for \"{rule.name}\" before the year 10000")
  }

  var plans = trees.map(tree => TreePlan { tree, entries: [] })
  spec all = entries
  for _at, entry in take entries {
    invariant every i, tree in trees {
      plans[i].tree == tree and plans[i].entries == all[.._at].filter(other => other.tree == i)
    }

    plans[entry.tree].entries.push(entry)
  }

  plans
}

fn plan_trees(collection: files.Collection, today: Day, last: Day) -> List<TreePlan> {
  // With time.csv, all the trees share one plan. Without it, every tree gets its own.
  claim if succeeds {
    if collection.free is some(free) {
      result == plan_together(collection.trees, today, last, free)
    } else {
      result.size == collection.trees.size and every i, tree in collection.trees {
        plan_together([tree], today, last, FreeTime {}) == [result[i]]
      }
    }
  }

  if collection.free is some(free) { return plan_together(collection.trees, today, last, free) }

  // No job takes any time, so no tree affects another, and it's quicker to plan them apart.
  collection.trees.flat_map(tree => plan_together([tree], today, last, FreeTime {}))
}

data Output { calendar: Text, treeless: List<files.Species> }

fn build_output(contents: files.Contents, today: Day, last: Day) -> Output {
  // Nothing is lost between reading, planning and reporting, so their claims join up.
  claim if succeeds {
    result.calendar == report.calendar(
      plan_trees(files.read_collection(contents, today), today, last),
      today,
      last,
    )
  }

  claim if succeeds {
    result.treeless == files.read_collection(contents, today).treeless
  }

  collection = files.read_collection(contents, today) catch e {
    fail Failure.bad_data("{e.file}, line {e.line}: {e.message}")
  }

  Output {
    calendar: report.calendar(plan_trees(collection, today, last), today, last),
    treeless: collection.treeless,
  }
}

fn warn_of_treeless(treeless: [files.Species]) {
  for species in treeless {
    message = "no tree has the species \"{species.name}\""
    Log.line("bonsai: rules.csv, line {species.line}: warning: {system.unquoted_line(message)}")
  }
}

fn run(options: Options) {
  // It prints the whole calendar once, and nothing else.
  claim if succeeds {
    any build_output(_, _, _) returned built { io.printed() == built.calendar.bytes }
  }

  // The species that have no tree get their warnings, but a refusal comes with none.
  claim if succeeds {
    any build_output(_, _, _) returned built { warn_of_treeless(built.treeless) called }
  } else {
    warn_of_treeless never called
  }

  today = (options.today else local_today()).day_number()
  end = Period.months(options.months).after(today)
    else fail Failure.cannot_run("the calendar would reach the year 10000")
  contents = read_folder(options.folder.path()) catch e { fail Failure.cannot_run(e.unquoted()) }
  output = build_output(contents, today, end - 1)
  io.write_stdout(output.calendar) catch e {
    fail Failure.cannot_run("the calendar is incomplete: {e}")
  }

  // These come last, so that a long calendar doesn't scroll them out of sight.
  warn_of_treeless(output.treeless)
}

fn main() -> u8 {
  options = cli.read<Options>("bonsai") catch e { return cli.report(e) }
  run(options) catch failure {
    return match failure {
      :bad_data(message) => io.report(1, "bonsai: {system.unquoted_line(message)}")
      :cannot_run(message) => io.report(2, "bonsai: {system.unquoted_line(message)}")
    }
  }

  0
}
