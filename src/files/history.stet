// Reads history.csv, which has the work that has been done on each tree.
part of files

const max_years_back = 100

// A year that's mistyped in either direction could hide a recovery that's under way.
fn work_day(row: Row, today: Day) -> Day {
  date = row.cell(:date)
  day = days.parse_day(date) else fail row.mistake("\"{date}\" isn't a date like 2026-03-28")
  if day > today {
    fail row.mistake("{date} is after today, {days.date(today)}")
  }

  if days.date(today).year - days.date(day).year > max_years_back {
    fail row.mistake("{date} is more than {max_years_back} years before today, {days.date(today)}")
  }

  day
}

fn read_history(found: [Row], edit trees: Map<Text, Tree>, today: Day) {
  proved require is_keyed_by_name(trees), every _, tree in trees { tree.history.is_empty() }
  claim is_keyed_by_name(trees), differ_only_in_history(trees, old trees)
  claim if succeeds { has_history(trees, found) }

  claim if succeeds {
    every _, tree in trees { is_believable(tree.history, today) }
  }

  for _at, row in found {
    invariant is_keyed_by_name(trees), differ_only_in_history(trees, old trees)
    invariant has_history(trees, found[.._at])

    name = row.cell(:tree)
    job_name = row.cell(:job)
    day = work_day(row, today)
    edit tree = trees.get(unicode.name_key(name))
      else fail row.mistake("trees.csv has no tree called \"{name}\"")
    job = find_job(tree.rules, job_name)
      else fail row.mistake("rules.csv has no \"{job_name}\" rule for the species of \"{name}\"")
    prove records(row, tree.name, tree.rules, Work { job, day })
    tree.record(Work { job, day })
  }
}
