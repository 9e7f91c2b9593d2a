// The terms that the claims about the files use. None of this runs.
part of files

spec fn is_same_name(a: Str, b: Str) -> Bool { unicode.name_key(a) == unicode.name_key(b) }

// Says whether `cells` has what `row` has under each of these headings, and a blank for an
// optional one that the header doesn't have.
spec fn has_columns(
  cells: [Text],
  row: [Text],
  header: [Text],
  columns: [Str],
  optional: [Str],
) -> Bool {
  cells.size == columns.size and every i in 0..columns.size {
    (any at in 0..min(header.size, row.size) {
      unicode.name_key(header[at]) == columns[i] and cells[i] == unicode.trim(row[at])
    })
      or (optional.has(columns[i])
        and cells[i] == ""
        and every name in header { unicode.name_key(name) != columns[i] })
  }
}

spec fn is_blank_row(row: [Text]) -> Bool {
  every cell in row { cell.is_blank() }
}

// Says whether `found` has one row for each line below the header that isn't blank, in order, and
// no other. Lines are numbered from 1.
spec fn has_rows(
  found: [(Place, List<Text>)],
  file: Str,
  lines: [Str],
  header_line: Int,
  header: [Text],
  columns: [Str],
  optional: [Str],
) -> Bool {
  (every i, line in lines {
    i < header_line
      or line.is_empty()
      or (split_line(Place { file, line: i + 1 }, line) returns row and is_blank_row(row))
      or any (place, _) in found { place.line == i + 1 }
  })
    and (every (place, cells) in found {
      place.line > header_line
        and lines.get(place.line - 1) is some(line)
        and split_line(place, line) returns row
        and has_columns(cells, row, header, columns, optional)
    })
    and every i in 1..found.size { found[i - 1].0.line < found[i].0.line }
}

// Says whether this row of history.csv records `work`, on the tree that has this name and rules.
spec fn records(cells: [Text], name: Str, rules: [Rule], work: Work) -> Bool {
  cells is [date, tree, job]
    and days.parse_day(date) == work.day
    and is_same_name(name, tree)
    and rules.get(work.job) is some(rule)
    and is_same_name(rule.name, job)
}

spec fn is_believable(history: [Work], today: Day) -> Bool {
  every work in history {
    work.day <= today and days.date(work.day).year >= days.date(today).year - 100
  }
}

spec fn is_keyed_by_name(trees: Map<Text, Listed>) -> Bool {
  every key, tree in trees { key == unicode.name_key(tree.name) }
}

spec fn has_history(trees: Map<Text, Listed>, found: [(Place, List<Text>)]) -> Bool {
  (every (_, cells) in found {
    cells is [_, name, _]
      and trees.get(unicode.name_key(name)) is some(tree)
      and any work in tree.history { records(cells, tree.name, tree.rules, work) }
  })
    and every _, tree in trees {
      every work in tree.history {
        any (_, cells) in found { records(cells, tree.name, tree.rules, work) }
      }
    }
}

// Says whether a cell gives this period, or has the word that means there's none.
spec fn gives(cell: Str, period: Period?, word: Str) -> Bool {
  if period is none { cell.equals_no_case_ascii(word) } else { Period.parse(cell) == period }
}

// Says whether this row of rules.csv gives the rule's name, interval, recovery and minutes.
spec fn states(cells: [Text], rule: Rule) -> Bool {
  cells is [_, name, interval, _, recovery, ..]
    and rule.name == name
    and gives(interval, rule.interval, "as needed")
    and gives(recovery, rule.recovery, "none")
    and if cells.size > 5 {
      free_time.parse_minutes(cells[5]) == rule.minutes
    } else {
      rule.minutes == 0
    }
}

spec fn is_for(cells: [Text], species_key: Str) -> Bool {
  cells is [species, ..] and unicode.name_key(species) == species_key
}

// Says whether these are the rules that the rows of rules.csv give a species, and no others.
spec fn has_rules(rules: [Rule], species_key: Str, found: [(Place, List<Text>)]) -> Bool {
  (every (_, cells) in found {
    not is_for(cells, species_key) or any rule in rules { states(cells, rule) }
  })
    and every rule in rules {
      any (_, cells) in found { is_for(cells, species_key) and states(cells, rule) }
    }
}

spec fn has_needed_recoveries(rules: [Rule]) -> Bool {
  every rule in rules { not always_weakens(rule.name) or rule.recovery is not none }
}

spec fn has_distinct_jobs(rules: [Rule]) -> Bool {
  every i in 0..rules.size {
    every k in 0..i { not is_same_name(rules[k].name, rules[i].name) }
  }
}

// Says whether this part of a skip cell, which is between semicolons, names the rule's job.
spec fn names_job(part: Str, rule: Rule) -> Bool {
  not unicode.trim(part).is_empty() and is_same_name(unicode.trim(part), rule.name)
}

// Says whether each part of a skip cell is blank, or names one of these jobs.
spec fn are_known(parts: [Str], rules: [Rule]) -> Bool {
  every part in parts {
    unicode.trim(part).is_empty() or any rule in rules { names_job(part, rule) }
  }
}

// Says whether `own` is the same as `all`, except that the jobs which are named have no interval.
spec fn skips_just(own: [Rule], all: [Rule], parts: [Str]) -> Bool {
  own.size == all.size and every i, rule in all {
    if any part in parts { names_job(part, rule) } {
      own[i] == Rule { ..rule, interval: none }
    } else {
      own[i] == rule
    }
  }
}

spec fn follows_skip(own: [Rule], all: [Rule], skip: Str) -> Bool {
  are_known(skip.split(';').list(), all) and skips_just(own, all, skip.split(';').list())
}

// Says whether there's a tree for each row of trees.csv, in order, with its species' rules and
// without the intervals of the jobs that it skips.
spec fn has_trees(
  trees: Map<Text, Listed>,
  found: [(Place, List<Text>)],
  by_species: Map<Text, List<Rule>>,
) -> Bool {
  trees.size == found.size and every i, entry in trees.entry_list() {
    found[i].1 is [name, species, skip]
      and entry.value.name == name
      and by_species.get(unicode.name_key(species)) is some(all)
      and follows_skip(entry.value.rules, all, skip)
  }
}

// Says whether a row of trees.csv has this species.
spec fn has_tree(trees: [(Place, List<Text>)], species_key: Str) -> Bool {
  any (_, cells) in trees {
    cells is [_, species, _] and unicode.name_key(species) == species_key
  }
}

spec fn is_among(listed: [Species], species_key: Str) -> Bool {
  any species in listed { unicode.name_key(species.name) == species_key }
}

// Says whether `listed` has each species of these rules that has no tree, once, and no other.
spec fn lists_treeless(
  listed: [Species],
  rules: [(Place, List<Text>)],
  trees: [(Place, List<Text>)],
) -> Bool {
  (every (_, cells) in rules {
    cells is [name, ..]
      and (has_tree(trees, unicode.name_key(name)) or is_among(listed, unicode.name_key(name)))
  })
    and every i, species in listed {
      not has_tree(trees, unicode.name_key(species.name))
        and (every k in 0..i { not is_same_name(listed[k].name, species.name) })
        and any (place, cells) in rules {
          place.line == species.line and cells.first() == species.name
        }
    }
}

spec fn differ_only_in_history(a: Map<Text, Listed>, b: Map<Text, Listed>) -> Bool {
  a.size == b.size and every i, entry in a.entry_list() {
    entry.value.name == b.entry_list()[i].value.name
      and entry.value.rules == b.entry_list()[i].value.rules
  }
}

// Says whether this row of time.csv gives these minutes to these days.
spec fn offers(cells: [Text], when: When, minutes: Minutes) -> Bool {
  cells is [written, amount]
    and When.parse(written) == when
    and free_time.parse_minutes(amount) == minutes
}

// Says whether `free` has each row of time.csv, and no other time.
spec fn has_free_time(free: FreeTime, found: [(Place, List<Text>)]) -> Bool {
  (every (_, cells) in found {
    (any weekday in 0..7 { offers(cells, :weekday(weekday), free.weekdays[weekday]) })
      or any other in free.overrides {
        offers(cells, :dates(other.first, other.last), other.minutes)
      }
  })
    and (every weekday in 0..7 {
      free.weekdays[weekday] == 0
        or any (_, cells) in found { offers(cells, :weekday(weekday), free.weekdays[weekday]) }
    })
    and every other in free.overrides {
      any (_, cells) in found {
        offers(cells, :dates(other.first, other.last), other.minutes)
      }
    }
}
