// The terms that the claims about the files use. None of this runs.
//
// What one row says is `opaque`, and is proved in a step of its own where the row is read.
// Otherwise the proofs about whole files take minutes.
part of files

spec fn is_same_name(a: Str, b: Str) -> Bool { unicode.name_key(a) == unicode.name_key(b) }

// time.csv

spec fn gives_minutes(row: Row, minutes: Minutes) -> Bool {
  row.get(:minutes) is some(amount) and free_time.parse_minutes(amount) == minutes
}

// Says whether this row of time.csv gives these minutes to these days.
spec fn offers(row: Row, when: When, minutes: Minutes) -> Bool {
  row.get(:when) is some(written) and When.parse(written) == when and gives_minutes(row, minutes)
}

// Says whether `free` has each row of time.csv, and no other time.
spec fn has_free_time(free: FreeTime, found: [Row]) -> Bool {
  (every row in found {
    (any weekday in 0..7 { offers(row, :weekday(weekday), free.weekdays[weekday]) })
      or any other in free.overrides { offers(row, :dates(other.first, other.last), other.minutes) }
  })
    and (every weekday in 0..7 {
      free.weekdays[weekday] == 0
        or any row in found { offers(row, :weekday(weekday), free.weekdays[weekday]) }
    })
    and every other in free.overrides {
      any row in found { offers(row, :dates(other.first, other.last), other.minutes) }
    }
}

// rules.csv

// Says whether a cell gives this period, or has the word that means there's none.
spec fn gives(cell: Str?, period: Period?, word: Str) -> Bool {
  text = cell else return false
  if period is none { text.equals_no_case_ascii(word) } else { Period.parse(text) == period }
}

// Says whether this row of rules.csv gives the rule's name, interval, recovery and minutes.
spec fn states(row: Row, rule: Rule, has_time_csv: Bool) -> Bool {
  opaque
  row.get(:job) == rule.name
    and gives(row.get(:interval), rule.interval, "as needed")
    and gives(row.get(:recovery), rule.recovery, "none")
    and if has_time_csv { gives_minutes(row, rule.minutes) } else { rule.minutes == 0 }
}

// Says whether this row of rules.csv or trees.csv has the species.
spec fn is_for(row: Row, species_key: Str) -> Bool {
  row.get(:species) is some(species) and unicode.name_key(species) == species_key
}

// Says whether these are the rules that the rows of rules.csv give a species, and no others.
spec fn has_rules(rules: [Rule], species_key: Str, found: [Row], has_time_csv: Bool) -> Bool {
  (every row in found {
    not is_for(row, species_key) or any rule in rules { states(row, rule, has_time_csv) }
  })
    and every rule in rules {
      any row in found { is_for(row, species_key) and states(row, rule, has_time_csv) }
    }
}

spec fn has_needed_recoveries(rules: [Rule]) -> Bool {
  every rule in rules { not always_weakens(rule.name) or rule.recovery is not none }
}

spec fn has_distinct_jobs(rules: [Rule]) -> Bool {
  every i in 0..rules.size {
    every k in 0..i { not is_same_name(rules[k].name, rules[i].name) }
  }
}

// trees.csv

spec fn is_keyed_by_name(trees: Map<Text, Tree>) -> Bool {
  every key, tree in trees { key == unicode.name_key(tree.name) }
}

// Says whether this part of a skip cell, which is between semicolons, names the rule's job.
spec fn names_job(part: Str, rule: Rule) -> Bool {
  not unicode.trim(part).is_empty() and is_same_name(unicode.trim(part), rule.name)
}

// Says whether each part of a skip cell is blank, or names one of these jobs.
spec fn are_known(parts: [Str], rules: [Rule]) -> Bool {
  every part in parts {
    unicode.trim(part).is_empty() or any rule in rules { names_job(part, rule) }
  }
}

// Says whether `own` is the same as `all`, except that the jobs which are named have no interval.
spec fn skips_just(own: [Rule], all: [Rule], parts: [Str]) -> Bool {
  own.size == all.size and every i, rule in all {
    if any part in parts { names_job(part, rule) } {
      own[i] == Rule { ..rule, interval: none }
    } else {
      own[i] == rule
    }
  }
}

spec fn follows_skip(own: [Rule], all: [Rule], skip: Str) -> Bool {
  are_known(skip.split(';').list(), all) and skips_just(own, all, skip.split(';').list())
}

// Says whether this row of trees.csv gives a tree this name and these rules, which are its species'
// without the intervals of the jobs that it skips.
spec fn describes(row: Row, name: Str, rules: [Rule], by_species: Map<Text, List<Rule>>) -> Bool {
  opaque
  row.get(:tree) == name
    and row.get(:species) is some(species)
    and row.get(:skip) is some(skip)
    and by_species.get(unicode.name_key(species)) is some(all)
    and follows_skip(rules, all, skip)
}

// Says whether there's a tree for each row of trees.csv, in order.
spec fn has_trees(trees: [Tree], found: [Row], by_species: Map<Text, List<Rule>>) -> Bool {
  trees.size == found.size
    and every i, tree in trees { describes(found[i], tree.name, tree.rules, by_species) }
}

// history.csv

// Says whether this row of history.csv records `work`, on the tree that has this name and rules.
spec fn records(row: Row, name: Str, rules: [Rule], work: Work) -> Bool {
  opaque
  row.get(:date) is some(date)
    and row.get(:tree) is some(tree)
    and row.get(:job) is some(job)
    and days.parse_day(date) == work.day
    and is_same_name(name, tree)
    and rules.get(work.job) is some(rule)
    and is_same_name(rule.name, job)
}

spec fn is_believable(history: [Work], today: Day) -> Bool {
  every work in history {
    work.day <= today and days.date(work.day).year >= days.date(today).year - 100
  }
}

spec fn has_history(trees: Map<Text, Tree>, found: [Row]) -> Bool {
  (every row in found {
    row.get(:tree) is some(name)
      and trees.get(unicode.name_key(name)) is some(tree)
      and any work in tree.history { records(row, tree.name, tree.rules, work) }
  })
    and every _, tree in trees {
      every work in tree.history {
        any row in found { records(row, tree.name, tree.rules, work) }
      }
    }
}

spec fn differ_only_in_history(a: Map<Text, Tree>, b: Map<Text, Tree>) -> Bool {
  a.size == b.size and every i, entry in a.entry_list() {
    entry.value.name == b.entry_list()[i].value.name
      and entry.value.rules == b.entry_list()[i].value.rules
  }
}

// Species that have no tree

// Says whether a row of trees.csv has this species.
spec fn has_tree(trees: [Row], species_key: Str) -> Bool {
  any row in trees { is_for(row, species_key) }
}

spec fn is_among(listed: [Species], species_key: Str) -> Bool {
  any species in listed { unicode.name_key(species.name) == species_key }
}

// Says whether `listed` has each species of these rules that has no tree, once, and no other.
spec fn lists_treeless(listed: [Species], rules: [Row], trees: [Row]) -> Bool {
  (every row in rules {
    row.get(:species) is some(name)
      and (has_tree(trees, unicode.name_key(name)) or is_among(listed, unicode.name_key(name)))
  })
    and every i, species in listed {
      not has_tree(trees, unicode.name_key(species.name))
        and (every k in 0..i { not is_same_name(listed[k].name, species.name) })
        and any row in rules {
          row.place.line == species.line and row.get(:species) == species.name
        }
    }
}
