// Reads the grower's CSV files. Any row that can't be used is a failure, since skipping one
// could hide a recovery.
part files_terms

import unicode
import ./care { Rule, Tree, Work }
import ./days { Day, Period }
import ./free_time { FreeTime, Minutes, Override, When }
import ./layouts { Column }
import ./seasons { Frosts, Season, YearlyDate }
import ./sheet { Place, Row, rows }

fn frost_date(row: Row, column: Column) -> YearlyDate {
  text = row.cell(column)
  YearlyDate.parse(text)
    else fail row.mistake("\"{text}\" isn't a date that comes every year, such as April 15")
}

fn read_frosts(found: [Row]) -> Frosts {
  [row] = found else {
    place = Place { layout: :frost, line: found.get(1)?.place.line else 1 }
    fail place.mistake("there has to be exactly one row of dates")
  }

  frosts = Frosts { spring: frost_date(row, :spring), fall: frost_date(row, :fall) }
  if frosts.spring == frosts.fall { fail row.mistake("the two frosts are on the same date") }
  frosts
}

fn read_minutes(row: Row) -> Minutes {
  text = row.cell(:minutes)
  free_time.parse_minutes(text)
    else fail row.mistake("minutes is \"{text}\", and should be a whole number from 0 to 1440")
}

fn read_free_time(found: [Row]) -> FreeTime {
  // Every row counts, and there's no other free time.
  claim if succeeds { has_free_time(result, found) }

  var free = FreeTime {}, is_listed = [false; 7]
  for _at, row in found {
    invariant has_free_time(free, found[.._at])
    invariant every earlier in found[.._at] {
      every weekday in 0..7 {
        is_listed[weekday] or not offers(earlier, :weekday(weekday), free.weekdays[weekday])
      }
    }

    when = row.cell(:when)
    parsed = When.parse(when) else fail row.mistake(
      "when is \"{when}\", and should be like Saturday, 2027-04-02 or 2027-04-03 to 2027-04-11"
    )

    minutes = read_minutes(row)
    match parsed {
      :weekday(weekday) => {
        if is_listed[weekday] { fail row.mistake("{when} is already listed") }
        is_listed[weekday] = true
        free.weekdays[weekday] = minutes
      }
      :dates(first, last) => {
        if last < first { fail row.mistake("\"{when}\" ends before it starts") }
        free.overrides.push(Override { first, last, minutes })
      }
    }
  }

  free
}

// Reads a period, or the word that means there's none. A blank cell is likelier to be an oversight.
fn period_or(word: Str, row: Row, column: Column) -> Period? {
  text = row.cell(column)
  if text.equals_no_case_ascii(word) { return none }
  period = Period.parse(text) else fail row.mistake(
    "{column.heading} is \"{text}\", and should be like \"6 weeks\", or \"{word}\""
  )
  period
}

fn read_seasons(row: Row, frosts: Frosts) -> List<Season> {
  text = row.cell(:season)
  if text.is_empty() { return [] }
  text.lower_ascii().split_text(" or ").map(part => {
    Season.parse(part, frosts) catch e { fail row.mistake("the season \"{part}\" {e.message}") }
  })
}

// Recognizes repotting and heavy pruning anywhere in a name, however they're spaced, hyphenated or
// capitalized. A "repot" that's split has to begin a word, so that "prepare pots" isn't one.
fn always_weakens(job: Str) -> Bool {
  lowered = job.lower_ascii()
  words = lowered.bytes.split_where(byte => not byte.is_letter())
  for i, word in words {
    if word.contains("repot") or words[i..].join("").starts_with("repot") { return true }
  }

  letters = words.join("")
  (letters.contains("heavy") or letters.contains("heavi")) and letters.contains("prun")
}

fn find_job(rules: [Rule], name: Str) -> Size? {
  key = unicode.name_key(name)
  rules.find_where(rule => unicode.name_key(rule.name) == key)
}

// Returns the rules of each species, by the key of its name.
fn read_rules(found: [Row], frosts: Frosts, free: FreeTime?) -> Map<Text, List<Rule>> {
  claim if succeeds {
    every key, rules in result { has_rules(rules, key, found, free is not none) }
  }

  claim if succeeds {
    every _, rules in result { has_needed_recoveries(rules) and has_distinct_jobs(rules) }
  }

  var by_species = Map<Text, List<Rule>>()
  has_time_csv = free is not none
  for _at, row in found {
    invariant every earlier in found[.._at] {
      earlier.get(:species) is some(first) and by_species.has(unicode.name_key(first))
    }

    invariant every key, listed in by_species { has_rules(listed, key, found[.._at], has_time_csv) }
    invariant every _, listed in by_species { has_needed_recoveries(listed) }
    invariant every _, listed in by_species { has_distinct_jobs(listed) }

    species = row.cell(:species)
    name = row.cell(:job)
    if species.is_empty() or name.is_empty() {
      fail row.mistake("a rule needs a species and a job")
    }

    rule = Rule {
      name,
      interval: period_or("as needed", row, :interval),
      seasons: read_seasons(row, frosts),
      recovery: period_or("none", row, :recovery),
      minutes: if has_time_csv { read_minutes(row) } else { 0 },
    }

    if rule.interval is not none and rule.seasons.is_empty() {
      fail row.mistake("\"{name}\" needs a season")
    }

    if always_weakens(name) and rule.recovery is none {
      fail row.mistake("\"{name}\" weakens a tree, so it needs a recovery time")
    }

    // The dates in time.csv come to an end, so only a weekday can promise the job a day.
    if rule.interval is not none
        and free is some(week)
        and week.weekdays.all(minutes => minutes < rule.minutes) {
      needed = rule.minutes.with_noun("minute", "minutes")
      fail row.mistake("\"{name}\" takes {needed}, and time.csv has no weekday with that much time")
    }

    edit rules = by_species.get_or_insert(unicode.name_key(species), [])
    if find_job(rules, name) is not none {
      fail row.mistake("\"{species}\" already has a rule for \"{name}\"")
    }

    prove states(row, rule, has_time_csv)
    rules.push(rule)
  }

  by_species
}

// Returns the rules for a tree that has this `skip` cell. A skipped job only loses its interval, so
// it's never planned, but work that was done still has its recovery and its minutes.
fn apply_skip(row: Row, take rules: List<Rule>, skip: Str) -> List<Rule> {
  proved require has_distinct_jobs(rules)
  claim if succeeds { follows_skip(result, old rules, skip) }

  // It only refuses a cell that has a name with no rule.
  claim if fails { not are_known(skip.split(';').list(), old rules) }

  parts = skip.split(';').list()
  for _at, part in parts {
    invariant are_known(parts[.._at], old rules), skips_just(rules, old rules, parts[.._at])

    name = unicode.trim(part)
    if name.is_empty() { continue }
    job = find_job(rules, name) else fail row.mistake(
      "skip has \"{name}\", and rules.csv has no such rule for \"{row.cell(:species)}\""
    )
    rules[job].interval = none
  }

  rules
}

// Returns the trees by the keys of their names.
fn read_trees(found: [Row], by_species: Map<Text, List<Rule>>) -> Map<Text, Tree> {
  proved require every _, rules in by_species {
    has_needed_recoveries(rules) and has_distinct_jobs(rules)
  }

  claim if succeeds {
    is_keyed_by_name(result) and every _, tree in result {
      tree.history.is_empty() and has_needed_recoveries(tree.rules)
    }
  }

  claim if succeeds { has_trees(result.values(), found, by_species) }

  var trees = Map<Text, Tree>()
  for _at, row in found {
    // Each row so far is a tree, in order.
    invariant has_trees(trees.values(), found[.._at], by_species)
    invariant every _, listed in trees { has_needed_recoveries(listed.rules) }

    name = row.cell(:tree)
    species = row.cell(:species)
    if name.is_empty() { fail row.mistake("a tree needs a name") }
    key = unicode.name_key(name)
    if trees.has(key) { fail row.mistake("there's already a tree called \"{name}\"") }

    rules = by_species.get(unicode.name_key(species))
      else fail row.mistake("rules.csv has no rules for \"{species}\"")
    tree = Tree { name, rules: apply_skip(row, rules, row.cell(:skip)), history: [] }
    prove describes(row, tree.name, tree.rules, by_species)
    trees[key] = tree
  }

  trees
}

const max_years_back = 100

// A year that's mistyped in either direction could hide a recovery that's under way.
fn work_day(row: Row, today: Day) -> Day {
  date = row.cell(:date)
  day = days.parse_day(date) else fail row.mistake("\"{date}\" isn't a date like 2026-03-28")
  if day > today {
    fail row.mistake("{date} is after today, {days.date(today)}")
  }

  if days.date(today).year - days.date(day).year > max_years_back {
    fail row.mistake("{date} is more than {max_years_back} years before today, {days.date(today)}")
  }

  day
}

fn read_history(found: [Row], edit trees: Map<Text, Tree>, today: Day) {
  proved require is_keyed_by_name(trees), every _, tree in trees { tree.history.is_empty() }
  claim is_keyed_by_name(trees), differ_only_in_history(trees, old trees)
  claim if succeeds { has_history(trees, found) }

  claim if succeeds {
    every _, tree in trees { is_believable(tree.history, today) }
  }

  for _at, row in found {
    invariant is_keyed_by_name(trees), differ_only_in_history(trees, old trees)
    invariant has_history(trees, found[.._at])

    name = row.cell(:tree)
    job_name = row.cell(:job)
    day = work_day(row, today)
    edit tree = trees.get(unicode.name_key(name))
      else fail row.mistake("trees.csv has no tree called \"{name}\"")
    job = find_job(tree.rules, job_name)
      else fail row.mistake("rules.csv has no \"{job_name}\" rule for the species of \"{name}\"")
    prove records(row, tree.name, tree.rules, Work { job, day })
    tree.record(Work { job, day })
  }
}

// A species as it's spelled on its first row of rules.csv, and that row's line.
pub data Species { name: Text, line: Int }

// A species that has rules but no tree may be mistyped, or the grower may not have one yet.
fn find_treeless(rules: [Row], trees: [Row]) -> List<Species> {
  claim lists_treeless(result, rules, trees)

  var seen = Set<Text>()
  for _at, row in trees {
    invariant every key: Text { seen.has(key) == has_tree(trees[.._at], key) }

    seen.add(unicode.name_key(row.cell(:species)))
  }

  var treeless = List<Species>()
  for _at, row in rules {
    invariant lists_treeless(treeless, rules[.._at], trees)
    invariant every key: Text {
      seen.has(key) == (has_tree(trees, key) or is_among(treeless, key))
    }

    name = row.cell(:species)
    if seen.add(unicode.name_key(name)) { treeless.push(Species { name, line: row.place.line }) }
  }

  treeless
}

// The text of each file.
pub data Contents { frost: Text, rules: Text, trees: Text, history: Text, time: Text? = none }

// The trees are in the order of trees.csv, and `free` is none if there's no time.csv.
pub data Collection { trees: List<Tree>, free: FreeTime?, treeless: List<Species> }

pub fn read_collection(contents: Contents, today: Day) -> Collection {
  spec has_time_csv = contents.time is not none

  // The free time is what time.csv says, if there is one.
  claim if succeeds {
    if contents.time is some(text) {
      result.free is some(offered) and has_free_time(offered, rows(:time, text))
    } else {
      result.free is none
    }
  }

  // Each row of trees.csv is a tree, and it has every rule that rules.csv gives its species, read
  // with the frosts of frost.csv. Each name in its skip cell has a rule, and just those rules have
  // lost their intervals.
  claim if succeeds and rows(layouts.for_rules(has_time_csv), contents.rules) returns found {
    read_rules(found, read_frosts(rows(:frost, contents.frost)), result.free) returns all
      and (every key, rules in all { has_rules(rules, key, found, has_time_csv) })
      and has_trees(result.trees, rows(:trees, contents.trees), all)
  }

  // A job that's recognized as repotting or heavy pruning has a recovery time.
  claim if succeeds {
    every tree in result.trees { has_needed_recoveries(tree.rules) }
  }

  // A name means just one tree.
  claim if succeeds {
    every i in 0..result.trees.size {
      every k in 0..i { not is_same_name(result.trees[k].name, result.trees[i].name) }
    }
  }

  // Every row of history.csv reaches the tree that it names, with its date and its job.
  claim if succeeds {
    every row in rows(:history, contents.history) {
      any tree in result.trees {
        any work in tree.history { records(row, tree.name, tree.rules, work) }
      }
    }
  }

  // No tree has any other history.
  claim if succeeds and rows(:history, contents.history) returns found {
    every tree in result.trees {
      every work in tree.history {
        any row in found { records(row, tree.name, tree.rules, work) }
      }
    }
  }

  // No history is after today, or has a year that's more than 100 below today's.
  claim if succeeds {
    every tree in result.trees { is_believable(tree.history, today) }
  }

  // Every species that has rules either has a tree or is listed as having none.
  claim if succeeds {
    lists_treeless(
      result.treeless,
      rows(layouts.for_rules(has_time_csv), contents.rules),
      rows(:trees, contents.trees),
    )
  }

  // Each file is finished before the next is split, which settles whose mistake is reported.
  frosts = read_frosts(rows(:frost, contents.frost))
  free = contents.time.map(text => read_free_time(rows(:time, text)))
  rule_rows = rows(layouts.for_rules(free is not none), contents.rules)
  by_species = read_rules(rule_rows, frosts, free)
  tree_rows = rows(:trees, contents.trees)
  var trees = read_trees(tree_rows, by_species)
  treeless = find_treeless(rule_rows, tree_rows)
  read_history(rows(:history, contents.history), edit trees, today)

  // This step carries what's known of the map over to the list.
  spec entries = trees.entry_list()
  prove trees.values().size == entries.size
    and every i in 0..entries.size { trees.values()[i] == entries[i].value }
  Collection { trees: trees.values(), free, treeless }
}
