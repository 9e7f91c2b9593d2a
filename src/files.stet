// Reads the grower's CSV files. Any row that can't be used is a failure, since skipping one
// could hide a recovery.
part files_terms

import csv
import unicode
import ./care { Rule, Tree, Work }
import ./days { Day, Period }
import ./free_time { FreeTime, Minutes, Override, When }
import ./seasons { Frosts, Season, YearlyDate }

pub data Mistake { file: Text, line: Int, message: Text }

type Place { file: Text, line: Int }

fn Place.mistake(self, message: Str) -> Mistake { Mistake { file: @file, line: @line, message } }

// Only a column that's read has to have a name of its own.
fn find_column(place: Place, header: [Text], column: Str, is_optional: Bool) -> Size? {
  claim if succeeds {
    (if result is some(at) { at < header.size } else { is_optional })
      and every i, name in header { (unicode.name_key(name) == column) == (result == i) }
  }

  position = header.find_where(name => unicode.name_key(name) == column) else {
    if is_optional { return none }
    fail place.mistake("there's no \"{column}\" column")
  }

  if header[position + 1..].any(name => unicode.name_key(name) == column) {
    fail place.mistake("two columns have the same name")
  }

  position
}

// Each line is parsed by itself, so that a stray quote can't make one cell of several rows.
fn split_line(place: Place, line: Str) -> List<Text> {
  claim if succeeds and not line.is_empty() {
    csv.is_next_row(result, line, ',', true) and not line.has('\r')
  }

  // Unlike csv.reader, this keeps a byte-order mark, which is only dropped at the start of a file.
  var reader = csv.reader_with_blank_lines(line, ',')
  _ = reader.next() catch e {
    if e.kind is :unclosed_quote {
      fail place.mistake("a quote isn't closed, and every cell has to stay on one line")
    }

    fail place.mistake("{e.kind.message()}")
  }

  if line.has('\r') {
    fail place.mistake("a cell has a carriage return, and every cell has to stay on one line")
  }

  reader.row
}

// Returns each row's place and its trimmed cells, in the order of `columns`. Other columns are the
// grower's own notes. Those of `columns` that are `optional` can be left out, and are then blank.
fn rows(file: Str, text: Str, columns: [Str], optional: [Str] = []) -> List<(Place, List<Text>)> {
  // No line is skipped or made up, and each cell is from the right column.
  spec all = text.lines()
  claim if succeeds {
    if all.find_where(line => not line.is_empty()) is some(at) {
      split_line(Place { file, line: at + 1 }, all[at]) returns headings
        and has_rows(result, file, all, at + 1, headings, columns, optional)
    } else {
      result.is_empty()
    }
  }

  lines = text.lines()
  first = lines.find_where(line => not line.is_empty())
  top = Place { file, line: (first else 0) + 1 }
  header: List<Text> = if first is some(at) { split_line(top, lines[at]) } else { [] }
  positions = columns.map(column => find_column(top, header, column, optional.has(column)))

  var found = List<(Place, List<Text>)>()
  for index, line in lines {
    invariant has_rows(found, file, lines[..index], top.line, header, columns, optional)

    if index < top.line or line.is_empty() { continue }
    place = Place { file, line: index + 1 }
    row = split_line(place, line)
    if row.size != header.size {
      fail place.mistake("a row has a different number of cells than the header")
    }

    if row.all(cell => cell.is_blank()) { continue }
    cells = positions.map(position => {
      if position is some(at) { Text(unicode.trim(row[at])) } else { "" }
    })

    found.push((place, cells))
  }

  found
}

fn frost_date(place: Place, text: Str) -> YearlyDate {
  YearlyDate.parse(text)
    else fail place.mistake("\"{text}\" isn't a date that comes every year, such as April 15")
}

fn read_frosts(text: Str) -> Frosts {
  found = rows("frost.csv", text, ["spring", "fall"])
  [(place, cells)] = found else {
    line = found.get(1)?.0.line else 1
    fail Mistake { file: "frost.csv", line, message: "there has to be exactly one row of dates" }
  }

  frosts = Frosts { spring: frost_date(place, cells[0]), fall: frost_date(place, cells[1]) }
  if frosts.spring == frosts.fall { fail place.mistake("the two frosts are on the same date") }
  frosts
}

fn read_minutes(place: Place, text: Str) -> Minutes {
  free_time.parse_minutes(text)
    else fail place.mistake("minutes is \"{text}\", and should be a whole number from 0 to 1440")
}

fn read_free_time(text: Str) -> FreeTime {
  // Every row counts, and there's no other free time.
  claim if succeeds {
    has_free_time(result, rows("time.csv", text, ["when", "minutes"]))
  }

  found = rows("time.csv", text, ["when", "minutes"])
  var free = FreeTime {}, is_listed = [false; 7]
  for _at, (place, cells) in found {
    invariant has_free_time(free, found[.._at])
    invariant every (_, earlier) in found[.._at] {
      every weekday in 0..7 {
        is_listed[weekday] or not offers(earlier, :weekday(weekday), free.weekdays[weekday])
      }
    }

    [when, amount] = cells else panic("there's a cell per column")
    parsed = When.parse(when) else fail place.mistake(
      "when is \"{when}\", and should be like Saturday, 2027-04-02 or 2027-04-03 to 2027-04-11"
    )

    minutes = read_minutes(place, amount)
    match parsed {
      :weekday(weekday) => {
        if is_listed[weekday] { fail place.mistake("{when} is already listed") }
        is_listed[weekday] = true
        free.weekdays[weekday] = minutes
      }
      :dates(first, last) => {
        if last < first { fail place.mistake("\"{when}\" ends before it starts") }
        free.overrides.push(Override { first, last, minutes })
      }
    }
  }

  free
}

// Reads a period, or the word that means there's none. A blank cell is likelier to be an oversight.
fn period_or(word: Str, place: Place, column: Str, text: Str) -> Period? {
  if text.equals_no_case_ascii(word) { return none }
  period = Period.parse(text)
    else fail place.mistake("{column} is \"{text}\", and should be like \"6 weeks\", or \"{word}\"")
  period
}

fn read_seasons(place: Place, text: Str, frosts: Frosts) -> List<Season> {
  if text.is_empty() { return [] }
  text.lower_ascii().split_text(" or ").map(part => {
    Season.parse(part, frosts) catch e { fail place.mistake("the season \"{part}\" {e.message}") }
  })
}

// Recognizes repotting and heavy pruning anywhere in a name, however they're spaced, hyphenated or
// capitalized. A "repot" that's split has to begin a word, so that "prepare pots" isn't one.
fn always_weakens(job: Str) -> Bool {
  lowered = job.lower_ascii()
  words = lowered.bytes.split_where(byte => not byte.is_letter())
  for i, word in words {
    if word.contains("repot") or words[i..].join("").starts_with("repot") { return true }
  }

  letters = words.join("")
  (letters.contains("heavy") or letters.contains("heavi")) and letters.contains("prun")
}

fn find_job(rules: [Rule], name: Str) -> Size? {
  key = unicode.name_key(name)
  rules.find_where(rule => unicode.name_key(rule.name) == key)
}

// The minutes column is only read if there's a time.csv.
fn rule_rows(text: Str, has_time: Bool) -> List<(Place, List<Text>)> {
  claim if succeeds {
    result
      == if has_time {
        rows("rules.csv", text, ["species", "job", "every", "season", "recovery", "minutes"])
      } else {
        rows("rules.csv", text, ["species", "job", "every", "season", "recovery"])
      }
  }

  if not has_time {
    return rows("rules.csv", text, ["species", "job", "every", "season", "recovery"])
  }

  rows("rules.csv", text, ["species", "job", "every", "season", "recovery", "minutes"])
}

// Returns the rules of each species, by the key of its name.
fn read_rules(text: Str, frosts: Frosts, free: FreeTime? = none) -> Map<Text, List<Rule>> {
  claim if succeeds and rule_rows(text, free is not none) returns listed {
    every key, rules in result { has_rules(rules, key, listed) }
  }

  claim if succeeds {
    every _, rules in result { has_needed_recoveries(rules) and has_distinct_jobs(rules) }
  }

  var by_species = Map<Text, List<Rule>>()
  found = rule_rows(text, free is not none)
  for _at, (place, cells) in found {
    invariant every (_, earlier) in found[.._at] {
      earlier is [first, ..] and by_species.has(unicode.name_key(first))
    }

    invariant every key, listed in by_species { has_rules(listed, key, found[.._at]) }
    invariant every _, listed in by_species { has_needed_recoveries(listed) }
    invariant every _, listed in by_species { has_distinct_jobs(listed) }

    [species, name, interval, season, recovery, ..] = cells else panic("there's a cell per column")
    if species.is_empty() or name.is_empty() {
      fail place.mistake("a rule needs a species and a job")
    }

    rule = Rule {
      name,
      interval: period_or("as needed", place, "every", interval),
      seasons: read_seasons(place, season, frosts),
      recovery: period_or("none", place, "recovery", recovery),
      minutes: if cells.get(5) is some(amount) { read_minutes(place, amount) } else { 0 },
    }

    if rule.interval is not none and rule.seasons.is_empty() {
      fail place.mistake("\"{name}\" needs a season")
    }

    if always_weakens(name) and rule.recovery is none {
      fail place.mistake("\"{name}\" weakens a tree, so it needs a recovery time")
    }

    // The dates in time.csv come to an end, so only a weekday can promise the job a day.
    if rule.interval is not none
        and free is some(week)
        and week.weekdays.all(minutes => minutes < rule.minutes) {
      needed = rule.minutes.with_noun("minute", "minutes")
      fail place.mistake(
        "\"{name}\" takes {needed}, and time.csv has no weekday with that much time"
      )
    }

    edit rules = by_species.get_or_insert(unicode.name_key(species), [])
    if find_job(rules, name) is not none {
      fail place.mistake("\"{species}\" already has a rule for \"{name}\"")
    }

    rules.push(rule)
  }

  by_species
}

fn tree_rows(text: Str) -> List<(Place, List<Text>)> {
  claim if succeeds {
    result == rows("trees.csv", text, ["tree", "species", "skip"], optional: ["skip"])
  }

  rows("trees.csv", text, ["tree", "species", "skip"], optional: ["skip"])
}

// Returns the rules for a tree that has this `skip` cell. A skipped job only loses its interval, so
// it's never planned, but work that was done still has its recovery and its minutes.
fn apply_skip(place: Place, species: Str, take rules: List<Rule>, skip: Str) -> List<Rule> {
  proved require has_distinct_jobs(rules)
  claim if succeeds { follows_skip(result, old rules, skip) }

  // It only refuses a cell that has a name with no rule.
  claim if fails { not are_known(skip.split(';').list(), old rules) }

  parts = skip.split(';').list()
  for _at, part in parts {
    invariant are_known(parts[.._at], old rules), skips_just(rules, old rules, parts[.._at])

    name = unicode.trim(part)
    if name.is_empty() { continue }
    job = find_job(rules, name) else fail place.mistake(
      "skip has \"{name}\", and rules.csv has no such rule for \"{species}\""
    )
    rules[job].interval = none
  }

  rules
}

// A tree whose history is still being read.
type Listed { name: Text, rules: List<Rule>, history: List<Work> = [] }

// Returns the trees by the keys of their names.
fn read_trees(text: Str, by_species: Map<Text, List<Rule>>) -> Map<Text, Listed> {
  proved require every _, rules in by_species { has_distinct_jobs(rules) }
  claim if succeeds {
    is_keyed_by_name(result) and every _, tree in result { tree.history.is_empty() }
  }

  claim if succeeds { has_trees(result, tree_rows(text), by_species) }

  var trees = Map<Text, Listed>()
  found = tree_rows(text)
  for _at, (place, cells) in found {
    // Each row so far is a tree, in order.
    invariant has_trees(trees, found[.._at], by_species)

    [name, species, skip] = cells else panic("there's a cell per column")
    if name.is_empty() { fail place.mistake("a tree needs a name") }
    key = unicode.name_key(name)
    if trees.has(key) {
      fail place.mistake("there's already a tree called \"{name}\"")
    }

    rules = by_species.get(unicode.name_key(species))
      else fail place.mistake("rules.csv has no rules for \"{species}\"")
    trees[key] = Listed { name, rules: apply_skip(place, species, rules, skip) }
  }

  trees
}

const max_years_back = 100

// A year that's mistyped in either direction could hide a recovery that's under way.
fn work_day(place: Place, date: Str, today: Day) -> Day {
  day = days.parse_day(date) else fail place.mistake("\"{date}\" isn't a date like 2026-03-28")
  if day > today {
    fail place.mistake("{date} is after today, {days.date(today)}")
  }

  if days.date(today).year - days.date(day).year > max_years_back {
    fail place.mistake(
      "{date} is more than {max_years_back} years before today, {days.date(today)}"
    )
  }

  day
}

fn read_history(text: Str, edit trees: Map<Text, Listed>, today: Day) {
  proved require is_keyed_by_name(trees), every _, tree in trees { tree.history.is_empty() }
  claim is_keyed_by_name(trees), differ_only_in_history(trees, old trees)
  claim if succeeds {
    has_history(trees, rows("history.csv", text, ["date", "tree", "job"]))
  }

  claim if succeeds {
    every _, tree in trees { is_believable(tree.history, today) }
  }

  found = rows("history.csv", text, ["date", "tree", "job"])
  for _at, (place, cells) in found {
    invariant is_keyed_by_name(trees), differ_only_in_history(trees, old trees)
    invariant has_history(trees, found[.._at])

    [date, name, job_name] = cells else panic("there's a cell per column")
    day = work_day(place, date, today)
    edit tree = trees.get(unicode.name_key(name))
      else fail place.mistake("trees.csv has no tree called \"{name}\"")
    job = find_job(tree.rules, job_name)
      else fail place.mistake("rules.csv has no \"{job_name}\" rule for the species of \"{name}\"")
    prove records(cells, tree.name, tree.rules, Work { job, day })
    tree.history.push(Work { job, day })
  }
}

fn in_order(trees: Map<Text, Listed>) -> List<Tree> {
  spec listed = trees.entry_list()
  claim result.size == listed.size and every i in 0..result.size {
    result[i].name == listed[i].value.name
      and result[i].rules == listed[i].value.rules
      and result[i].history == listed[i].value.history
  }

  trees.map((_, tree) => Tree { name: tree.name, rules: tree.rules, history: tree.history })
}

// The text of each file.
pub data Contents { frost: Text, rules: Text, trees: Text, history: Text, time: Text? = none }

// Returns the trees in the order that they're listed, each with its rules and history.
fn read_whole_trees(contents: Contents, frosts: Frosts, free: FreeTime?, today: Day) -> List<Tree> {
  // Every row of history.csv reaches the tree that it names, with its date and its job.
  claim if succeeds {
    every (_, cells) in rows("history.csv", contents.history, ["date", "tree", "job"]) {
      any tree in result {
        any work in tree.history { records(cells, tree.name, tree.rules, work) }
      }
    }
  }

  // No tree has any other history.
  claim if succeeds
      and rows("history.csv", contents.history, ["date", "tree", "job"]) returns found {
    every tree in result {
      every work in tree.history {
        any (_, cells) in found { records(cells, tree.name, tree.rules, work) }
      }
    }
  }

  // No history is after today, or has a year that's more than 100 below today's.
  claim if succeeds {
    every tree in result { is_believable(tree.history, today) }
  }

  // Each row of trees.csv is a tree, and it has every rule that rules.csv gives its species.
  // Each name in its skip cell has a rule, and just those rules have lost their intervals.
  claim if succeeds
      and tree_rows(contents.trees) returns listed_trees
      and rule_rows(contents.rules, free is not none) returns listed_rules {
    result.size == listed_trees.size and every i, tree in result {
      listed_trees[i].1 is [name, species, skip] and tree.name == name and any all: List<Rule> {
        has_rules(all, unicode.name_key(species), listed_rules)
          and follows_skip(tree.rules, all, skip)
      }
    }
  }

  // A job that's recognized as repotting or heavy pruning has a recovery time.
  claim if succeeds {
    every tree in result { has_needed_recoveries(tree.rules) }
  }

  // A name means just one tree.
  claim if succeeds {
    every i in 0..result.size {
      every k in 0..i { not is_same_name(result[k].name, result[i].name) }
    }
  }

  var trees = read_trees(contents.trees, read_rules(contents.rules, frosts, free))
  read_history(contents.history, edit trees, today)
  in_order(trees)
}

// A species as it's spelled on its first row of rules.csv, and that row's line.
pub data Species { name: Text, line: Int }

// A species that has rules but no tree may be mistyped, or the grower may not have one yet.
fn find_treeless(rules: [(Place, List<Text>)], trees: [(Place, List<Text>)]) -> List<Species> {
  claim lists_treeless(result, rules, trees)

  var seen = Set<Text>()
  for _at, (_, cells) in trees {
    invariant every key: Text { seen.has(key) == has_tree(trees[.._at], key) }

    [_, species, _] = cells else panic("there's a cell per column")
    seen.add(unicode.name_key(species))
  }

  var treeless = List<Species>()
  for _at, (place, cells) in rules {
    invariant lists_treeless(treeless, rules[.._at], trees)
    invariant every key: Text {
      seen.has(key) == (has_tree(trees, key) or is_among(treeless, key))
    }

    [name, ..] = cells else panic("there's a cell per column")
    if seen.add(unicode.name_key(name)) { treeless.push(Species { name, line: place.line }) }
  }

  treeless
}

pub data Collection { trees: List<Tree>, free: FreeTime?, treeless: List<Species> }

pub fn read_collection(contents: Contents, today: Day) -> Collection {
  // The free time is what time.csv says, if there is one.
  claim if succeeds {
    if contents.time is some(text) {
      result.free is some(free) and has_free_time(free, rows("time.csv", text, ["when", "minutes"]))
    } else {
      result.free is none
    }
  }

  claim if succeeds {
    result.trees == read_whole_trees(contents, read_frosts(contents.frost), result.free, today)
  }

  // Every species that has rules either has a tree or is listed as having none.
  claim if succeeds {
    lists_treeless(
      result.treeless,
      rule_rows(contents.rules, contents.time is not none),
      tree_rows(contents.trees),
    )
  }

  frosts = read_frosts(contents.frost)
  free = contents.time.map(text => read_free_time(text))
  trees = read_whole_trees(contents, frosts, free, today)
  treeless = find_treeless(rule_rows(contents.rules, free is not none), tree_rows(contents.trees))
  Collection { trees, free, treeless }
}
