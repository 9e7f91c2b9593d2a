// A slow, plain reader of the grower's files, to compare with the real one. It's for files that
// have no quoted cells, and returns none if they have a mistake.
import unicode { name_key }
import ./care { Rule, Tree, Work }
import ./days { Day, Period }
import ./files { Collection, Contents, Species }
import ./free_time { FreeTime, Minutes, Override }
import ./seasons { Frosts, Season, YearlyDate }

fn sheet(text: Str, columns: [Str]) -> List<Map<Text, Text>>? {
  plain = text.replace("\r\n", "\n")
  if plain.has('"') or plain.has('\r') { return none }
  lines = plain.lines()
  top = try lines.find_where(line => not line.is_empty())
  header = lines[top].split(',').map(name => name_key(name))
  if not columns.all(column => header.count(name => name == column) == 1) { return none }

  var found = List<Map<Text, Text>>()
  for at, line in lines {
    if at == top or line.is_empty() { continue }
    cells = line.split(',').list()
    if cells.size != header.size { return none }
    var row = Map<Text, Text>()
    for i, cell in cells { row[header[i]] = unicode.trim(cell) }
    row["line"] = "{at + 1}"
    if not line.replace(",", "").is_blank() { found.push(row) }
  }

  found
}

fn plain_rule(row: Map<Text, Text>, frosts: Frosts) -> Rule? {
  var rule = Rule { name: row["job"], interval: none, seasons: [], recovery: none }
  if row["every"].lower_ascii() != "as needed" { rule.interval = try Period.parse(row["every"]) }
  if row["recovery"].lower_ascii() != "none" { rule.recovery = try Period.parse(row["recovery"]) }
  if row["season"] != "" or rule.interval is not none {
    for part in row["season"].lower_ascii().split_text(" or ") {
      rule.seasons.push(Season.parse(part, frosts) catch _ { return none })
    }
  }

  if row["species"] == "" or rule.name == "" { none } else { rule }
}

fn plain_minutes(cell: Str) -> Minutes? {
  if cell.bytes.all(byte => byte.is_digit()) { Minutes.of(try cell.to_int()) } else { none }
}

fn plain_time(text: Str) -> FreeTime? {
  names = "monday tuesday wednesday thursday friday saturday sunday".words().list()
  var free = FreeTime {}
  found = try sheet(text, ["when", "minutes"])
  for row in found {
    when = row["when"].lower_ascii()
    minutes = try plain_minutes(row["minutes"])
    if names.find(when) is some(weekday) {
      if found.count(other => other["when"].lower_ascii() == when) > 1 { return none }
      free.weekdays[weekday] = minutes
    } else {
      (from, to) = when.cut_text(" to ")
      first = try days.parse_day(from.trim())
      last = try days.parse_day((to else from).trim())
      if first > last { return none }
      free.overrides.push(Override { first, last, minutes })
    }
  }

  free
}

pub fn read(contents: Contents, today: Day) -> Collection? {
  [dates] = try sheet(contents.frost, ["spring", "fall"]) else return none
  frosts = Frosts {
    spring: try YearlyDate.parse(dates["spring"]),
    fall: try YearlyDate.parse(dates["fall"]),
  }

  var free: FreeTime? = none
  var columns: List<Str> = ["species", "job", "every", "season", "recovery"]
  if contents.time is some(text) {
    free = try plain_time(text)
    columns.push("minutes")
  }

  var rules = Map<(Text, Text), Rule>()
  for row in try sheet(contents.rules, columns) {
    key = (name_key(row["species"]), name_key(row["job"]))
    if rules.has(key) { return none }
    var rule = try plain_rule(row, frosts)
    if free is some(week) {
      rule.minutes = try plain_minutes(row["minutes"])
      if rule.interval is not none and rule.minutes > (try week.weekdays.max()) { return none }
    }

    rules[key] = rule
  }

  log = try sheet(contents.history, ["date", "tree", "job"])
  var trees = List<Tree>()
  var tree_columns: List<Str> = ["tree", "species"]
  heading = try contents.trees.lines().first_where(line => not line.is_empty())
  if heading.split(',').any(name => name_key(name) == "skip") { tree_columns.push("skip") }
  for row in try sheet(contents.trees, tree_columns) {
    key = name_key(row["tree"])
    own = rules.filter_map((names, rule) => if names.0 == name_key(row["species"]) {
      some(copy rule)
    } else {
      none
    })

    if key == "" or own.is_empty() or trees.any(tree => name_key(tree.name) == key) { return none }

    var history = List<Work>()
    for done in log.filter(line => name_key(line["tree"]) == key) {
      job = try own.find_where(rule => name_key(rule.name) == name_key(done["job"]))
      history.push(Work { job, day: try days.parse_day(done["date"]) })
    }

    if history.any(work => work.day > today) { return none }
    if history.any(work => days.date(work.day).year + 100 < days.date(today).year) { return none }

    skipped = (row.get("skip") else "").split(';').map(name => name_key(name))
    jobs = own.map(rule => name_key(rule.name))
    if skipped.any(name => name != "" and not jobs.has(name)) { return none }
    kept = own.map(rule => Rule {
      ..rule,
      interval: if skipped.has(name_key(rule.name)) { none } else { rule.interval },
    })

    trees.push(Tree { name: row["tree"], rules: kept, history })
  }

  if trees.sum(tree => tree.history.size) != log.size { return none }

  owned = (try sheet(contents.trees, tree_columns)).map(row => name_key(row["species"]))
  var treeless = List<Species>()
  for row in try sheet(contents.rules, columns) {
    key = name_key(row["species"])
    if owned.has(key) or treeless.any(species => name_key(species.name) == key) { continue }
    treeless.push(Species { name: row["species"], line: try row["line"].to_int() })
  }

  Collection { trees, free, treeless }
}
