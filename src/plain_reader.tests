// A slow, plain reader of the four files, to compare with the real one. It's for files that have no
// quoted cells, and returns none if they have a mistake.
import unicode { name_key }
import ./care { Rule, Tree, Work }
import ./days { Day, Period }
import ./files { Contents }
import ./seasons { Frosts, Season, YearlyDate }

fn sheet(text: Str, columns: [Str]) -> List<Map<Text, Text>>? {
  plain = text.replace("\r\n", "\n")
  if plain.has('"') or plain.has('\r') { return none }
  lines = plain.lines().filter(line => not line.is_empty())
  header = (try lines.first()).split(',').map(name => name_key(name))
  if not columns.all(column => header.count(name => name == column) == 1) { return none }

  var found = List<Map<Text, Text>>()
  for line in lines[1..] {
    cells = line.split(',').list()
    if cells.size != header.size { return none }
    var row = Map<Text, Text>()
    for i, cell in cells { row[header[i]] = unicode.trim(cell) }
    if not line.replace(",", "").is_blank() { found.push(row) }
  }

  found
}

fn plain_rule(row: Map<Text, Text>, frosts: Frosts) -> Rule? {
  var rule = Rule { name: row["job"], interval: none, seasons: [], recovery: none }
  if row["every"].lower_ascii() != "as needed" { rule.interval = try Period.parse(row["every"]) }
  if row["recovery"].lower_ascii() != "none" { rule.recovery = try Period.parse(row["recovery"]) }
  if row["season"] != "" or rule.interval is not none {
    for part in row["season"].lower_ascii().split_text(" or ") {
      rule.seasons.push(Season.parse(part, frosts) catch _ { return none })
    }
  }

  if row["species"] == "" or rule.name == "" { none } else { rule }
}

pub fn read(contents: Contents, today: Day) -> List<Tree>? {
  [dates] = try sheet(contents.frost, ["spring", "fall"]) else return none
  frosts = Frosts {
    spring: try YearlyDate.parse(dates["spring"]),
    fall: try YearlyDate.parse(dates["fall"]),
  }

  var rules = Map<(Text, Text), Rule>()
  for row in try sheet(contents.rules, ["species", "job", "every", "season", "recovery"]) {
    key = (name_key(row["species"]), name_key(row["job"]))
    if rules.has(key) { return none }
    rules[key] = try plain_rule(row, frosts)
  }

  log = try sheet(contents.history, ["date", "tree", "job"])
  var trees = List<Tree>()
  for row in try sheet(contents.trees, ["tree", "species"]) {
    key = name_key(row["tree"])
    own = rules.filter_map((names, rule) => if names.0 == name_key(row["species"]) {
      some(copy rule)
    } else {
      none
    })

    if key == "" or own.is_empty() or trees.any(tree => name_key(tree.name) == key) { return none }

    var history = List<Work>()
    for done in log.filter(line => name_key(line["tree"]) == key) {
      job = try own.find_where(rule => name_key(rule.name) == name_key(done["job"]))
      history.push(Work { job, day: try days.parse_day(done["date"]) })
    }

    if history.any(work => work.day > today) { return none }
    if history.any(work => days.date(work.day).year + 100 < days.date(today).year) { return none }
    trees.push(Tree { name: row["tree"], rules: own, history })
  }

  if trees.sum(tree => tree.history.size) == log.size { trees } else { none }
}
