import ./garden { Garden }
import ./helpers { day, north, period, repot, season }
import ./sheet { Mistake }

const rules_header = "species,job,every,season,recovery\n"

fn frosts_in(text: Str) -> Frosts { read_frosts(rows(:frost, text)) }

fn free_time_in(text: Str) -> FreeTime { read_free_time(rows(:time, text)) }

fn rules_in(text: Str, free: FreeTime? = none) -> Map<Text, List<Rule>> {
  read_rules(rows(layouts.for_rules(free is not none), text), north, free)
}

test "frost dates are read, as a spreadsheet might save them" {
  expect frosts_in("\u{feff}Town, Fall ,Spring\r\nHome,20 Oct, April 15\r\n,,\r\n") == north
}

table BadFrosts | text: Str                  | line: Int | message: Str {
  empty         | ""                         | 1         | "there's no \"spring\" column"
  no_column     | "spring\nApril 15"         | 1         | "there's no \"fall\" column"
  no_row        | "spring,fall"              | 1         | "there has to be exactly one row of dates"
  two_rows      | "spring,fall\na,b\nc,d"    | 3         | "there has to be exactly one row of dates"
  same          | "spring,fall\nMay 1,1 May" | 2         | "the two frosts are on the same date"
  numbers       | "spring,fall\n\n4/5,1 May" | 3         | "\"4/5\" isn't a date that comes every year, such as April 15"
}

test "a mistake in the frost dates is reported with its line" {
  bad = each(BadFrosts.all)
  expect frosts_in(bad.text) fails Mistake {
    file: "frost.csv",
    line: bad.line,
    message: bad.message,
  }
}

test "rules are grouped by species" {
  by_species = rules_in(
    rules_header + """
      Maple, repot, 2 years, spring - 4 weeks to spring + 1 week, 6 weeks
      Pine, feed, 1 month, spring to spring + 6 weeks OR fall - 6 weeks to fall, None
      MAPLE, trunk chop, as needed, , 1 year
      """
  )

  chop = Rule { name: "trunk chop", interval: none, seasons: [], recovery: period("1 year") }
  feed = Rule {
    name: "feed",
    interval: period("1 month"),
    seasons: [season("spring to spring + 6 weeks"), season("fall - 6 weeks to fall")],
    recovery: none,
  }

  expect by_species.keys() == ["maple", "pine"]
  expect by_species["maple"] == [repot(), chop]
  expect by_species["pine"] == [feed]
}

test "\"all year\" can be written wherever a season can" {
  interval = each("1 month", "as needed")
  cell = each("All Year", "all year or fall to fall", "fall to fall OR ALL YEAR")
  by_species = rules_in("{rules_header}elm,wire,{interval},{cell},none")
  expect by_species["elm"][0].seasons.has(season("all year"))
}

table BadRule | row: Str                                   | message: Str {
  no_species  | ",feed,1 day,spring to fall,none"          | "a rule needs a species and a job"
  no_job      | "elm,,1 day,spring to fall,none"           | "a rule needs a species and a job"
  no_season   | "elm,feed,1 day,,none"                     | "\"feed\" needs a season"
  twice       | "Elm,Wire,1 day,spring to fall,none"       | "\"Elm\" already has a rule for \"Wire\""
  backwards   | "elm,feed,1 day,fall to fall - 1 day,none" | "the season \"fall to fall - 1 day\" ends before it starts"
  no_interval | "elm,feed,0 days,spring to fall,none"      | "every is \"0 days\", and should be like \"6 weeks\", or \"as needed\""
  no_recovery | "elm,feed,1 day,spring to fall,"           | "recovery is \"\", and should be like \"6 weeks\", or \"none\""
}

test "a mistake in a rule is reported with its line" {
  bad = each(BadRule.all)
  expect rules_in("{rules_header}elm,wire,as needed,,none\n{bad.row}") fails Mistake {
    file: "rules.csv",
    line: 3,
    message: bad.message,
  }
}

test "repotting and heavy pruning have to have a recovery time" {
  name = each("repot", "Repotting", "re-pot", "heavy prune", "Heavy_Pruning", "prune (heavy)")
  job = each("", "spring ", "full ", "2nd-") + name + each("", " in fall")
  message = "\"{job}\" weakens a tree, so it needs a recovery time"
  expect rules_in("{rules_header}elm,{job},1 year,spring to fall,none") fails Mistake {
    file: "rules.csv",
    line: 2,
    message,
  }
}

test always_weakens {
  "SpringRepot"           => true
  "spring re pot"         => true
  "prune heavily"         => true
  "light prune"           => false
  "heavy feed"            => false
  "prune heavenly bamboo" => false
  "prepare pots"          => false
  "report"                => false
}

const wire_and_repot = """
  maple,wire,as needed,,none
  maple,repot,2 years,spring - 4 weeks to spring + 1 week,6 weeks
  pine,repot,2 years,spring - 4 weeks to spring + 1 week,6 weeks
  """

fn trees_in(tree_rows: Str, history_rows: Str = "", today: Str = "2027-01-06") -> List<Tree> {
  Garden { rule_rows: wire_and_repot, tree_rows, history_rows, today }.collection().trees
}

test "each tree gets its species' rules and its own history" {
  trees = trees_in(
    "Érable,Maple\n\"Pine, old\",pine\nNew,pine",
    "2027-01-06,ÉRABLE,Repot\n2025-04-01,\"pine, old\",repot\n2020-06-01,érable,wire",
  )

  expect trees.map(tree => tree.name) == ["Érable", "Pine, old", "New"]
  expect trees[0].history
    == [Work { job: 1, day: day("2027-01-06") }, Work { job: 0, day: day("2020-06-01") }]
  expect trees[1].history == [Work { job: 0, day: day("2025-04-01") }]
  expect trees[2] == Tree { name: "New", rules: [repot()], history: [] }
}

table BadTree | row: Str    | message: Str {
  no_name     | ",pine"     | "a tree needs a name"
  twice       | "KEN,maple" | "there's already a tree called \"KEN\""
  no_rules    | "Mori,elm"  | "rules.csv has no rules for \"elm\""
}

test "a mistake in a tree is reported with its line" {
  bad = each(BadTree.all)
  expect trees_in("Ken,pine\n{bad.row}") fails Mistake {
    file: "trees.csv",
    line: 3,
    message: bad.message,
  }
}

fn skipping(cell: Str) -> List<Tree> {
  garden = Garden {
    rule_rows: wire_and_repot,
    tree_columns: "tree,species,skip",
    tree_rows: "Ken,pine,{cell}\nTwin,pine,",
  }

  garden.collection().trees
}

test "a tree skips a job however its name is spaced, capitalized or repeated" {
  trees = skipping(
    each("repot", " REPOT ", ";repot;;Repot;", "\u{a0};\trepot\u{a0}; ", "\"repot; repot\"")
  )
  expect trees.map(tree => copy tree.rules) == [[Rule { ..repot(), interval: none }], [repot()]]
}

test "a skip cell that has no names skips nothing" {
  expect skipping(each("", " ", ";", " ; \u{a0};")) == trees_in("Ken,pine\nTwin,pine")
}

test "a name in skip that the species has no rule for is reported, wherever it is in the cell" {
  name = each("repto", "re pot", "wire", "repot, repot", "none")
  expect skipping("\"{each("", "repot; ", ";;")}{name}{each("", " ;repot")}\"") fails Mistake {
    file: "trees.csv",
    line: 2,
    message: "skip has \"{name}\", and rules.csv has no such rule for \"pine\"",
  }
}

table BadWork | row: Str                | message: Str {
  no_date     | "2026-02-30,Ken,repot"  | "\"2026-02-30\" isn't a date like 2026-03-28"
  future      | "2027-01-07,Ken,repot"  | "2027-01-07 is after today, 2027-01-06"
  no_tree     | "2026-04-01,Kenn,repot" | "trees.csv has no tree called \"Kenn\""
  no_rule     | "2026-04-01,Ken,wire"   | "rules.csv has no \"wire\" rule for the species of \"Ken\""
}

test "history that can't be used is reported, and not skipped" {
  bad = each(BadWork.all)
  expect trees_in("Ken,pine", bad.row) fails Mistake {
    file: "history.csv",
    line: 2,
    message: bad.message,
  }
}

test "history is accepted from just today's year and the 100 before it" {
  (today, first, last) = each(
    ("2027-01-06", "1927-01-01", "2027-01-01"),
    ("2027-12-31", "1927-01-01", "2027-12-31"),
    ("0050-06-01", "0000-01-01", "0050-01-01"),
  )

  for year in 0..=2200 {
    for date in ["{year.zero_pad(4)}-01-01", "{year.zero_pad(4)}-12-31"] {
      // The row is checked even though a later one is the latest for its job.
      history = "{date},Ken,repot\n{today},Ken,repot"
      if first <= date <= last {
        expect trees_in("Ken,pine", history, today)[0].history[0].day == day(date)
      } else {
        expect trees_in("Ken,pine", history, today) fails Mistake {
          file: "history.csv",
          line: 2,
          ..,
        }
      }
    }
  }
}

const time_header = "when,minutes\n"
const timed_rules_header = "species,job,every,season,recovery,minutes\n"

test "free time is read, as a spreadsheet might save it" {
  text = "\u{feff}Minutes,Why, WHEN\r\n90,, sunday \r\n,,\r\n0,away,0226-04-03 To 2027-04-11\r\n"
  expect free_time_in(text) == FreeTime {
    weekdays: [0, 0, 0, 0, 0, 0, 90],
    overrides: [Override { first: day("0226-04-03"), last: day("2027-04-11"), minutes: 0 }],
  }

  expect free_time_in(time_header) == FreeTime {}
}

table BadTime | row: Str                     | message: Str {
  blank       | "Sunday,"                    | "minutes is \"\", and should be a whole number from 0 to 1440"
  too_many    | "2027-04-02,1441"            | "minutes is \"1441\", and should be a whole number from 0 to 1440"
  short_name  | "Sun,60"                     | "when is \"Sun\", and should be like Saturday, 2027-04-02 or 2027-04-03 to 2027-04-11"
  backwards   | "2027-04-03 to 2027-04-02,0" | "\"2027-04-03 to 2027-04-02\" ends before it starts"
  twice       | "SATURDAY,60"                | "SATURDAY is already listed"
}

test "a mistake in the free time is reported with its line" {
  bad = each(BadTime.all)
  expect free_time_in("{time_header}Saturday,{each(0, 60)}\n{bad.row}") fails Mistake {
    file: "time.csv",
    line: 3,
    message: bad.message,
  }
}

test "a rule's minutes are needed with time.csv, and ignored without it" {
  row = "elm,wire,{each("1 year", "as needed")},all year,none"
  (text, line) = each(
    ("{rules_header}{row}", 1),
    ("{timed_rules_header}{row},{each("", "-5", "1441", "about an hour")}", 2),
    ("minutes,{timed_rules_header}5,{row},5", 1),
  )

  free = FreeTime { weekdays: [1440; 7] }
  expect rules_in(text, free) fails Mistake { file: "rules.csv", line, .. }
  expect rules_in(text)["elm"][0].minutes == 0
}

test "a rule that's planned has to fit some weekday, whatever the dates offer" {
  free = free_time_in("{time_header}Monday,30\nSunday,120\n2027-02-06,480")
  text = "{timed_rules_header}elm,wire,1 year,all year,none,120\nelm,carve,as needed,,none,600\n"
  expect rules_in(text, free)["elm"].map(rule => rule.minutes) == [120, 600]
  expect rules_in("{text}fig,trim,1 year,all year,none,121", free) fails Mistake {
    file: "rules.csv",
    line: 4,
    message: "\"trim\" takes 121 minutes, and time.csv has no weekday with that much time",
  }
}
