import server/scenarios { CommandResult }
import ../garden { Garden }
import ../helpers { north, period, repot, season }
import ../main { expect_run }
import ../sheet { Mistake }

const rules_header = "species,job,every,season,recovery\n"
const timed_rules_header = "species,job,every,season,recovery,minutes\n"

fn rules_in(text: Str, free: FreeTime? = none) -> Map<Text, List<Rule>> {
  read_rules(rows(layouts.for_rules(free is not none), text), north, free)
}

test "rules are grouped by species" {
  by_species = rules_in(
    rules_header + """
      Maple, repot, 2 years, spring - 4 weeks to spring + 1 week, 6 weeks
      Pine, feed, 1 month, spring to spring + 6 weeks OR fall - 6 weeks to fall, None
      MAPLE, trunk chop, as needed, , 1 year
      """
  )

  chop = Rule { name: "trunk chop", interval: none, seasons: [], recovery: period("1 year") }
  feed = Rule {
    name: "feed",
    interval: period("1 month"),
    seasons: [season("spring to spring + 6 weeks"), season("fall - 6 weeks to fall")],
    recovery: none,
  }

  expect by_species.keys() == ["maple", "pine"]
  expect by_species["maple"] == [repot(), chop]
  expect by_species["pine"] == [feed]
}

test "\"all year\" can be written wherever a season can" {
  interval = each("1 month", "as needed")
  cell = each("All Year", "all year or fall to fall", "fall to fall OR ALL YEAR")
  by_species = rules_in("{rules_header}elm,wire,{interval},{cell},none")
  expect by_species["elm"][0].seasons.has(season("all year"))
}

table BadRule | row: Str                                   | message: Str {
  no_species  | ",feed,1 day,spring to fall,none"          | "a rule needs a species and a job"
  no_job      | "elm,,1 day,spring to fall,none"           | "a rule needs a species and a job"
  no_season   | "elm,feed,1 day,,none"                     | "\"feed\" needs a season"
  twice       | "Elm,Wire,1 day,spring to fall,none"       | "\"Elm\" already has a rule for \"Wire\""
  backwards   | "elm,feed,1 day,fall to fall - 1 day,none" | "the season \"fall to fall - 1 day\" ends before it starts"
  no_interval | "elm,feed,0 days,spring to fall,none"      | "every is \"0 days\", and should be like \"6 weeks\", or \"as needed\""
  no_recovery | "elm,feed,1 day,spring to fall,"           | "recovery is \"\", and should be like \"6 weeks\", or \"none\""
}

test "a mistake in a rule is reported with its line" {
  bad = each(BadRule.all)
  expect rules_in("{rules_header}elm,wire,as needed,,none\n{bad.row}") fails Mistake {
    file: "rules.csv",
    line: 3,
    message: bad.message,
  }
}

test "repotting and heavy pruning have to have a recovery time" {
  name = each("repot", "Repotting", "re-pot", "heavy prune", "Heavy_Pruning", "prune (heavy)")
  job = each("", "spring ", "full ", "2nd-") + name + each("", " in fall")
  message = "\"{job}\" weakens a tree, so it needs a recovery time"
  expect rules_in("{rules_header}elm,{job},1 year,spring to fall,none") fails Mistake {
    file: "rules.csv",
    line: 2,
    message,
  }
}

test "a repot that's only done as needed has to have a recovery time too" with scenarios {
  garden = Garden {
    rule_rows: """
      maple,repot,2 years,spring - 28 days to spring + 7 days,8 weeks
      maple,prepare pots,1 year,all year,none
      maple,spring re-pot,as needed,,none
      """,
    tree_rows: "Amber,maple",
    history_rows: "2025-03-25,Amber,repot",
  }

  garden.expect_refusal(
    "rules.csv, line 4: \"spring re-pot\" weakens a tree, so it needs a recovery time"
  )
}

test always_weakens {
  "SpringRepot"           => true
  "spring re pot"         => true
  "prune heavily"         => true
  "light prune"           => false
  "heavy feed"            => false
  "prune heavenly bamboo" => false
  "prepare pots"          => false
  "report"                => false
}

// The minutes column.

test "a rule's minutes are needed with time.csv, and ignored without it" {
  row = "elm,wire,{each("1 year", "as needed")},all year,none"
  (text, line) = each(
    ("{rules_header}{row}", 1),
    ("{timed_rules_header}{row},{each("", "-5", "1441", "about an hour")}", 2),
    ("minutes,{timed_rules_header}5,{row},5", 1),
  )

  free = FreeTime { weekdays: [1440; 7] }
  expect rules_in(text, free) fails Mistake { file: "rules.csv", line, .. }
  expect rules_in(text)["elm"][0].minutes == 0
}

test "without time.csv, the minutes column is ignored" with scenarios {
  garden = Garden {
    rule_rows: "",
    tree_rows: "Amber,Maple\nBough,Maple",
    history_rows: """
      2025-03-23,Amber,repot
      2025-03-23,Bough,repot
      2026-10-26,Amber,shelter
      2026-10-26,Bough,shelter
      """,
  }

  rules = timed_rules_header + """
    Maple,repot,2 years,spring - 4 weeks to spring + 1 week,8 weeks,about an hour
    Maple,shelter,1 year,fall - 1 week to fall + 1 week,none,10
    """

  stdout = """
    Bonsai calendar, 2027-01-06 to 2028-01-05

    Date        Tree   Job      Recovering through  Note
    2027-03-23  Amber  repot    2027-05-17
    2027-03-23  Bough  repot    2027-05-17
    2027-10-26  Amber  shelter
    2027-10-26  Bough  shelter

    """

  expect_run(Contents { ..garden.contents(), rules }, "--today 2027-01-06", CommandResult {
    stdout,
  })
}

test "a rule that's planned has to fit some weekday, whatever the dates offer" {
  free = read_free_time(rows(:time, "when,minutes\nMonday,30\nSunday,120\n2027-02-06,480"))
  text = "{timed_rules_header}elm,wire,1 year,all year,none,120\nelm,carve,as needed,,none,600\n"
  expect rules_in(text, free)["elm"].map(rule => rule.minutes) == [120, 600]
  expect rules_in("{text}fig,trim,1 year,all year,none,121", free) fails Mistake {
    file: "rules.csv",
    line: 4,
    message: "\"trim\" takes 121 minutes, and time.csv has no weekday with that much time",
  }
}

test "a rule that's too long for every weekday is refused" with scenarios {
  garden = Garden {
    rule_rows: """
      Maple,repot,2 years,spring - 4 weeks to spring + 1 week,8 weeks,60
      Maple,wire,1 year,all year,none,121
      """,
    tree_rows: "Amber,Maple",
    time_rows: "Saturday,120\nSunday,120\n2027-02-06,480",
  }

  message = "\"wire\" takes 121 minutes, and time.csv has no weekday with that much time"
  garden.expect_refusal("rules.csv, line 3: {message}")
}

test "a rule is checked even if every tree skips it" with scenarios {
  garden = Garden {
    rule_rows: "maple,wire,1 year,all year,none,121",
    tree_columns: "tree,species,skip",
    tree_rows: "Old Red,maple,wire",
    time_rows: "Saturday,120",
  }

  message = "\"wire\" takes 121 minutes, and time.csv has no weekday with that much time"
  garden.expect_refusal("rules.csv, line 2: {message}")
}
