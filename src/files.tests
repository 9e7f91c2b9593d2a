import ./helpers { north, period, repot, season }

const rules_header = "species,job,every,season,recovery\n"

test "frost dates are read, as a spreadsheet might save them" {
  expect read_frosts("\u{feff}Town, Fall ,Spring\r\nHome,20 Oct, April 15\r\n,,\r\n") == north
}

table BadFrosts | text: Str                  | line: Int | message: Str {
  empty         | ""                         | 1         | "there's no \"spring\" column"
  no_column     | "spring\nApril 15"         | 1         | "there's no \"fall\" column"
  no_row        | "spring,fall"              | 1         | "there has to be exactly one row of dates"
  two_rows      | "spring,fall\na,b\nc,d"    | 3         | "there has to be exactly one row of dates"
  same          | "spring,fall\nMay 1,1 May" | 2         | "the two frosts are on the same date"
  numbers       | "spring,fall\n\n4/5,1 May" | 3         | "\"4/5\" isn't a date that comes every year, such as April 15"
}

test "a mistake in the frost dates is reported with its line" {
  bad = each(BadFrosts.all)
  expect read_frosts(bad.text) fails Mistake {
    file: "frost.csv",
    line: bad.line,
    message: bad.message,
  }
}

test "a row with a missing cell is reported" {
  expect read_frosts("spring,fall\nApril 15") fails Mistake { line: 2, .. }
}

test "rules are grouped by species" {
  by_species = read_rules(
    rules_header + """
      Maple, repot, 2 years, spring - 4 weeks to spring + 1 week, 6 weeks
      Pine, feed, 1 month, spring to spring + 6 weeks OR fall - 6 weeks to fall, None
      MAPLE, trunk chop, as needed, , 1 year
      """,
    north,
  )

  chop = Rule { name: "trunk chop", interval: none, seasons: [], recovery: period("1 year") }
  feed = Rule {
    name: "feed",
    interval: period("1 month"),
    seasons: [season("spring to spring + 6 weeks"), season("fall - 6 weeks to fall")],
    recovery: none,
  }

  expect by_species.keys() == ["maple", "pine"]
  expect by_species["maple"] == [repot(), chop]
  expect by_species["pine"] == [feed]
}

table BadRule | row: Str                                   | message: Str {
  no_species  | ",feed,1 day,spring to fall,none"          | "a rule needs a species and a job"
  no_job      | "elm,,1 day,spring to fall,none"           | "a rule needs a species and a job"
  no_season   | "elm,feed,1 day,,none"                     | "\"feed\" needs a season"
  twice       | "Elm,Wire,1 day,spring to fall,none"       | "\"Elm\" already has a rule for \"Wire\""
  backwards   | "elm,feed,1 day,fall to fall - 1 day,none" | "the season \"fall to fall - 1 day\" ends before it starts"
  no_interval | "elm,feed,0 days,spring to fall,none"      | "every is \"0 days\", and should be like \"6 weeks\", or \"as needed\""
  no_recovery | "elm,feed,1 day,spring to fall,"           | "recovery is \"\", and should be like \"6 weeks\", or \"none\""
}

test "a mistake in a rule is reported with its line" {
  bad = each(BadRule.all)
  expect read_rules("{rules_header}elm,wire,as needed,,none\n{bad.row}", north) fails Mistake {
    file: "rules.csv",
    line: 3,
    message: bad.message,
  }
}

test "repotting and heavy pruning have to have a recovery time" {
  job = each("repot", "Repotting", "re-pot", "heavy prune", "Heavy_Pruning", "prune (heavy)")
  message = "\"{job}\" weakens a tree, so it needs a recovery time"
  expect read_rules("{rules_header}elm,{job},1 year,spring to fall,none", north) fails Mistake {
    file: "rules.csv",
    line: 2,
    message,
  }
}

expect not always_weakens("light prune")
