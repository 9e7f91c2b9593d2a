// The skip column of trees.csv, from how it's read to what it does to the calendar.
import server/scenarios
import ./care { Rule, Tree }
import ./files { trees_in, wire_and_repot }
import ./garden { Garden }
import ./helpers { repot }
import ./samples { Sample }
import ./sheet { Mistake }

// Reading the column.

fn skipping(cell: Str) -> List<Tree> {
  garden = Garden {
    rule_rows: wire_and_repot,
    tree_columns: "tree,species,skip",
    tree_rows: "Ken,pine,{cell}\nTwin,pine,",
  }

  garden.collection().trees
}

test "a tree skips a job however its name is spaced, capitalized or repeated" {
  trees = skipping(
    each("repot", " REPOT ", ";repot;;Repot;", "\u{a0};\trepot\u{a0}; ", "\"repot; repot\"")
  )
  expect trees.map(tree => copy tree.rules) == [[Rule { ..repot(), interval: none }], [repot()]]
}

test "spaces, capitals, repeats, spare semicolons and as-needed jobs are fine in skip"
    with scenarios {
  garden = Garden {
    rule_rows: """
      maple,repot,2 years,spring - 28 days to spring + 7 days,8 weeks
      maple,heavy prune,3 years,spring - 42 days to spring,4 months
      maple,wire,1 years,fall to spring - 28 days,none
      maple,defoliate,as needed,,6 weeks
      """,
    tree_columns: "Skip,tree,species",
    tree_rows: """
      ;  Heavy Prune ;WIRE;;defoliate; wire;,Old Red,maple
       ; ,Twin,maple
      """,
    history_rows: """
      2024-03-10,Old Red,heavy prune
      2025-03-25,Old Red,repot
      2026-11-02,Old Red,wire
      2026-03-28,Twin,repot
      2025-03-10,Twin,heavy prune
      2026-11-02,Twin,wire
      """,
  }

  garden.expect_calendar("""
    Bonsai calendar, 2027-01-06 to 2028-01-05

    Date        Tree     Job    Recovering through  Note
    2027-03-25  Old Red  repot  2027-05-19
    2027-11-02  Twin     wire

    """)
}

test "a skip cell that has no names skips nothing" {
  expect skipping(each("", " ", ";", " ; \u{a0};")) == trees_in("Ken,pine\nTwin,pine")
}

test "a skip column that skips nothing changes nothing, wherever it is" {
  cell = each("", " ; ")
  text = Sample.trees.with_column(each(0..=2), [(0, "Skip"), (1, cell), (2, cell)])
  expect Sample.trees.read_as(text) == Sample.trees.read_as(Sample.trees.text())
}

test "a name in skip that the species has no rule for is reported, wherever it is in the cell" {
  name = each("repto", "re pot", "wire", "repot, repot", "none")
  expect skipping("\"{each("", "repot; ", ";;")}{name}{each("", " ;repot")}\"") fails Mistake {
    file: "trees.csv",
    line: 2,
    message: "skip has \"{name}\", and rules.csv has no such rule for \"pine\"",
  }
}

test "a skipped job that only another species has is refused" with scenarios {
  garden = Garden {
    rule_rows: """
      maple,repot,2 years,spring - 28 days to spring + 7 days,8 weeks
      maple,heavy prune,3 years,spring - 42 days to spring,4 months
      juniper,wire,1 years,fall to spring - 28 days,none
      """,
    tree_columns: "tree,species,skip",
    tree_rows: """
      Cascade,juniper,wire
      Old Red,maple,heavy prune; wire
      """,
  }

  garden.expect_refusal(
    "trees.csv, line 3: skip has \"wire\", and rules.csv has no such rule for \"maple\""
  )
}

test "a job with a semicolon in its name can't be skipped" with scenarios {
  garden = Garden {
    rule_rows: "maple,wire; bend,1 year,all year,none",
    tree_columns: "tree,species,skip",
    tree_rows: "Old Red,maple,wire; bend",
  }

  message = "skip has \"wire\", and rules.csv has no such rule for \"maple\""
  garden.expect_refusal("trees.csv, line 2: {message}")
}

test "two skip columns are refused" with scenarios {
  garden = Garden {
    rule_rows: """
      maple,repot,2 years,spring - 28 days to spring + 7 days,8 weeks
      maple,heavy prune,3 years,spring - 42 days to spring,4 months
      """,
    tree_columns: "tree,species,skip,Skip",
    tree_rows: "Old Red,maple,repot,heavy prune",
  }

  garden.expect_refusal("trees.csv, line 1: two columns have the same name")
}

// Planning without a job.

test "a skipped job doesn't hold up its tree's other jobs, and other trees keep it" with scenarios {
  garden = Garden {
    rule_rows: """
      maple,repot,2 years,spring - 28 days to spring + 7 days,8 weeks
      maple,heavy prune,3 years,spring - 42 days to spring,4 months
      """,
    tree_columns: "tree,species,skip",
    tree_rows: """
      Old Red,maple,heavy prune
      Twin,maple,
      """,
    history_rows: """
      2024-03-10,Old Red,heavy prune
      2025-03-25,Old Red,repot
      2024-03-10,Twin,heavy prune
      2025-03-25,Twin,repot
      """,
  }

  garden.expect_calendar("""
    Bonsai calendar, 2027-01-06 to 2028-01-05

    Date        Tree     Job          Recovering through  Note
    2027-03-10  Twin     heavy prune  2027-07-09
    2027-03-25  Old Red  repot        2027-05-19

    Due by 2028-01-05, but has to wait until later

    Date        Tree  Job    Recovering through  Note
    2028-03-18  Twin  repot  2028-05-12          postponed, see below

    Postponed for recovery

    Twin: repot, due 2027-03-25, moves to 2028-03-18
      2027-03-25 to 2027-04-22: recovering through 2027-07-09 from the heavy prune planned for 2027-03-10
      2027-04-23 to 2028-03-17: out of season

    """)
}

test "another tree can use the minutes that a skipped job frees" with scenarios {
  garden = Garden {
    rule_rows: """
      maple,repot,2 years,spring - 28 days to spring + 7 days,8 weeks,60
      maple,heavy prune,3 years,spring - 42 days to spring,4 months,90
      """,
    tree_columns: "tree,species,skip",
    tree_rows: """
      Old Red,maple,heavy prune
      Twin,maple,
      """,
    history_rows: """
      2025-04-10,Old Red,repot
      2026-03-28,Twin,repot
      """,
    time_rows: "Saturday,90",
  }

  garden.expect_calendar("""
    Bonsai calendar, 2027-01-06 to 2028-01-05

    Date        Tree     Job          Recovering through  Note
    2027-03-06  Twin     heavy prune  2027-07-05          not done before, waits for free time
    2027-03-20  Old Red  repot        2027-05-14          due 2027-03-18, waits for free time

    """)
}

test "a tree can skip all its jobs" with scenarios {
  garden = Garden {
    rule_rows: """
      maple,repot,2 years,spring - 28 days to spring + 7 days,8 weeks
      maple,heavy prune,3 years,spring - 42 days to spring,4 months
      """,
    tree_columns: "tree,species,skip",
    tree_rows: "Old Red,maple,repot; heavy prune",
    history_rows: "2020-03-25,Old Red,repot",
  }

  garden.expect_calendar("""
    Bonsai calendar, 2027-01-06 to 2028-01-05

    Nothing to do.

    """)
}

test "a skipped job has no row in the second table either" with scenarios {
  garden = Garden {
    rule_rows: """
      maple,repot,2 years,spring - 28 days to spring + 7 days,8 weeks
      maple,wire,1 years,fall to spring - 28 days,none
      """,
    tree_columns: "tree,species,skip",
    tree_rows: """
      Old Red,maple,repot
      Twin,maple,wire
      """,
    history_rows: """
      2024-03-25,Old Red,repot
      2026-11-02,Old Red,wire
      2024-03-25,Twin,repot
      2026-11-02,Twin,wire
      """,
    today: "2027-06-01",
    months: 6,
  }

  garden.expect_calendar("""
    Bonsai calendar, 2027-06-01 to 2027-11-30

    Date        Tree     Job   Recovering through  Note
    2027-11-02  Old Red  wire

    Due by 2027-11-30, but has to wait until later

    Date        Tree  Job    Recovering through  Note
    2028-03-18  Twin  repot  2028-05-12          overdue since 2026-03-25, waits for its season

    """)
}

test "work that was done keeps its recovery and today's minutes, though it's now skipped"
    with scenarios {
  garden = Garden {
    rule_rows: """
      maple,repot,2 years,all year,8 weeks,30
      maple,heavy prune,3 years,all year,4 months,90
      maple,wire,1 year,all year,none,30
      """,
    tree_columns: "tree,species,skip",
    tree_rows: "Old Red,maple,heavy prune",
    history_rows: "2027-01-09,Old Red,heavy prune",
    time_rows: "Saturday,90",
    today: "2027-01-09",
  }

  garden.expect_calendar("""
    Bonsai calendar, 2027-01-09 to 2028-01-08

    Date        Tree     Job    Recovering through  Note
    2027-01-16  Old Red  wire                       not done before, waits for free time
    2027-05-15  Old Red  repot  2027-07-09          postponed, see below

    Postponed for recovery

    Old Red: repot, not done before, moves to 2027-05-15
      2027-01-09 to 2027-05-08: recovering through 2027-05-08 from the heavy prune done on 2027-01-09
      2027-05-09 to 2027-05-14: not enough free time

    """)
}
