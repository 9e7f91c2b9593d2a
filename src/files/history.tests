import server/scenarios
import ../garden { Garden }
import ../helpers { day }
import ../sheet { Mistake }

table BadWork | row: Str                | message: Str {
  no_date     | "2026-02-30,Ken,repot"  | "\"2026-02-30\" isn't a date like 2026-03-28"
  future      | "2027-01-07,Ken,repot"  | "2027-01-07 is after today, 2027-01-06"
  no_tree     | "2026-04-01,Kenn,repot" | "trees.csv has no tree called \"Kenn\""
  no_rule     | "2026-04-01,Ken,wire"   | "rules.csv has no \"wire\" rule for the species of \"Ken\""
}

test "history that can't be used is reported, and not skipped" {
  bad = each(BadWork.all)
  expect trees_in("Ken,pine", bad.row) fails Mistake {
    file: "history.csv",
    line: 2,
    message: bad.message,
  }
}

test "history is accepted from just today's year and the 100 before it" {
  (today, first, last) = each(
    ("2027-01-06", "1927-01-01", "2027-01-01"),
    ("2027-12-31", "1927-01-01", "2027-12-31"),
    ("0050-06-01", "0000-01-01", "0050-01-01"),
  )

  for year in 0..=2200 {
    for date in ["{year.zero_pad(4)}-01-01", "{year.zero_pad(4)}-12-31"] {
      // The row is checked even though a later one is the latest for its job.
      history = "{date},Ken,repot\n{today},Ken,repot"
      if first <= date <= last {
        expect trees_in("Ken,pine", history, today)[0].history[0].day == day(date)
      } else {
        expect trees_in("Ken,pine", history, today) fails Mistake {
          file: "history.csv",
          line: 2,
          ..,
        }
      }
    }
  }
}

test "history from more than 100 years before today's year is refused" with scenarios {
  (history_rows, message) = each(
    ("2024-03-20,A,repot\n0226-12-01,A,heavy prune", "line 3: 0226-12-01"),
    ("1927-01-01,A,repot\n2024-03-20,A,repot\n1926-12-31,A,heavy prune", "line 4: 1926-12-31"),
  )

  garden = Garden {
    rule_rows: """
      Maple,repot,2 years,spring - 4 weeks to spring + 1 week,8 weeks
      Maple,heavy prune,as needed,,6 months
      """,
    tree_rows: "A,Maple",
    history_rows,
  }

  garden.expect_refusal("history.csv, {message} is more than 100 years before today, 2027-01-06")
}

test "history can be from today, but not from tomorrow" with scenarios {
  garden = Garden {
    rule_rows: "maple,repot,2 years,spring - 28 days to spring + 7 days,8 weeks",
    tree_rows: "Amber,maple",
    history_rows: "2027-01-06,Amber,repot\n2027-01-07,Amber,repot",
  }

  garden.expect_refusal("history.csv, line 3: 2027-01-07 is after today, 2027-01-06")
}
