import server/scenarios { CommandResult }
import ../garden { Garden }
import ../main { no_tree_warning }

test "a mistyped species gets a warning, and the calendar is still printed" with scenarios {
  garden = Garden {
    rule_rows: """
      Japanese maple,repot,2 years,spring - 28 days to spring + 7 days,8 weeks
      Japanese maple,heavy prune,3 years,fall + 7 days to fall + 35 days,6 months
      Japanese mapel,shelter,12 months,fall - 7 days to fall + 7 days,none
      """,
    tree_rows: "Old Red,Japanese maple",
    history_columns: "date,tree,job,notes\r",
    history_rows: "2025-03-25,Old Red,repot,\"new pot, more grit\"\r\n"
      + "2026-11-08,Old Red,heavy prune,\"cut back to 6\"\"\"\r",
  }

  stdout = """
    Bonsai calendar, 2027-01-06 to 2028-01-05

    Nothing to do.

    Due by 2028-01-05, but has to wait until later

    Date        Tree     Job    Recovering through  Note
    2028-03-18  Old Red  repot  2028-05-12          postponed, see below

    Postponed for recovery

    Old Red: repot, due 2027-03-25, moves to 2028-03-18
      2027-03-25 to 2027-04-22: recovering through 2027-05-07 from the heavy prune done on 2026-11-08
      2027-04-23 to 2028-03-17: out of season

    """

  garden.expect_result(CommandResult { stdout, stderr: no_tree_warning(4, "Japanese mapel") })
}

test "warnings are in the file's order, each with its species' first line and spelling"
    with scenarios {
  garden = Garden {
    rule_rows: """
      Pine,wire,1 year,all year,none
      maple,repot,2 years,spring - 4 weeks to spring + 1 week,8 weeks

      PINE,feed,4 weeks,spring to fall,none
      Elm,wire,1 year,all year,none
      """,
    tree_rows: "Amber,maple",
    history_rows: "2025-03-25,Amber,repot",
  }

  stdout = """
    Bonsai calendar, 2027-01-06 to 2028-01-05

    Date        Tree   Job    Recovering through  Note
    2027-03-25  Amber  repot  2027-05-19

    """

  stderr = no_tree_warning(2, "Pine") + no_tree_warning(6, "Elm")
  garden.expect_result(CommandResult { stdout, stderr })
}

// Spellings that have the same number are the same species.
table Spelling | text: Str        | species: Int {
  plain        | "Red maple"      | 1
  capitals     | "RED MAPLE"      | 1
  mistyped     | "Red mapel"      | 2
  no_break     | "Red\u{a0}maple" | 3
  accented     | "Érable"         | 4
  decomposed   | "e\u{301}rable"  | 4
}

type Owned = no_tree | tree | tree_that_skips_all
type SampleRules = List<(Spelling, Owned)> where it.size <= 6

test "each species that has rules has either a tree or one warning" (samples: SampleRules)
    with scenarios {
  var garden = Garden { rule_rows: "", tree_columns: "tree,species,skip" }

  var stderr = ""
  for i, (spelling, owned) in samples {
    // Blank lines count towards a row's line.
    garden.rule_rows += " {spelling.text} ,job {i},as needed,,none\n\n"
    same =
      List.filled_by(samples.size, k => k).filter(k => samples[k].0.species == spelling.species)
    skip = if owned is :tree_that_skips_all { same.map(k => "job {k}").join(";") } else { "" }
    if owned is not :no_tree { garden.tree_rows += "tree {i},{spelling.text},{skip}\n" }
    if same[0] == i and same.all(k => samples[k].1 is :no_tree) {
      stderr += no_tree_warning(2 + 2 * i, spelling.text)
    }
  }

  stdout = "Bonsai calendar, 2027-01-06 to 2028-01-05\n\nNothing to do.\n"
  garden.expect_result(CommandResult { stdout, stderr })
}

test "a warning can't send control characters to the terminal" with scenarios {
  garden = Garden { rule_rows: "elm\u{1b}[31m,wire,as needed,,none" }

  stdout = "Bonsai calendar, 2027-01-06 to 2028-01-05\n\nNothing to do.\n"
  garden.expect_result(CommandResult { stdout, stderr: no_tree_warning(2, `elm\x1b[31m`) })
}

test "a refusal comes with no warnings, whether it's from reading or from planning" with scenarios {
  (history_rows, message) = each(
    ("2026-04-01,Kenn,chop", "history.csv, line 2: trees.csv has no tree called \"Kenn\""),
    ("2026-04-01,Ken,chop", "\"Ken\" has no clear day for \"chop\" before the year 10000"),
  )

  garden = Garden {
    rule_rows: "fig,wire,as needed,,none\nelm,chop,1 year,spring to spring,9000 years",
    tree_rows: "Ken,elm",
    history_rows,
  }

  garden.expect_refusal(message)
}
