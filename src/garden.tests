// A short way for a test to write a grower's files, and then to read them or run the command on
// them.
import server/scenarios { CommandResult }
import ./files { Collection, Contents }
import ./helpers { day }
import ./main { expect_run, refusal }

// The rows of a grower's files, whose frosts are April 15 and October 20.
pub data Garden {
  rule_rows: Text,
  tree_columns: Text = "tree,species",
  tree_rows: Text = "",
  history_columns: Text = "date,tree,job",
  history_rows: Text = "",
  time_rows: Text? = none,  // With these, the rules have a minutes column.
  today: Text = "2027-01-06",
  months: Int? = none,
}

pub fn Garden.contents(self) -> Contents {
  minutes = if @time_rows is none { "" } else { ",minutes" }
  Contents {
    frost: "spring,fall\nApril 15,October 20\n",
    rules: "species,job,every,season,recovery{minutes}\n{@rule_rows}\n",
    trees: "{@tree_columns}\n{@tree_rows}\n",
    history: "{@history_columns}\n{@history_rows}\n",
    time: @time_rows.map(rows => "when,minutes\n{rows}\n"),
  }
}

pub fn Garden.collection(self) -> Collection { files.read_collection(@contents(), day(@today)) }

// This and the next two run the real main, so a test that calls them has to say `with scenarios`.
pub fn Garden.expect_result(self, expected: CommandResult) {
  months = if @months is some(count) { " --months {count}" } else { "" }
  expect_run(@contents(), "--today {@today}{months}", expected)
}

pub fn Garden.expect_calendar(self, stdout: Str) { @expect_result(CommandResult { stdout }) }

pub fn Garden.expect_refusal(self, message: Str) { @expect_result(refusal(1, message)) }
