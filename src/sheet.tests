// Lines, quotes and columns, which work the same way in all the grower's files.
import server/scenarios
import ./files { Contents }
import ./garden { Garden }
import ./helpers { day }
import ./samples { Sample }

pub const open_quote = "a quote isn't closed, and every cell has to stay on one line"

// Lines and quotes.

test "a row with a missing cell is reported" {
  expect rows(:frost, "spring,fall\nApril 15") fails Mistake { line: 2, .. }
}

test "rows between two stray quotes aren't lost" {
  (opening, closing) = each((`"`, `"`), (`"big`, `12"`))
  between = each("\n", "\r\n", "\n\n", "\nSunday,5,5\n")
  text = each(
    "when,minutes,notes\nMonday,5,{opening}{between}Friday,5,{closing}\n",
    "notes,when,minutes\n{opening},Monday,5{between}{closing},Friday,5\n",
  )

  expect rows(:time, text) fails Mistake { file: "time.csv", line: 2, message: open_quote }
}

test "a note of two lines is refused, and is accepted on one" {
  (line_break, message) = each(
    ("\n", open_quote),
    ("\r\n", open_quote),
    ("\r", "a cell has a carriage return, and every cell has to stay on one line"),
  )

  text = "tree,species,notes\nKen,elm,\"pale, dry{line_break}so fed, well\"\n\nMori,elm,\n"
  expect rows(:trees, text) fails Mistake { line: 2, message, .. }

  found = rows(:trees, text.replace("dry{line_break}", "dry: "))
  expect found.map(row => "{row.place.line} {row.cell(:tree)}") == ["2 Ken", "4 Mori"]
}

test "stray quotes don't hide a heavy prune, in a note with a comma or in a heading" {
  (heading, note, line) = each(("notes", `"pale, dry`, 2), (`"notes`, "", 1))
  garden = Garden {
    rule_rows: "elm,heavy prune,as needed,,6 months\nelm,wire,as needed,,none",
    tree_rows: "Ken,elm",
    history_columns: "date,tree,job,{heading}",
    history_rows: """
      2026-09-10,Ken,wire,{note}
      2026-11-08,Ken,heavy prune,
      2026-11-15,Ken,wire,trunk is now 2"
      """,
  }

  expect garden.collection() fails Mistake { file: "history.csv", line, message: open_quote }
}

table Note     | cell: Str        | is_sound: Bool {
  plain        | "pale"           | true
  quoted_comma | `"top, left"`    | true
  doubled      | `"cut to 6"""`   | true
  left_open    | `"new pot, grit` | false
  inch_mark    | `cut to 6"`      | false
  ditto        | `"`              | false
}

// Reads a history that has a line for each note, and counts the jobs that were found.
fn count_history(notes: [Note]) -> Int {
  ending = each("\n", "\r\n")
  var history = "date,tree,job,notes"
  for note in notes {
    history += "{ending}2026-09-10,{each("Ken", `"Elm, old"`)},wire,{note.cell}"
  }

  garden = Garden { rule_rows: "elm,wire,as needed,,none", tree_rows: "Ken,elm\n\"Elm, old\",elm" }
  contents = Contents { ..garden.contents(), history }
  files.read_collection(contents, day("2027-01-06")).trees.sum(tree => tree.history.size)
}

test "each line is read as a row of its own, or the first bad one is named, whatever follows" {
  notes = [each(Note.all), each(Note.all), each(Note.all)]
  if notes.find_where(note => not note.is_sound) is some(at) {
    expect count_history(notes) fails Mistake { file: "history.csv", line: at + 2, .. }
  } else {
    expect count_history(notes) == notes.size
  }
}

fn Sample.expect_refused(self, text: Str, line: Int) {
  file = @file
  expect @read_as(text) fails Mistake { file, line, .. }
}

test "stray quotes on any two lines of a file are refused, whatever the notes say" {
  sample = each(Sample.all)
  opening = each(`"`, `"big`, `"pale, dry`, `"a,b,c,d,e,f`)
  closing = each(`"`, `12"`, `trunk, 12"`, `a,b,c,d,e,f"`)
  comma = each(",", ", ")
  for position in 0..=sample.column_count() {
    for last in 1..sample.line_count() {
      for first in 0..last {
        text = sample.with_column(position, [(first, opening), (last, closing)], comma)
        sample.expect_refused(text, first + 1)
      }
    }
  }
}

test "a cell that has a line break is refused where it starts, in any column of any file" {
  sample = each(Sample.all)
  note = each(
    "pale\ndry",
    "pale\rdry",
    "Mix:\r\nakadama, pumice, lava, bark, grit, moss\r\nwatered",
    "Juniper, from Kew\n2026-04-01, fine\n2 years",
  )

  for position in 0..=sample.column_count() {
    for line in 0..sample.line_count() {
      sample.expect_refused(sample.with_column(position, [(line, "\"{note}\"")]), line + 1)
    }
  }
}

test "a line break is refused even where it would be trimmed off, or its row is otherwise blank" {
  sample = each(Sample.all)
  line_break = each("\n", "\r\n", "\r")
  is_blank = each(false, true)
  for at in 0..sample.line_count() {
    for position in 0..sample.column_count() {
      var lines = sample.text().lines().map(line => Text(line))
      var cells = lines[at].split(',').map(cell => if is_blank { "" } else { Text(cell) })
      cells[position] = "\"{cells[position]}{line_break}\""
      lines[at] = cells.join(",")
      sample.expect_refused(lines.join("\n"), at + 1)
    }
  }
}

test "quoted commas, doubled quotes and Windows line endings change nothing, in any file" {
  sample = each(Sample.all)
  note = each(`"pale, dry"`, `"cut back to 6"""`, `""""`, `""`)
  ending = each("\n", "\r\n")
  plain = sample.read_as(sample.text())
  for position in 0..=sample.column_count() {
    for line in 0..sample.line_count() {
      text = sample.with_column(position, [(line, note)]).replace("\n", ending)
      expect sample.read_as(text) == plain
    }
  }
}

test "a ditto mark in the skip column doesn't hide a tree" {
  text = Sample.trees.with_column(each(0..=2), [(0, "skip"), (1, `"`), (2, `"`)])
  expect Sample.trees.read_as(text) fails Mistake { file: "trees.csv", line: 2, .. }
}

const juniper_rules = """
  Juniper,repot,3 years,spring - 14 days to spring + 28 days,3 months
  Juniper,wire,12 months,fall to spring - 28 days,none
  """

const maple_rules = """
  Japanese maple,repot,2 years,spring - 28 days to spring + 7 days,8 weeks
  Japanese maple,heavy prune,3 years,fall + 7 days to fall + 35 days,6 months
  """

test "stray quotes don't hide a heavy prune after a name that has a comma" with scenarios {
  garden = Garden {
    rule_rows: "{maple_rules}\n{juniper_rules}",
    tree_rows: "Old Red,Japanese maple\n\"Juniper, cascade\",Juniper",
    history_columns: "date,tree,job,notes",
    history_rows: """
      2025-03-25,Old Red,repot,
      2026-04-10,"Juniper, cascade",repot,"new pot, more grit
      2026-11-08,Old Red,heavy prune,cut back to 6"
      """,
  }

  garden.expect_refusal("history.csv, line 3: {open_quote}")
}

test "a note of two lines that isn't closed doesn't hide a heavy prune" with scenarios {
  garden = Garden {
    rule_rows: "{maple_rules}\n{juniper_rules}",
    tree_rows: "Old Red,Japanese maple\nCascade,Juniper",
    history_columns: "date,notes,tree,job",
    history_rows: """
      2025-03-25,,Old Red,repot
      2026-11-08,"took off the top
      sealed the cuts,Old Red,heavy prune
      2026-11-15,lowered by 2",Cascade,wire
      """,
  }

  garden.expect_refusal("history.csv, line 3: {open_quote}")
}

test "a note of two lines is refused, even if it's properly quoted" with scenarios {
  garden = Garden {
    rule_rows: "{maple_rules}\n{juniper_rules}",
    tree_columns: "tree,species,notes",
    tree_rows: """
      Old Red,Japanese maple,
      Cascade,Juniper,"from the nursery
      keep in full sun"
      """,
  }

  garden.expect_refusal("trees.csv, line 3: {open_quote}")
}

test "a quote that's left open is blamed on its own line, and not on the next quote"
    with scenarios {
  garden = Garden {
    rule_rows: "{maple_rules}\n{juniper_rules}",
    tree_rows: "Old Red,Japanese maple\nCascade,Juniper",
    history_columns: "date,tree,job,notes",
    history_rows: """
      2025-03-25,Old Red,repot,"new pot
      2026-04-10,Cascade,repot,
      2026-11-08,Old Red,heavy prune,"top, left side"
      """,
  }

  garden.expect_refusal("history.csv, line 2: {open_quote}")
}

// Columns.

test "other columns change nothing, whatever they're called" {
  sample = each(Sample.all)
  left = each("", " ", "notes", "NOTES", "pot", "Juniper", "Cascade", "none")
  right = each("", " ", "notes", "Notes ", "Juniper", "Cascade", "none", "May 1")
  expect sample.read_as(sample.between_columns(left, right, each(0, 2)))
    == sample.read_as(sample.text())
}

test "a needed column that's missing or repeated is refused on the header's line" {
  sample = each(Sample.all)
  blank_lines = each(0..3)
  for column in sample.text().lines()[0].split(',') {
    for (text, message) in [
      (
        sample.between_columns("", column.upper_ascii(), blank_lines),
        "two columns have the same name",
      ),
      (
        sample.between_columns("", "", blank_lines).replace(",{column},", ",other,"),
        "there's no \"{column}\" column",
      ),
    ] {
      if column == "skip" and message.starts_with("there's no") { continue }  // It isn't needed.
      expect sample.read_as(text) fails Mistake {
        file: sample.file,
        line: blank_lines + 1,
        message,
      }
    }
  }
}

fn tree_and_skip(text: Str) -> List<Text> {
  rows(:trees, text).map(row => "{row.cell(:tree)}: {row.cell(:skip)}")
}

test "other columns are ignored, even if they share a name" {
  expect tree_and_skip("notes,tree,species,{each("notes", "Notes ")}\npale,Ken,elm,dry\n")
    == ["Ken: "]
}

test "an optional column is blank if it's left out, and can't be repeated" {
  expect tree_and_skip(" Skip,tree,species\n feed ,Ken,elm") == ["Ken: feed"]
  expect tree_and_skip("notes,tree,species\nfeed,Ken,elm") == ["Ken: "]
  expect tree_and_skip("skip\nfeed") fails Mistake { message: "there's no \"tree\" column", .. }
  expect tree_and_skip("skip,tree,species,SKIP\n,Ken,elm,") fails Mistake {
    message: "two columns have the same name",
    ..,
  }
}

test "a mistake in the header is reported on the header's line" {
  expect rows(:history, "\n\ndate,tree\n") fails Mistake { line: 3, .. }
}
