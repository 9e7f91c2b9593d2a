// Lines, quotes and columns, which work the same way in all the grower's files.
import server/scenarios
import ./files { Contents }
import ./garden { Garden }
import ./helpers { day }
import ./samples { Sample }

const open_quote = "a quote isn't closed, and every cell has to stay on one line"
const carriage_return = "a cell has a carriage return, and every cell has to stay on one line"

// Lines and quotes.

test "a row with a missing cell is reported" {
  expect rows(:frost, "spring,fall\nApril 15") fails Mistake { line: 2, .. }
}

test "a blank line is no row, but counts towards the lines below it" {
  found = rows(:trees, "tree,species,notes\nKen,elm,\"pale, dry: so fed, well\"\n\nMori,elm,\n")
  expect found.map(row => "{row.place.line} {row.cell(:tree)}") == ["2 Ken", "4 Mori"]
}

table Note     | cell: Str        | is_sound: Bool {
  plain        | "pale"           | true
  quoted_comma | `"top, left"`    | true
  doubled      | `"cut to 6"""`   | true
  left_open    | `"new pot, grit` | false
  inch_mark    | `cut to 6"`      | false
  ditto        | `"`              | false
}

// Reads a history that has a line for each note, and counts the jobs that were found.
fn count_history(notes: [Note]) -> Int {
  ending = each("\n", "\r\n")
  var history = "date,tree,job,notes"
  for note in notes {
    history += "{ending}2026-09-10,{each("Ken", `"Elm, old"`)},wire,{note.cell}"
  }

  garden = Garden { rule_rows: "elm,wire,as needed,,none", tree_rows: "Ken,elm\n\"Elm, old\",elm" }
  contents = Contents { ..garden.contents(), history }
  files.read_collection(contents, day("2027-01-06")).trees.sum(tree => tree.history.size)
}

test "each line is read as a row of its own, or the first bad one is named, whatever follows" {
  notes = [each(Note.all), each(Note.all), each(Note.all)]
  if notes.find_where(note => not note.is_sound) is some(at) {
    message = if notes[at] is :inch_mark {
      "{csv.ErrorKind.bare_quote.message()}"
    } else {
      open_quote
    }

    expect count_history(notes) fails Mistake { file: "history.csv", line: at + 2, message }
  } else {
    expect count_history(notes) == notes.size
  }
}

fn Sample.expect_refused(self, text: Str, line: Int, message: Str) {
  file = @file
  expect @read_as(text) fails Mistake { file, line, message }
}

test "stray quotes on any two lines of a file are refused, whatever the notes say" {
  sample = each(Sample.all)
  opening = each(`"`, `"big`, `"pale, dry`, `"a,b,c,d,e,f`)
  closing = each(`"`, `12"`, `trunk, 12"`, `a,b,c,d,e,f"`)
  comma = each(",", ", ")
  ending = each("\n", "\r\n", "\n\n")
  for position in 0..=sample.column_count() {
    for last in 1..sample.line_count() {
      for first in 0..last {
        text = sample.with_column(position, [(first, opening), (last, closing)], comma)
        sample.expect_refused(
          text.replace("\n", ending),
          first * ending.count("\n") + 1,
          open_quote,
        )
      }
    }
  }
}

test "a cell that has a line break is refused where it starts, in any column of any file" {
  sample = each(Sample.all)
  (note, message) = each(
    ("pale\ndry", open_quote),
    ("pale\rdry", carriage_return),
    ("Mix:\r\nakadama, pumice, lava, bark, grit, moss\r\nwatered", open_quote),
    ("Juniper, from Kew\n2026-04-01, fine\n2 years", open_quote),
  )

  for position in 0..=sample.column_count() {
    for line in 0..sample.line_count() {
      sample.expect_refused(sample.with_column(position, [(line, "\"{note}\"")]), line + 1, message)
    }
  }
}

test "a line break is refused even where it would be trimmed off, or its row is otherwise blank" {
  sample = each(Sample.all)
  (line_break, message) = each(("\n", open_quote), ("\r\n", open_quote), ("\r", carriage_return))
  is_blank = each(false, true)
  for at in 0..sample.line_count() {
    for position in 0..sample.column_count() {
      var lines = sample.text().lines().map(line => Text(line))
      var cells = lines[at].split(',').map(cell => if is_blank { "" } else { Text(cell) })
      cells[position] = "\"{cells[position]}{line_break}\""
      lines[at] = cells.join(",")
      sample.expect_refused(lines.join("\n"), at + 1, message)
    }
  }
}

test "quoted commas, doubled quotes and Windows line endings change nothing, in any file" {
  sample = each(Sample.all)
  note = each(`"pale, dry"`, `"cut back to 6"""`, `""""`, `""`)
  ending = each("\n", "\r\n")
  plain = sample.read_as(sample.text())
  for position in 0..=sample.column_count() {
    for line in 0..sample.line_count() {
      text = sample.with_column(position, [(line, note)]).replace("\n", ending)
      expect sample.read_as(text) == plain
    }
  }
}

test "the command names the open quote in each of the owner's examples" with scenarios {
  garden = Garden {
    rule_rows: """
      Japanese maple,repot,2 years,spring - 28 days to spring + 7 days,8 weeks
      Japanese maple,heavy prune,3 years,fall + 7 days to fall + 35 days,6 months
      Juniper,repot,3 years,spring - 14 days to spring + 28 days,3 months
      Juniper,wire,12 months,fall to spring - 28 days,none
      """,
    tree_rows: "Old Red,Japanese maple\nCascade,Juniper\n\"Juniper, cascade\",Juniper",
    history_columns: "date,tree,job,notes",
  }

  comma_in_name = """
    2025-03-25,Old Red,repot,
    2026-04-10,"Juniper, cascade",repot,"new pot, more grit
    2026-11-08,Old Red,heavy prune,cut back to 6"
    """
  later_quote = """
    2025-03-25,Old Red,repot,"new pot
    2026-04-10,Cascade,repot,
    2026-11-08,Old Red,heavy prune,"top, left side"
    """
  notes_second = """
    2025-03-25,,Old Red,repot
    2026-11-08,"took off the top
    sealed the cuts,Old Red,heavy prune
    2026-11-15,lowered by 2",Cascade,wire
    """
  two_lines = "Old Red,Japanese maple,\nCascade,Juniper,\"from the nursery\nkeep in full sun\""

  (changed, place) = each(
    (Garden { ..garden, history_rows: comma_in_name }, "history.csv, line 3"),
    (Garden { ..garden, history_rows: later_quote }, "history.csv, line 2"),
    (
      Garden { ..garden, history_columns: "date,notes,tree,job", history_rows: notes_second },
      "history.csv, line 3",
    ),
    (
      Garden { ..garden, tree_columns: "tree,species,notes", tree_rows: two_lines },
      "trees.csv, line 3",
    ),
  )

  changed.expect_refusal("{place}: {open_quote}")
}

// Columns.

test "other columns change nothing, whatever they're called" {
  sample = each(Sample.all)
  left = each("", " ", "notes", "NOTES", "pot", "Juniper", "Cascade", "none")
  right = each("", " ", "notes", "Notes ", "Juniper", "Cascade", "none", "May 1")
  expect sample.read_as(sample.between_columns(left, right, each(0, 2)))
    == sample.read_as(sample.text())
}

test "a needed column that's missing or repeated is refused on the header's line" {
  sample = each(Sample.all)
  blank_lines = each(0..3)
  for column in sample.text().lines()[0].split(',') {
    for (text, message) in [
      (
        sample.between_columns("", column.upper_ascii(), blank_lines),
        "two columns have the same name",
      ),
      (
        sample.between_columns("", "", blank_lines).replace(",{column},", ",other,"),
        "there's no \"{column}\" column",
      ),
    ] {
      if column == "skip" and message.starts_with("there's no") { continue }  // It isn't needed.
      expect sample.read_as(text) fails Mistake {
        file: sample.file,
        line: blank_lines + 1,
        message,
      }
    }
  }
}

fn tree_and_skip(text: Str) -> List<Text> {
  rows(:trees, text).map(row => "{row.cell(:tree)}: {row.cell(:skip)}")
}

test "other columns are ignored, even if they share a name" {
  expect tree_and_skip("notes,tree,species,{each("notes", "Notes ")}\npale,Ken,elm,dry\n")
    == ["Ken: "]
}

test "an optional column is blank if it's left out, and can't be repeated" {
  expect tree_and_skip(" Skip,tree,species\n feed ,Ken,elm") == ["Ken: feed"]
  expect tree_and_skip("notes,tree,species\nfeed,Ken,elm") == ["Ken: "]
  expect tree_and_skip("skip\nfeed") fails Mistake { message: "there's no \"tree\" column", .. }
  expect tree_and_skip("skip,tree,species,SKIP\n,Ken,elm,") fails Mistake {
    message: "two columns have the same name",
    ..,
  }
}

test "a mistake in the header is reported on the header's line" {
  expect rows(:history, "\n\ndate,tree\n") fails Mistake { line: 3, .. }
}
