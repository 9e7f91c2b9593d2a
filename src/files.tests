// Reading all the files together. Each file's own tests are in files/.
import server/scenarios { CommandResult }
import ./garden { Garden }
import ./helpers { day, repot }
import ./main { expect_run }
import ./plain_reader
import ./samples { Sample }
import ./sheet { Mistake }

pub const wire_and_repot = """
  maple,wire,as needed,,none
  maple,repot,2 years,spring - 4 weeks to spring + 1 week,6 weeks
  pine,repot,2 years,spring - 4 weeks to spring + 1 week,6 weeks
  """

pub fn trees_in(tree_rows: Str, history_rows: Str = "", today: Str = "2027-01-06") -> List<Tree> {
  Garden { rule_rows: wire_and_repot, tree_rows, history_rows, today }.collection().trees
}

test "each tree gets its species' rules and its own history" {
  trees = trees_in(
    "Érable,Maple\n\"Pine, old\",pine\nNew,pine",
    "2027-01-06,ÉRABLE,Repot\n2025-04-01,\"pine, old\",repot\n2020-06-01,érable,wire",
  )

  expect trees.map(tree => tree.name) == ["Érable", "Pine, old", "New"]
  expect trees[0].history
    == [Work { job: 1, day: day("2027-01-06") }, Work { job: 0, day: day("2020-06-01") }]
  expect trees[1].history == [Work { job: 0, day: day("2025-04-01") }]
  expect trees[2] == Tree { name: "New", rules: [repot()], history: [] }
}

test "files are read as a spreadsheet might save them, for a garden in the south" with scenarios {
  contents = Contents {
    frost: "\u{feff}Town,Fall,Spring\r\nHome,10 May,Sep 25\r\n,,\r\n",
    rules: "Recovery,Job,notes,Species,Season,Every\r\n"
      + "6 weeks,repot,,olive,spring - 2 weeks to spring + 3 weeks,2 years\r\n"
      + ",,,,,\r\n"
      + "None,feed,\"half strength, at first\",olive,Spring + 4 weeks to Autumn - 4 weeks,2 months\r\n",
    trees: "tree,species\nGnarl,olive\n",
    history: "job,tree,date\r\nFeed,GNARL,2026-12-31\r\nrepot, Gnarl ,2025-09-20\r\n",
  }

  stdout = """
    Bonsai calendar, 2027-01-06 to 2028-01-05

    Date        Tree   Job    Recovering through  Note
    2027-02-28  Gnarl  feed
    2027-09-20  Gnarl  repot  2027-10-31
    2027-10-23  Gnarl  feed                       due 2027-04-28, waits for its season
    2027-12-23  Gnarl  feed

    """

  expect_run(contents, "--today 2027-01-06", CommandResult { stdout })
}

test "of several files with mistakes, the one that's read first is reported" {
  order: List<Sample> = [:frost, :weekends, :timed_rules, :trees, :history]
  first = each(0..order.size)

  // The first mistake is in what a row means, and each later file can't even be split.
  bad_row = List.filled(order[first].column_count(), "x").join(",")
  [frost, time, rules, trees, history] = List.filled_by(order.size, i => {
    if i < first { order[i].text() } else if i == first { order[i].text() + bad_row } else { "\"" }
  }) else panic("there are five files")

  contents = Contents { frost, time, rules, trees, history }
  file = order[first].file
  expect read_collection(contents, day("2027-01-06")) fails Mistake { file, .. }
}

test "damage at any byte of any file is read as the plain reader reads it" {
  sample = each(Sample.all)
  byte: u8? = each(none, ',', '\n', '\r', '"', ' ', '-', '1', '7', 'X')
  today = day("2027-01-06")
  for index in 0..sample.original.size {
    contents = sample.replaced_by(sample.damaged(index, byte).utf8_lossy())
    if plain_reader.read(contents, today) is some(all) {
      expect read_collection(contents, today) == all
    } else {
      expect read_collection(contents, today) fails Mistake { .. }
    }
  }
}
