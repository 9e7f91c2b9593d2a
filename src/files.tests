// Reading all the files together. Each file's own tests are in files/.
import ./garden { Garden }
import ./helpers { day, repot }
import ./plain_reader
import ./samples { Sample }
import ./sheet { Mistake }

pub const wire_and_repot = """
  maple,wire,as needed,,none
  maple,repot,2 years,spring - 4 weeks to spring + 1 week,6 weeks
  pine,repot,2 years,spring - 4 weeks to spring + 1 week,6 weeks
  """

pub fn trees_in(tree_rows: Str, history_rows: Str = "", today: Str = "2027-01-06") -> List<Tree> {
  Garden { rule_rows: wire_and_repot, tree_rows, history_rows, today }.collection().trees
}

test "each tree gets its species' rules and its own history" {
  trees = trees_in(
    "Érable,Maple\n\"Pine, old\",pine\nNew,pine",
    "2027-01-06,ÉRABLE,Repot\n2025-04-01,\"pine, old\",repot\n2020-06-01,érable,wire",
  )

  expect trees.map(tree => tree.name) == ["Érable", "Pine, old", "New"]
  expect trees[0].history
    == [Work { job: 1, day: day("2027-01-06") }, Work { job: 0, day: day("2020-06-01") }]
  expect trees[1].history == [Work { job: 0, day: day("2025-04-01") }]
  expect trees[2] == Tree { name: "New", rules: [repot()], history: [] }
}

test "damage at any byte of any file is read as the plain reader reads it" {
  sample = each(Sample.all)
  byte: u8? = each(none, ',', '\n', '\r', '"', ' ', '-', '1', '7', 'X')
  today = day("2027-01-06")
  for index in 0..sample.original.size {
    contents = sample.replaced_by(sample.damaged(index, byte).utf8_lossy())
    if plain_reader.read(contents, today) is some(all) {
      expect read_collection(contents, today) == all
    } else {
      expect read_collection(contents, today) fails Mistake { .. }
    }
  }
}
