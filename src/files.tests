import ./garden { Garden }
import ./helpers { day, north, period, repot, season }
import ./plain_reader
import ./samples { Sample }
import ./sheet { Mistake }

const wire_and_repot = """
  maple,wire,as needed,,none
  maple,repot,2 years,spring - 4 weeks to spring + 1 week,6 weeks
  pine,repot,2 years,spring - 4 weeks to spring + 1 week,6 weeks
  """

fn trees_in(tree_rows: Str, history_rows: Str = "", today: Str = "2027-01-06") -> List<Tree> {
  Garden { rule_rows: wire_and_repot, tree_rows, history_rows, today }.collection().trees
}

test "each tree gets its species' rules and its own history" {
  trees = trees_in(
    "Érable,Maple\n\"Pine, old\",pine\nNew,pine",
    "2027-01-06,ÉRABLE,Repot\n2025-04-01,\"pine, old\",repot\n2020-06-01,érable,wire",
  )

  expect trees.map(tree => tree.name) == ["Érable", "Pine, old", "New"]
  expect trees[0].history
    == [Work { job: 1, day: day("2027-01-06") }, Work { job: 0, day: day("2020-06-01") }]
  expect trees[1].history == [Work { job: 0, day: day("2025-04-01") }]
  expect trees[2] == Tree { name: "New", rules: [repot()], history: [] }
}

fn skipping(cell: Str) -> List<Tree> {
  garden = Garden {
    rule_rows: wire_and_repot,
    tree_columns: "tree,species,skip",
    tree_rows: "Ken,pine,{cell}\nTwin,pine,",
  }

  garden.collection().trees
}

test "a tree skips a job however its name is spaced, capitalized or repeated" {
  trees = skipping(
    each("repot", " REPOT ", ";repot;;Repot;", "\u{a0};\trepot\u{a0}; ", "\"repot; repot\"")
  )
  expect trees.map(tree => copy tree.rules) == [[Rule { ..repot(), interval: none }], [repot()]]
}

test "a skip cell that has no names skips nothing" {
  expect skipping(each("", " ", ";", " ; \u{a0};")) == trees_in("Ken,pine\nTwin,pine")
}

test "a name in skip that the species has no rule for is reported, wherever it is in the cell" {
  name = each("repto", "re pot", "wire", "repot, repot", "none")
  expect skipping("\"{each("", "repot; ", ";;")}{name}{each("", " ;repot")}\"") fails Mistake {
    file: "trees.csv",
    line: 2,
    message: "skip has \"{name}\", and rules.csv has no such rule for \"pine\"",
  }
}

test "damage at any byte of any file is read as the plain reader reads it" {
  sample = each(Sample.all)
  byte: u8? = each(none, ',', '\n', '\r', '"', ' ', '-', '1', '7', 'X')
  today = day("2027-01-06")
  for index in 0..sample.original.size {
    contents = sample.replaced_by(sample.damaged(index, byte).utf8_lossy())
    if plain_reader.read(contents, today) is some(all) {
      expect read_collection(contents, today) == all
    } else {
      expect read_collection(contents, today) fails Mistake { .. }
    }
  }
}
