// The tests of the skip column are in skipping.tests.
import ../sheet { Mistake }

table BadTree | row: Str    | message: Str {
  no_name     | ",pine"     | "a tree needs a name"
  twice       | "KEN,maple" | "there's already a tree called \"KEN\""
  no_rules    | "Mori,elm"  | "rules.csv has no rules for \"elm\""
}

test "a mistake in a tree is reported with its line" {
  bad = each(BadTree.all)
  expect trees_in("Ken,pine\n{bad.row}") fails Mistake {
    file: "trees.csv",
    line: 3,
    message: bad.message,
  }
}
