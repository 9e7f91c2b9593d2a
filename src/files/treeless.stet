// Finds the species that have rules but no tree, for the command to warn of.
part of files

// A species as it's spelled on its first row of rules.csv, and that row's line.
pub data Species { name: Text, line: Int }

// A species that has rules but no tree may be mistyped, or the grower may not have one yet.
fn find_treeless(rules: [Row], trees: [Row]) -> List<Species> {
  claim lists_treeless(result, rules, trees)

  var seen = Set<Text>()
  for _at, row in trees {
    invariant every key: Text { seen.has(key) == has_tree(trees[.._at], key) }

    seen.add(unicode.name_key(row.cell(:species)))
  }

  var treeless = List<Species>()
  for _at, row in rules {
    invariant lists_treeless(treeless, rules[.._at], trees)
    invariant every key: Text {
      seen.has(key) == (has_tree(trees, key) or is_among(treeless, key))
    }

    name = row.cell(:species)
    if seen.add(unicode.name_key(name)) { treeless.push(Species { name, line: row.place.line }) }
  }

  treeless
}
