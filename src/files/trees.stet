// Reads trees.csv, which has each tree's species and the jobs that it skips.
part of files

// Returns the rules for a tree that has this `skip` cell. A skipped job only loses its interval, so
// it's never planned, but work that was done still has its recovery and its minutes.
fn apply_skip(row: Row, take rules: List<Rule>, skip: Str) -> List<Rule> {
  proved require has_distinct_jobs(rules)
  claim if succeeds { follows_skip(result, old rules, skip) }

  // It only refuses a cell that has a name with no rule.
  claim if fails { not are_known(skip.split(';').list(), old rules) }

  parts = skip.split(';').list()
  for _at, part in parts {
    invariant are_known(parts[.._at], old rules), skips_just(rules, old rules, parts[.._at])

    name = unicode.trim(part)
    if name.is_empty() { continue }
    job = find_job(rules, name) else fail row.mistake(
      "skip has \"{name}\", and rules.csv has no such rule for \"{row.cell(:species)}\""
    )
    rules[job].interval = none
  }

  rules
}

// Returns the trees by the keys of their names.
fn read_trees(found: [Row], by_species: Map<Text, List<Rule>>) -> Map<Text, Tree> {
  proved require every _, rules in by_species {
    has_needed_recoveries(rules) and has_distinct_jobs(rules)
  }

  claim if succeeds {
    is_keyed_by_name(result) and every _, tree in result {
      tree.history.is_empty() and has_needed_recoveries(tree.rules)
    }
  }

  claim if succeeds { has_trees(result.values(), found, by_species) }

  var trees = Map<Text, Tree>()
  for _at, row in found {
    // Each row so far is a tree, in order.
    invariant has_trees(trees.values(), found[.._at], by_species)
    invariant every _, listed in trees { has_needed_recoveries(listed.rules) }

    name = row.cell(:tree)
    species = row.cell(:species)
    if name.is_empty() { fail row.mistake("a tree needs a name") }
    key = unicode.name_key(name)
    if trees.has(key) { fail row.mistake("there's already a tree called \"{name}\"") }

    rules = by_species.get(unicode.name_key(species))
      else fail row.mistake("rules.csv has no rules for \"{species}\"")
    tree = Tree { name, rules: apply_skip(row, rules, row.cell(:skip)), history: [] }
    prove describes(row, tree.name, tree.rules, by_species)
    trees[key] = tree
  }

  trees
}
