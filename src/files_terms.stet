// The terms that the claims about the files use. None of this runs.
part of files

spec fn is_same_name(a: Str, b: Str) -> Bool { unicode.name_key(a) == unicode.name_key(b) }

// Says whether `cells` has what `row` has under each of these headings.
spec fn has_columns(cells: [Text], row: [Text], header: [Text], columns: [Str]) -> Bool {
  cells.size == columns.size and every i in 0..columns.size {
    any at in 0..min(header.size, row.size) {
      unicode.name_key(header[at]) == columns[i] and cells[i] == unicode.trim(row[at])
    }
  }
}

spec fn is_blank_row(row: [Text]) -> Bool {
  every cell in row { cell.is_blank() }
}

// Says whether `found` has each row below the header that isn't blank, and no other.
spec fn has_rows(found: [(Place, List<Text>)], sheet: [List<Text>], columns: [Str]) -> Bool {
  (every i in 1..sheet.size {
    is_blank_row(sheet[i])
      or any (_, cells) in found { has_columns(cells, sheet[i], sheet[0], columns) }
  })
    and every (_, cells) in found {
      any i in 1..sheet.size { has_columns(cells, sheet[i], sheet[0], columns) }
    }
}

// Says whether this row of history.csv records `work`, on the tree that has this name and rules.
spec fn records(cells: [Text], name: Str, rules: [Rule], work: Work) -> Bool {
  cells is [date, tree, job]
    and days.parse_day(date) == work.day
    and is_same_name(name, tree)
    and rules.get(work.job) is some(rule)
    and is_same_name(rule.name, job)
}

spec fn is_keyed_by_name(trees: Map<Text, Listed>) -> Bool {
  every key, tree in trees { key == unicode.name_key(tree.name) }
}

spec fn has_history(trees: Map<Text, Listed>, found: [(Place, List<Text>)]) -> Bool {
  (every (_, cells) in found {
    cells is [_, name, _]
      and trees.get(unicode.name_key(name)) is some(tree)
      and any work in tree.history { records(cells, tree.name, tree.rules, work) }
  })
    and every _, tree in trees {
      every work in tree.history {
        any (_, cells) in found { records(cells, tree.name, tree.rules, work) }
      }
    }
}
