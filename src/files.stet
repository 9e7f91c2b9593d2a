// Reads the grower's CSV files. Any row that can't be used is a failure, since skipping one
// could hide a recovery.
//
// sheet.stet splits each file into rows, and the parts in files/ say what those rows mean. All that
// they promise together is claimed below, on `read_collection`.
part files/frost, files/time, files/rules, files/trees, files/history, files/treeless, files/terms

import unicode
import ./care { Rule, Tree, Work }
import ./days { Day, Period }
import ./free_time { FreeTime, Minutes, Override, When }
import ./layouts { Column }
import ./seasons { Frosts, Season, YearlyDate }
import ./sheet { Place, Row, rows }

// The text of each file.
pub data Contents { frost: Text, rules: Text, trees: Text, history: Text, time: Text? = none }

// The trees are in the order of trees.csv, and `free` is none if there's no time.csv.
pub data Collection { trees: List<Tree>, free: FreeTime?, treeless: List<Species> }

pub fn read_collection(contents: Contents, today: Day) -> Collection {
  spec has_time_csv = contents.time is not none

  // The free time is what time.csv says, if there is one.
  claim if succeeds {
    if contents.time is some(text) {
      result.free is some(offered) and has_free_time(offered, rows(:time, text))
    } else {
      result.free is none
    }
  }

  // Each row of trees.csv is a tree, and it has every rule that rules.csv gives its species, read
  // with the frosts of frost.csv. Each name in its skip cell has a rule, and just those rules have
  // lost their intervals.
  claim if succeeds and rows(layouts.for_rules(has_time_csv), contents.rules) returns found {
    read_rules(found, read_frosts(rows(:frost, contents.frost)), result.free) returns all
      and (every key, rules in all { has_rules(rules, key, found, has_time_csv) })
      and has_trees(result.trees, rows(:trees, contents.trees), all)
  }

  // A job that's recognized as repotting or heavy pruning has a recovery time.
  claim if succeeds {
    every tree in result.trees { has_needed_recoveries(tree.rules) }
  }

  // A name means just one tree.
  claim if succeeds {
    every i in 0..result.trees.size {
      every k in 0..i { not is_same_name(result.trees[k].name, result.trees[i].name) }
    }
  }

  // Every row of history.csv reaches the tree that it names, with its date and its job.
  claim if succeeds {
    every row in rows(:history, contents.history) {
      any tree in result.trees {
        any work in tree.history { records(row, tree.name, tree.rules, work) }
      }
    }
  }

  // No tree has any other history.
  claim if succeeds and rows(:history, contents.history) returns found {
    every tree in result.trees {
      every work in tree.history {
        any row in found { records(row, tree.name, tree.rules, work) }
      }
    }
  }

  // No history is after today, or has a year that's more than 100 below today's.
  claim if succeeds {
    every tree in result.trees { is_believable(tree.history, today) }
  }

  // Every species that has rules either has a tree or is listed as having none.
  claim if succeeds {
    lists_treeless(
      result.treeless,
      rows(layouts.for_rules(has_time_csv), contents.rules),
      rows(:trees, contents.trees),
    )
  }

  // Each file is finished before the next is split, which settles whose mistake is reported.
  frosts = read_frosts(rows(:frost, contents.frost))
  free = contents.time.map(text => read_free_time(rows(:time, text)))
  rule_rows = rows(layouts.for_rules(free is not none), contents.rules)
  by_species = read_rules(rule_rows, frosts, free)
  tree_rows = rows(:trees, contents.trees)
  var trees = read_trees(tree_rows, by_species)
  treeless = find_treeless(rule_rows, tree_rows)
  read_history(rows(:history, contents.history), edit trees, today)

  // This step carries what's known of the map over to the list.
  spec entries = trees.entry_list()
  prove trees.values().size == entries.size
    and every i in 0..entries.size { trees.values()[i] == entries[i].value }
  Collection { trees: trees.values(), free, treeless }
}
