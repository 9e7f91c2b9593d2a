// The columns of the grower's files. Any others are the grower's own notes, and aren't read.

pub table Column | heading: Str | is_optional: Bool {
  spring         | "spring"     | false
  fall           | "fall"       | false
  when           | "when"       | false
  minutes        | "minutes"    | false
  species        | "species"    | false
  job            | "job"        | false
  interval       | "every"      | false
  season         | "season"     | false
  recovery       | "recovery"   | false
  tree           | "tree"       | false
  skip           | "skip"       | true
  date           | "date"       | false
}

// The claims about reading trust this table, so this says it a second time.
claim every column: Column {
  column.heading == (if column is :interval { "every" } else { column.name })
    and column.is_optional == (column is :skip)
}

// A file can have its columns in any order. If several are missing, the first here is reported.
pub table Layout | file: Str     | columns: [Column] {
  frost          | "frost.csv"   | [:spring, :fall]
  time           | "time.csv"    | [:when, :minutes]
  rules          | "rules.csv"   | [:species, :job, :interval, :season, :recovery]
  timed_rules    | "rules.csv"   | [:species, :job, :interval, :season, :recovery, :minutes]
  trees          | "trees.csv"   | [:tree, :species, :skip]
  history        | "history.csv" | [:date, :tree, :job]
}

// The minutes column of rules.csv is only read if there's a time.csv.
pub fn for_rules(has_time_csv: Bool) -> Layout {
  if has_time_csv { :timed_rules } else { :rules }
}
