// Prints the calendar, and explains what was postponed.
import unicode
import ./care { Delay, Recovery, Tree }
import ./days { Day, date }
import ./planner { Entry }

pub data TreePlan { tree: Tree, entries: List<Entry> }

// The warning is that doing the job sooner may clash with a recovery. See planner_sooner.stet.
type Row { tree: read Tree, entry: read Entry, has_warning: Bool }

fn Row.job_name(self) -> Str { @tree.rules[@entry.job].name }

// Why a job's wait is explained.
table Cause    | heading: Str {
  recovery     | "Postponed for recovery"
  lack_of_time | "Postponed for lack of time"
}

// A job is postponed if a recovery cost it a suitable day, or else if lack of time cost it a
// season.
fn Row.postponed_for(self) -> Cause? {
  spec waits = @entry.delays
  claim (result == :recovery)
    == any delay in waits { delay.obstacle is :recovering(_) | :too_close_before(_) }
  claim if result != :recovery {
    (result == :lack_of_time) == any i in 0..waits.size {
      waits[i].obstacle is :not_enough_time
        and any k in i + 1..waits.size { waits[k].obstacle is :out_of_season }
    }
  }

  delays = @entry.delays
  if delays.any(delay => delay.obstacle is :recovering(_) | :too_close_before(_)) {
    return :recovery
  }

  first = try delays.find_where(delay => delay.obstacle is :not_enough_time)
  if delays[first..].any(delay => delay.obstacle is :out_of_season) { :lack_of_time } else { none }
}

fn Row.when_due(self, today: Day) -> Text {
  match @entry.due {
    :first_time => "not done before"
    :on(day) if day < today => "overdue since {date(day)}"
    :on(day) => "due {date(day)}"
    :not_again => panic("only a job that's due is planned")
  }
}

fn Row.timing(self, today: Day) -> Text {
  if @postponed_for() is not none { return "postponed, see below" }
  if @entry.delays.any(delay => delay.obstacle is :not_enough_time) {
    return "{@when_due(today)}, waits for free time"
  }

  if not @entry.delays.is_empty() { return "{@when_due(today)}, waits for its season" }
  if @entry.due == :on(@entry.day) { "" } else { @when_due(today) }
}

fn Row.note(self, today: Day) -> Text {
  @timing(today) + if @has_warning { "; sooner may clash with a recovery" } else { "" }
}

fn Row.cells(self, today: Day) -> List<Text> {
  spec rule = @tree.rules[@entry.job]
  claim result is [day, tree, job, through, note]
    and days.parse_day(day) == @entry.day
    and tree == @tree.name
    and job == rule.name
    and days.parse_day(through) == rule.recovery_end(@entry.day)
    and (not @has_warning or note.ends_with("; sooner may clash with a recovery"))

  end = @tree.rules[@entry.job].recovery_end(@entry.day)
  recovery = if end is some(day) { "{date(day)}" } else { "" }
  ["{date(@entry.day)}", @tree.name, @job_name(), recovery, @note(today)]
}

const headings: List<Text> = ["Date", "Tree", "Job", "Recovering through", "Note"]

fn table_cells(rows: [Row], today: Day) -> List<List<Text>> {
  claim result.size == 1 + rows.size and every i, row in rows { result[1 + i] == row.cells(today) }

  var cells: List<List<Text>> = [headings]
  for row in rows { cells.push(row.cells(today)) }
  cells
}

fn calendar_table(rows: [Row], today: Day) -> Text {
  claim result == unicode.format_table(table_cells(rows, today), [])

  unicode.format_table(table_cells(rows, today), [])
}

fn describe_work(tree: Tree, recovery: Recovery) -> Text {
  is_done = tree.history.any(work => work.job == recovery.job and work.day == recovery.first)
  status = if is_done { "done on" } else { "planned for" }
  "the {tree.rules[recovery.job].name} {status} {date(recovery.first)}"
}

fn describe_delay(tree: Tree, delay: Delay) -> Text {
  reason = match delay.obstacle {
    :out_of_season => "out of season"
    :recovering(other) => "recovering through {date(other.last)} from {describe_work(tree, other)}"
    :too_close_before(other) => "wouldn't recover in time for {describe_work(tree, other)}"
    :not_enough_time => "not enough free time"
  }

  if delay.first == delay.last { return "{date(delay.first)}: {reason}" }
  "{date(delay.first)} to {date(delay.last)}: {reason}"
}

fn explanation(row: Row, today: Day) -> Text {
  var lines: List<Text> = [
    "{row.tree.name}: {row.job_name()}, {row.when_due(today)}, moves to {date(row.entry.day)}",
  ]

  for delay in row.entry.delays { lines.push("  {describe_delay(row.tree, delay)}") }

  // A table of one column makes names safe to print, in the same way as the calendar's tables.
  unicode.format_table(lines.map(line => [line]), [])
}

fn explanations(rows: [Row], cause: Cause, today: Day) -> Text {
  // Each job that was postponed for this cause is explained, once and in order.
  claim if every row in rows {
    row.postponed_for() != cause or explanation(row, today) returns _
  } {
    result == rows.flat_map(row => if row.postponed_for() == cause {
      "\n{explanation(row, today)}".bytes
    } else {
      []
    })
  }

  var text = ""
  for row in rows {
    if row.postponed_for() == cause { text += "\n{explanation(row, today)}" }
  }

  text
}

fn heading(rows: [Row], cause: Cause) -> Text {
  claim result
    == if any row in rows { row.postponed_for() == cause } { "\n{cause.heading}\n" } else { "" }

  if rows.any(row => row.postponed_for() == cause) { "\n{cause.heading}\n" } else { "" }
}

spec fn all_rows(plans: [TreePlan]) -> [Row] {
  plans.flat_map(plan => plan.entries.map(entry => Row {
    tree: plan.tree,
    entry,
    has_warning: planner.needs_warning(plan.tree, plan.entries, entry),
  }))
}

// Jobs on the same day are in the order of their trees.
fn rows_by_date(plans: [TreePlan]) -> List<Row> {
  // Each planned job has exactly one row.
  claim is_permutation(result, all_rows(plans))
  claim every i in 0..result.size {
    every k in 0..i { result[k].entry.day <= result[i].entry.day }
  }

  var rows = List<Row>()
  for plan in plans {
    warnings = planner.warnings(plan.tree, plan.entries)
    for i, entry in plan.entries {
      rows.push(Row { tree: plan.tree, entry, has_warning: warnings[i] })
    }
  }

  rows.sort_by_int(row => row.entry.day)
  rows
}

pub fn calendar(plans: [TreePlan], today: Day, last: Day) -> Text {
  // Each row is in just one of the two tables, and the explanations follow them.
  spec all = rows_by_date(plans)
  spec count = all.count(row => row.entry.day <= last)
  claim result
    == "Bonsai calendar, {date(today)} to {date(last)}\n\n"
      + (if count == 0 { "Nothing to do.\n" } else { calendar_table(all[..count], today) })
      + (if count == all.size {
        ""
      } else {
        "\nDue by {date(last)}, but has to wait until later\n\n"
          + calendar_table(all[count..], today)
      })
      + heading(all, :recovery)
      + explanations(all, :recovery, today)
      + heading(all, :lack_of_time)
      + explanations(all, :lack_of_time, today)

  rows = rows_by_date(plans)
  within = rows.partition_point(row => row.entry.day <= last)
  prove within == rows.count(row => row.entry.day <= last)

  var text = "Bonsai calendar, {date(today)} to {date(last)}\n\n"
  text += if within == 0 { "Nothing to do.\n" } else { calendar_table(rows[..within], today) }
  if within < rows.size {
    text += "\nDue by {date(last)}, but has to wait until later\n\n"
    text += calendar_table(rows[within..], today)
  }

  text += heading(rows, :recovery)
  text += explanations(rows, :recovery, today)
  text += heading(rows, :lack_of_time)
  text += explanations(rows, :lack_of_time, today)
  text
}
