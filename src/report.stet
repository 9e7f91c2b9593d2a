// Prints the calendar, and explains what was postponed.
import printf
import unicode
import ./care { Delay, Recovery, Tree }
import ./days { Day, date }
import ./planner { Entry }

pub data TreePlan { tree: Tree, entries: List<Entry> }

type Row { tree: read Tree, entry: read Entry }

fn Row.job_name(self) -> Str { @tree.rules[@entry.job].name }

// Says whether a recovery cost the job a suitable day, so that it did more than wait for its
// season.
fn Row.is_postponed(self) -> Bool {
  @entry.delays.any(delay => delay.obstacle is not :out_of_season)
}

fn Row.when_due(self, today: Day) -> Text {
  match @entry.due {
    :first_time => "not done before"
    :on(day) if day < today => "overdue since {date(day)}"
    :on(day) => "due {date(day)}"
    :not_again => panic("only a job that's due is planned")
  }
}

fn Row.note(self, today: Day) -> Text {
  if @is_postponed() { return "postponed, see below" }
  if not @entry.delays.is_empty() { return "{@when_due(today)}, waits for its season" }
  if @entry.due == :on(@entry.day) { "" } else { @when_due(today) }
}

fn calendar_table(rows: [Row], today: Day) -> Text {
  var cells: List<List<Text>> = [["Date", "Tree", "Job", "Recovering through", "Note"]]
  for row in rows {
    end = row.tree.rules[row.entry.job].recovery_end(row.entry.day)
    recovery = if end is some(day) { "{date(day)}" } else { "" }
    cells.push(["{date(row.entry.day)}", row.tree.name, row.job_name(), recovery, row.note(today)])
  }

  unicode.format_table(cells, [])
}

fn describe_work(tree: Tree, recovery: Recovery) -> Text {
  is_done = tree.history.any(work => work.job == recovery.job and work.day == recovery.first)
  status = if is_done { "done on" } else { "planned for" }
  "the {tree.rules[recovery.job].name} {status} {date(recovery.first)}"
}

fn describe_delay(tree: Tree, delay: Delay) -> Text {
  reason = match delay.obstacle {
    :out_of_season => "out of season"
    :recovering(other) => "recovering through {date(other.last)} from {describe_work(tree, other)}"
    :too_close_before(other) => "wouldn't recover in time for {describe_work(tree, other)}"
  }

  if delay.first == delay.last { return "{date(delay.first)}: {reason}" }
  "{date(delay.first)} to {date(delay.last)}: {reason}"
}

fn explanation(row: Row, today: Day) -> Text {
  var lines: List<Text> = [
    "{row.tree.name}: {row.job_name()}, {row.when_due(today)}, moves to {date(row.entry.day)}",
  ]

  for delay in row.entry.delays { lines.push("  {describe_delay(row.tree, delay)}") }
  lines.map(line => "{printf.replace_control_chars(line)}\n").join("")
}

// Jobs on the same day are in the order of their trees.
pub fn calendar(plans: [TreePlan], today: Day, last: Day) -> Text {
  var rows = List<Row>()
  for plan in plans {
    for entry in plan.entries { rows.push(Row { tree: plan.tree, entry }) }
  }

  rows.sort_by_int(row => row.entry.day)
  within = rows.partition_point(row => row.entry.day <= last)

  var text = "Bonsai calendar, {date(today)} to {date(last)}\n\n"
  text += if within == 0 { "Nothing to do.\n" } else { calendar_table(rows[..within], today) }
  if within < rows.size {
    text += "\nDue by {date(last)}, but has to wait until later\n\n"
    text += calendar_table(rows[within..], today)
  }

  if rows.any(row => row.is_postponed()) { text += "\nPostponed for recovery\n" }
  for row in rows {
    if row.is_postponed() { text += "\n{explanation(row, today)}" }
  }

  text
}
