// Plans one tree's work.
//
// Jobs get their days in the order that they fall due, and a job is never moved once it has one. So
// a job that had to wait goes ahead of those that fall due meanwhile, and can't be crowded out.
import ./care { Delay, Recovery, Rule, Tree, Work }
import ./days { Day }

// When a job is next due. One that has never been done is due before all the others.
pub type Due = first_time | on(Day) | not_again

pub data Entry { job: Size, due: Due, day: Day, delays: List<Delay> }

// The job has no suitable day by the end of the year 9999.
pub data NoRoom { job: Size }

fn Due.rank(self) -> Int {
  match self {
    :first_time => Int.min_value()
    :on(day) => day
    :not_again => Int.max_value()
  }
}

// Returns the first day on which the job is wanted, or none if it isn't due by `last`.
fn Due.start(self, today: Day, last: Day) -> Day? {
  match self {
    :first_time => today
    :on(day) if day <= last => max(day, today)
    else => none
  }
}

fn next_due(rule: Rule, last_done: Day?) -> Due {
  interval = rule.interval else return :not_again
  done = last_done else return :first_time
  :on(interval.after(done) else return :not_again)
}

fn last_done(history: [Work], job: Int) -> Day? {
  history.filter(work => work.job == job).map(work => work.day).max()
}

fn recovery_from(rules: [Rule], job: Size, day: Day) -> Recovery? {
  Recovery { job, first: day, last: try rules[job].recovery_end(day) }
}

// Gives a day to every job that falls due by `last`, even if that day is later. The entries are in
// the order that they fell due, and then in the order of the rules.
pub fn plan(tree: Tree, today: Day, last: Day) -> List<Entry> {
  rules = tree.rules
  var recoveries = tree.history.filter_map(work => recovery_from(rules, work.job, work.day))
  var dues = List.filled_by(rules.size, job => next_due(rules[job], last_done(tree.history, job)))
  var entries = List<Entry>()
  loop {
    job = dues.find_min_by(due => due.rank()) else break
    start = dues[job].start(today, last) else break
    slot = rules[job].earliest_slot(start, recoveries) else fail NoRoom { job }
    if recovery_from(rules, job, slot.day) is some(recovery) { recoveries.push(recovery) }
    entries.push(Entry { job, due: dues[job], day: slot.day, delays: slot.delays })
    dues[job] = next_due(rules[job], slot.day)
  }

  entries
}
