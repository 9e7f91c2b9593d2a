// Plans one tree's work.
//
// Jobs get their days in the order that they fall due, and a job is never moved once it has one. So
// a job that had to wait goes ahead of those that fall due meanwhile, and can't be crowded out.
import ./care { Delay, Obstacle, Recovery, Rule, Tree, Work }
import ./days { Day }

// When a job is next due. One that has never been done is due before all the others.
pub type Due = first_time | on(Day) | not_again

pub data Entry { job: Size, due: Due, day: Day, delays: List<Delay> }

// The job has no suitable day by the end of the year 9999.
pub data NoRoom { job: Size }

fn Due.rank(self) -> Int {
  match self {
    :first_time => Int.min_value()
    :on(day) => day
    :not_again => Int.max_value()
  }
}

// Returns the first day on which the job is wanted, or none if it isn't due by `last`.
fn Due.start(self, today: Day, last: Day) -> Day? {
  match self {
    :first_time => today
    :on(day) if day <= last => max(day, today)
    else => none
  }
}

fn next_due(rule: Rule, last_done: Day?) -> Due {
  claim (result is :first_time) == (rule.interval is not none and last_done is none)
  claim if rule.interval is some(interval) and last_done is some(done) {
    if interval.after(done) is some(day) { result == :on(day) } else { result is :not_again }
  }

  claim if rule.interval is none { result is :not_again }

  interval = rule.interval else return :not_again
  done = last_done else return :first_time
  :on(interval.after(done) else return :not_again)
}

fn last_done(history: [Work], job: Int) -> Day? {
  claim every work in history {
    if work.job == job { result is some(day) and work.day <= day }
  }

  claim if result is some(day) {
    any work in history { work.job == job and work.day == day }
  }

  history.filter(work => work.job == job).map(work => work.day).max()
}

fn recovery_from(rules: [Rule], job: Size, day: Day) -> Recovery? {
  Recovery { job, first: day, last: try rules[job].recovery_end(day) }
}

// Says whether the tree is recovering on `day` from this job, which it had on `done`.
spec fn is_weak(tree: Tree, job: Size, done: Day, day: Day) -> Bool {
  tree.rules.get(job) is some(rule) and rule.is_recovering(done, day)
}

spec fn is_stressful(tree: Tree, job: Size) -> Bool {
  tree.rules.get(job) is some(rule) and rule.recovery is not none
}

// Says whether both jobs are stressful, and either falls in the other's recovery.
spec fn clash(tree: Tree, job: Size, day: Day, other_job: Size, other_day: Day) -> Bool {
  is_stressful(tree, job)
    and is_stressful(tree, other_job)
    and (is_weak(tree, job, day, other_day) or is_weak(tree, other_job, other_day, day))
}

// Says whether `day` is in the job's season, and clear of the history and of what's `planned`.
spec fn is_free(tree: Tree, planned: [Entry], job: Size, day: Day) -> Bool {
  tree.rules.get(job) is some(rule)
    and rule.is_in_season(day)
    and (every work in tree.history { not clash(tree, job, day, work.job, work.day) })
    and every other in planned { not clash(tree, job, day, other.job, other.day) }
}

// When the job is due, once the history and what's `planned` have been done.
spec fn due_after(tree: Tree, planned: [Entry], job: Size) -> Due {
  rule = tree.rules.get(job) else return :not_again
  latest = planned.last() else return next_due(rule, last_done(tree.history, job))
  if latest.job == job { return next_due(rule, latest.day) }
  due_after(tree, planned[..planned.size - 1], job)
}

spec fn is_due_by(due: Due, last: Day) -> Bool {
  due is :first_time or (due is :on(day) and day <= last)
}

spec fn is_wanted(due: Due, today: Day, day: Day) -> Bool { today <= day and is_due_by(due, day) }

// Says whether the entry is on the first free day that's neither in the past nor before it's due.
spec fn is_earliest(tree: Tree, planned: [Entry], entry: Entry, today: Day) -> Bool {
  is_wanted(entry.due, today, entry.day)
    and is_free(tree, planned, entry.job, entry.day)
    and every day in today..entry.day {
      not (is_wanted(entry.due, today, day) and is_free(tree, planned, entry.job, day))
    }
}

spec fn is_recovery_of(tree: Tree, recovery: Recovery, job: Size, day: Day) -> Bool {
  recovery.job == job
    and recovery.first == day
    and tree.rules.get(job) is some(rule)
    and rule.recovery_end(day) == recovery.last
}

spec fn is_listed(tree: Tree, recoveries: [Recovery], job: Size, day: Day) -> Bool {
  not is_stressful(tree, job)
    or any recovery in recoveries { is_recovery_of(tree, recovery, job, day) }
}

spec fn is_real(tree: Tree, planned: [Entry], recovery: Recovery) -> Bool {
  (any work in tree.history { is_recovery_of(tree, recovery, work.job, work.day) })
    or any entry in planned { is_recovery_of(tree, recovery, entry.job, entry.day) }
}

// Says whether these are exactly the recoveries from the history and from what's `planned`.
spec fn lists_recoveries(tree: Tree, planned: [Entry], recoveries: [Recovery]) -> Bool {
  (every work in tree.history { is_listed(tree, recoveries, work.job, work.day) })
    and (every entry in planned { is_listed(tree, recoveries, entry.job, entry.day) })
    and every recovery in recoveries { is_real(tree, planned, recovery) }
}

spec fn is_true_obstacle(
  tree: Tree,
  planned: [Entry],
  job: Size,
  obstacle: Obstacle,
  day: Day,
) -> Bool {
  match obstacle {
    :out_of_season => tree.rules.get(job) is some(rule) and not rule.is_in_season(day)
    :recovering(other) =>
      is_real(tree, planned, other) and is_stressful(tree, job) and other.first <= day <= other.last
    :too_close_before(other) =>
      is_real(tree, planned, other) and is_weak(tree, job, day, other.first)
  }
}

// Says whether the entry gives a true reason for each day that it waited.
spec fn is_explained(tree: Tree, planned: [Entry], entry: Entry, today: Day) -> Bool {
  wanted_from = if entry.due is :on(due) { max(due, today) } else { today }
  care.covers(entry.delays, wanted_from, entry.day) and every delay in entry.delays {
    every day in delay.first..=delay.last {
      is_true_obstacle(tree, planned, entry.job, delay.obstacle, day)
    }
  }
}

proof fn allowed_is_free(
  tree: Tree,
  planned: [Entry],
  recoveries: [Recovery],
  job: Size,
  day: Day,
) {
  require job < tree.rules.size, lists_recoveries(tree, planned, recoveries)
  claim tree.rules[job].allows(day, recoveries) == is_free(tree, planned, job, day)
}

// Gives a day to every job that falls due by `last`, even if that day is later. The entries are in
// the order that they fell due, and then in the order of the rules.
pub fn plan(tree: Tree, today: Day, last: Day) -> List<Entry> {
  // No stressful job is planned for a day when the tree is recovering from any other.
  claim if succeeds {
    every i in 0..result.size {
      if is_stressful(tree, result[i].job) {
        (every work in tree.history { not is_weak(tree, work.job, work.day, result[i].day) })
          and every k in 0..result.size {
            k == i or not is_weak(tree, result[k].job, result[k].day, result[i].day)
          }
      }
    }
  }

  // Each entry is a job that's due, on the earliest day that the entries before it left free.
  claim if succeeds {
    every i in 0..result.size {
      result[i].due == due_after(tree, result[..i], result[i].job)
        and is_due_by(result[i].due, last)
        and is_earliest(tree, result[..i], result[i], today)
    }
  }

  // Every wait is explained.
  claim if succeeds {
    every i in 0..result.size { is_explained(tree, result[..i], result[i], today) }
  }

  // No job that's due is left out.
  claim if succeeds {
    every job in 0..tree.rules.size { not is_due_by(due_after(tree, result, job), last) }
  }

  rules = tree.rules
  var recoveries = tree.history.filter_map(work => recovery_from(rules, work.job, work.day))
  var dues = List.filled_by(rules.size, job => next_due(rules[job], last_done(tree.history, job)))
  var entries = List<Entry>()
  loop {
    invariant dues.size == rules.size
    invariant every job in 0..rules.size { dues[job] == due_after(tree, entries, job) }
    invariant lists_recoveries(tree, entries, recoveries)
    invariant every i in 0..entries.size {
      entries[i].due == due_after(tree, entries[..i], entries[i].job)
        and is_due_by(entries[i].due, last)
        and is_earliest(tree, entries[..i], entries[i], today)
    }

    invariant every i in 0..entries.size { is_explained(tree, entries[..i], entries[i], today) }

    job = dues.find_min_by(due => due.rank()) else break
    start = dues[job].start(today, last) else break
    slot = rules[job].earliest_slot(start, recoveries) else fail NoRoom { job }
    entry = Entry { job, due: dues[job], day: slot.day, delays: slot.delays }
    prove every day: Day {
      rules[job].allows(day, recoveries) == is_free(tree, entries, job, day)
    } by {
      allowed_is_free(tree, entries, recoveries, job, day)
    }

    prove is_earliest(tree, entries, entry, today)
    prove is_explained(tree, entries, entry, today)

    if recovery_from(rules, job, slot.day) is some(recovery) { recoveries.push(recovery) }
    spec before = entries
    entries.push(entry)
    prove every i in 0..=before.size { entries[..i] == before[..i] }
    dues[job] = next_due(rules[job], slot.day)
  }

  entries
}
