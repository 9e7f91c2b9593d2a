// Plans one tree's work.
//
// Jobs get their days in the order that they fall due, and a job is never moved once it has one. So
// a job that had to wait goes ahead of those that fall due meanwhile, and can't be crowded out.
part planner_terms

import ./care { Delay, Obstacle, Recovery, Rule, Tree, Work }
import ./days { Day }

// When a job is next due. One that has never been done is due before all the others.
pub type Due = first_time | on(Day) | not_again

pub data Entry { job: Size, due: Due, day: Day, delays: List<Delay> }

// The job has no suitable day by the end of the year 9999.
pub data NoRoom { job: Size }

fn Due.rank(self) -> Int {
  match self {
    :first_time => Int.min_value()
    :on(day) => day
    :not_again => Int.max_value()
  }
}

// Returns the first day on which the job is wanted, or none if it isn't due by `last`.
fn Due.start(self, today: Day, last: Day) -> Day? {
  match self {
    :first_time => today
    :on(day) if day <= last => max(day, today)
    else => none
  }
}

const shortest_year = 364  // This lets 52 weeks count as a year.
const max_days_early = 28

// A job is due an interval after it was last done. If that's a year or more, and just misses a
// season, the job falls due in that season and doesn't wait for the next.
fn next_due(rule: Rule, last_done: Day?) -> Due {
  claim (result is :first_time) == (rule.interval is not none and last_done is none)
  claim if rule.interval is some(interval) and last_done is some(done) {
    if interval.after(done) is some(counted) {
      result is :on(due) and falls_due_on(rule, done, counted, due)
    } else {
      result is :not_again
    }
  }

  // A job is never put off, and only falls due early in its season, by at most 28 days.
  claim if rule.interval is some(interval)
      and last_done is some(done)
      and interval.after(done) is some(counted) {
    result is :on(due)
      and (due == counted or (rule.is_in_season(due) and counted - 28 <= due < counted))
  }

  // A job that comes yearly or less often doesn't fall due just after a season that it could have
  // had.
  claim if last_done is some(done) and result is :on(due) and not rule.is_in_season(due) {
    due - done < 364 or every day: Day { not (due - 28 <= day < due and rule.is_in_season(day)) }
  }

  claim if rule.interval is none { result is :not_again }

  interval = rule.interval else return :not_again
  done = last_done else return :first_time
  counted = interval.after(done) else return :not_again
  if counted - done >= shortest_year and not rule.is_in_season(counted) {
    for day in counted - max_days_early..counted {
      if rule.is_in_season(day) { return :on(day) }
    }
  }

  :on(counted)
}

fn last_done(history: [Work], job: Int) -> Day? {
  claim every work in history {
    if work.job == job { result is some(day) and work.day <= day }
  }

  claim if result is some(day) {
    any work in history { work.job == job and work.day == day }
  }

  history.filter(work => work.job == job).map(work => work.day).max()
}

fn recovery_from(rules: [Rule], job: Size, day: Day) -> Recovery? {
  Recovery { job, first: day, last: try rules[job].recovery_end(day) }
}

// Gives a day to every job that falls due by `last`, even if that day is later. The entries are in
// the order that they fell due, and then in the order of the rules.
pub fn plan(tree: Tree, today: Day, last: Day) -> List<Entry> {
  // No stressful job is planned for a day when the tree is recovering from any other.
  claim if succeeds {
    every i in 0..result.size {
      if is_stressful(tree, result[i].job) {
        (every work in tree.history { not is_weak(tree, work.job, work.day, result[i].day) })
          and every k in 0..result.size {
            k == i or not is_weak(tree, result[k].job, result[k].day, result[i].day)
          }
      }
    }
  }

  // Each entry is a job that's due, on the earliest day that the entries before it left free.
  claim if succeeds {
    every i in 0..result.size {
      result[i].due == due_after(tree, result[..i], result[i].job)
        and is_due_by(result[i].due, last)
        and is_earliest(tree, result[..i], result[i], today)
    }
  }

  // Every wait is explained.
  claim if succeeds {
    every i in 0..result.size { is_explained(tree, result[..i], result[i], today) }
  }

  // No job that's due is left out.
  claim if succeeds {
    every job in 0..tree.rules.size { not is_due_by(due_after(tree, result, job), last) }
  }

  // The job that fell due first is placed first.
  claim if succeeds {
    every i in 0..result.size { is_next(tree, result[..i], result[i]) }
  }

  // No job is crowded out: from the day that it's due, each other job goes ahead of it at most
  // once.
  claim if succeeds { takes_turns(result) }

  // It only gives up on a job that's due, and that the jobs placed before it leave no day for.
  claim if fails NoRoom(e) {
    any planned: List<Entry> { leaves_no_room(tree, planned, e.job, today, last) }
  }

  claim terminates

  rules = tree.rules
  var recoveries = tree.history.filter_map(work => recovery_from(rules, work.job, work.day))
  var dues = List.filled_by(rules.size, job => next_due(rules[job], last_done(tree.history, job)))
  var entries = List<Entry>()
  loop {
    invariant dues.size == rules.size
    invariant every job in 0..rules.size { dues[job] == due_after(tree, entries, job) }
    invariant lists_recoveries(tree, entries, recoveries)
    invariant every i in 0..entries.size {
      entries[i].due == due_after(tree, entries[..i], entries[i].job)
        and is_due_by(entries[i].due, last)
        and is_earliest(tree, entries[..i], entries[i], today)
    }

    invariant every i in 0..entries.size { is_explained(tree, entries[..i], entries[i], today) }
    invariant every i in 0..entries.size { is_next(tree, entries[..i], entries[i]) }
    invariant every entry in entries {
      entry.job < dues.size and not is_due_by(dues[entry.job], entry.day)
    }

    invariant every i in 0..entries.size {
      every k in 0..i {
        if entries[k].job == entries[i].job {
          every due in dues { not is_due_by(due, entries[k].day) }
        }
      }
    }

    invariant takes_turns(entries)
    decreases dues.sum(due => days_left(due))

    job = dues.find_min_by(due => due.rank()) else break
    start = dues[job].start(today, last) else break
    prove every day: Day {
      rules[job].allows(day, recoveries) == is_free(tree, entries, job, day)
    } by {
      allowed_is_free(tree, entries, recoveries, job, day)
    }

    slot = rules[job].earliest_slot(start, recoveries) else {
      prove leaves_no_room(tree, entries, job, today, last)
      fail NoRoom { job }
    }

    entry = Entry { job, due: dues[job], day: slot.day, delays: slot.delays }
    prove is_earliest(tree, entries, entry, today)
    prove is_explained(tree, entries, entry, today)
    prove is_next(tree, entries, entry)

    if recovery_from(rules, job, slot.day) is some(recovery) { recoveries.push(recovery) }
    spec before = entries
    entries.push(entry)
    prove every i in 0..=before.size { entries[..i] == before[..i] }
    dues[job] = next_due(rules[job], slot.day)
  }

  entries
}
