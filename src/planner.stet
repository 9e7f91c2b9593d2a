// Plans the work on trees that share the grower's free time.
//
// Jobs get their days in the order that they fall due, and a job is never moved once it has one. So
// a job that had to wait goes ahead of those that fall due meanwhile, and can't be crowded out.
//
// planner_sooner.stet says when it's safe to do a job before the day that it was given.
part planner_sooner, planner_terms, planner_proofs

import ./care { Delay, Obstacle, Recovery, Rule, Tree, Work }
import ./days { Day }
import ./free_time { Diary, FreeTime }

// When a job is next due. One that has never been done is due before all the others.
pub type Due = first_time | on(Day) | not_again

// Here and below, a tree is a position in the list of trees that's planned.
pub data Entry { tree: Size, job: Size, due: Due, day: Day, delays: List<Delay> }

// The job has no suitable day by the end of the year 9999.
pub data NoRoom { tree: Size, job: Size }

fn Due.rank(self) -> Int {
  match self {
    :first_time => Int.min_value()
    :on(day) => day
    :not_again => Int.max_value()
  }
}

// Returns the first day on which the job is wanted, or none if it isn't due by `last`.
fn Due.start(self, today: Day, last: Day) -> Day? {
  match self {
    :first_time => today
    :on(day) if day <= last => max(day, today)
    else => none
  }
}

const shortest_year = 364  // This lets 52 weeks count as a year.
const max_days_early = 28
const days_to_find_time = 14

// Says whether a job that's due on `day` could miss its season, by being too late for it or by
// waiting for free time.
fn may_miss_season(rule: Rule, day: Day) -> Bool {
  claim result == is_too_late(rule, day)

  wait = if rule.minutes > 0 { days_to_find_time } else { 0 }
  for later in day..day + wait + 1 {
    if not rule.is_in_season(later) { return true }
  }

  false
}

// A job is due an interval after it was last done. If that's a year or more, and may just miss a
// season, the job falls due earlier in that season and doesn't wait for the next.
fn next_due(rule: Rule, last_done: Day?) -> Due {
  claim (result is :first_time) == (rule.interval is not none and last_done is none)
  claim if rule.interval is some(interval) and last_done is some(done) {
    if interval.after(done) is some(counted) {
      result is :on(due) and falls_due_on(rule, done, counted, due)
    } else {
      result is :not_again
    }
  }

  // A job is never put off, and only falls due early in its season, by at most 28 days.
  claim if rule.interval is some(interval)
      and last_done is some(done)
      and interval.after(done) is some(counted) {
    result is :on(due)
      and (due == counted or (rule.is_in_season(due) and counted - 28 <= due < counted))
  }

  // A job that comes yearly or less often doesn't fall due just after a season that it could have
  // had.
  claim if last_done is some(done) and result is :on(due) and not rule.is_in_season(due) {
    due - done < 364 or every day: Day { not (due - 28 <= day < due and rule.is_in_season(day)) }
  }

  // If a yearly job takes time, and its interval ends in a season that has run for 28 days, it has
  // two weeks of that season in which to find a free day.
  claim if rule.minutes > 0
      and last_done is some(done)
      and rule.interval?.after(done) is some(counted)
      and counted - done >= 364
      and (every day in counted - 28..=counted { rule.is_in_season(day) }) {
    result is :on(due) and every day in due..=due + 14 { rule.is_in_season(day) }
  }

  claim if last_done is some(done) { not is_due_by(result, done) }
  claim if rule.interval is none { result is :not_again }

  interval = rule.interval else return :not_again
  done = last_done else return :first_time
  counted = interval.after(done) else return :not_again
  if counted - done >= shortest_year and may_miss_season(rule, counted) {
    for day in counted - max_days_early..counted {
      if rule.is_in_season(day) { return :on(day) }
    }
  }

  :on(counted)
}

fn last_done(history: [Work], job: Int) -> Day? {
  claim every work in history {
    if work.job == job { result is some(day) and work.day <= day }
  }

  claim if result is some(day) {
    any work in history { work.job == job and work.day == day }
  }

  history.filter(work => work.job == job).map(work => work.day).max()
}

fn recovery_from(rules: [Rule], job: Size, day: Day) -> Recovery? {
  Recovery { job, first: day, last: try rules[job].recovery_end(day) }
}

// A job that has yet to pick its next day.
data Waiting { due: Due, tree: Size, job: Size }

fn picks_before(a: Waiting, b: Waiting) -> Bool {
  (a.due.rank(), a.tree, a.job) < (b.due.rank(), b.tree, b.job)
}

fn all_jobs(trees: [Tree]) -> List<Waiting> {
  claim lists_jobs(trees, [], result)

  var jobs = List<Waiting>()
  for tree, own in trees {
    invariant every waiting in jobs { is_current(trees, [], waiting) }

    for job, rule in own.rules {
      invariant every t: Size {
        every j: Size {
          times_listed(jobs, t, j)
            == Int((t < tree or (t == tree and j < job)) and is_job(trees, t, j))
        }
      }

      jobs.push(Waiting { due: next_due(rule, last_done(own.history, job)), tree, job })
    }
  }

  jobs
}

fn past_recoveries(tree: Tree) -> List<Recovery> {
  claim lists_recoveries(tree, [], result)

  tree.history.filter_map(work => recovery_from(tree.rules, work.job, work.day))
}

// Books the work that has already been done today.
fn open_diary(trees: [Tree], free: FreeTime, today: Day) -> Diary {
  claim is_diary_of(trees, free, [], today, result)

  var diary = Diary { free }
  for _at, tree in trees {
    invariant diary.used(today) == minutes_done(trees[.._at], today)
    invariant every day: Day { day == today or diary.used(day) == 0 }

    for _row, work in tree.history {
      invariant diary.used(today)
        == minutes_done(trees[.._at], today) + minutes_in(tree, tree.history[.._row], today)

      if work.day == today { diary.book(today, tree.rules[work.job].minutes) }
    }
  }

  diary
}

// Gives a day to every job that falls due by `last`, even if that day is later. The entries are in
// the order that they fell due, then in the order of the trees, and then in that of the rules.
pub fn plan(trees: [Tree], today: Day, last: Day, free: FreeTime = FreeTime {}) -> List<Entry> {
  // No stressful job is planned for a day when its tree is recovering from any other.
  claim if succeeds { spares_weak_trees(trees, result) }

  // No day is given more work than there's time for, counting what has been done today.
  claim if succeeds { fits(trees, free, result, today) }

  // A job that has no interval, because it's skipped or as needed, is never planned.
  claim if succeeds {
    every entry in result { trees[entry.tree].rules[entry.job].interval is not none }
  }

  // Each entry is a job that's due, on the earliest day that the entries before it left free.
  claim if succeeds {
    every i in 0..result.size {
      result[i].due == due_of(trees, result[..i], result[i].tree, result[i].job)
        and is_due_by(result[i].due, last)
        and is_earliest(trees, free, result[..i], result[i], today)
    }
  }

  // Every wait is explained.
  claim if succeeds {
    every i in 0..result.size { is_explained(trees, free, result[..i], result[i], today) }
  }

  // No job that's due is left out.
  claim if succeeds { nothing_is_due(trees, result, last) }

  // The job that fell due first is placed first.
  claim if succeeds {
    every i in 0..result.size { is_next(trees, result[..i], result[i]) }
  }

  // No job is crowded out: from the day that it's due, each other job goes ahead of it at most
  // once.
  claim if succeeds { takes_turns(result) }

  // It only gives up on a job that's due, and that the jobs placed before it leave no day for.
  claim if fails NoRoom(e) {
    any planned: List<Entry> {
      leaves_no_room(trees, free, planned, e.tree, e.job, today, last)
    }
  }

  claim terminates

  var recoveries = trees.map(tree => past_recoveries(tree))
  var diary = open_diary(trees, free, today)
  var queue = Heap.of(all_jobs(trees), picks_before)
  var entries = List<Entry>()
  loop {
    invariant is_heap(queue.items(), picks_before)

    // The queue, the recoveries and the diary keep in step with the entries.
    invariant lists_jobs(trees, entries, queue.items())
      and lists_all_recoveries(trees, entries, recoveries)
      and is_diary_of(trees, free, entries, today, diary)

    invariant are_picks(trees, free, entries, today, last)
    decreases total_days_left(queue.items())

    spec all = queue.items()
    next = queue.pop(picks_before) else {
      prove nothing_is_due(trees, entries, last) by { none_due(trees, entries, all, last) }
      break
    }

    spec rest = queue.items()
    prove all.has(next) and is_current(trees, entries, next)
    prove every other in all { not picks_before(other, next) }
    Waiting { due, tree, job } = next
    start = due.start(today, last) else break
    rules = trees[tree].rules
    slot = rules[job].earliest_slot(start, recoveries[tree], diary) else {
      proof no_slot_is_no_room(
        trees,
        free,
        entries,
        next,
        recoveries[tree],
        diary,
        start,
        today,
        last,
      )
      fail NoRoom { tree, job }
    }

    entry = Entry { tree, job, due, day: slot.day, delays: slot.delays }
    again = Waiting { due: next_due(rules[job], slot.day), tree, job }
    proof first_is_next(trees, entries, all, next, entry)
    proof slot_is_pick(trees, free, entries, entry, recoveries[tree], diary, start, today, last)

    spec recoveries_before = recoveries
    if recovery_from(rules, job, slot.day) is some(recovery) { recoveries[tree].push(recovery) }
    proof recoveries_keep_up(trees, entries, entry, recoveries_before, recoveries)

    spec diary_before = diary
    diary.book(slot.day, rules[job].minutes)
    proof diary_keeps_up(trees, free, entries, entry, today, diary_before, diary)

    queue.push(again, picks_before)
    proof queue_keeps_up(trees, entries, entry, all, next, rest, again, queue.items())
    entries.push(entry)
  }

  proof picks_spare_weak_trees(trees, free, entries, today, last)
  proof picks_fit(trees, free, entries, today, last)
  proof picks_take_turns(trees, free, entries, today, last)
  entries
}
