// Plans the work on trees that share the grower's free time.
//
// Jobs get their days in the order that they fall due, and a job is never moved once it has one. So
// a job that had to wait goes ahead of those that fall due meanwhile, and can't be crowded out.
//
// planner_due.stet says when a job falls due, and planner_sooner.stet when it's safe to do one
// before the day that it was given.
part planner_due, planner_sooner, planner_terms, planner_proofs

import ./care { Delay, Obstacle, Recovery, Rule, Tree, Work }
import ./days { Day }
import ./free_time { Diary, FreeTime }

// Here and below, a tree is a position in the list of trees that's planned.
pub data Entry { tree: Size, job: Size, due: Due, day: Day, delays: List<Delay> }

// The job has no suitable day by the end of the year 9999.
pub data NoRoom { tree: Size, job: Size }

fn recovery_from(rules: [Rule], job: Size, day: Day) -> Recovery? {
  Recovery { job, first: day, last: try rules[job].recovery_end(day) }
}

// A job that has yet to pick its next day.
data Waiting { due: Due, tree: Size, job: Size }

fn picks_before(a: Waiting, b: Waiting) -> Bool {
  (a.due.rank(), a.tree, a.job) < (b.due.rank(), b.tree, b.job)
}

fn all_jobs(trees: [Tree]) -> List<Waiting> {
  claim lists_jobs(trees, [], result)

  var jobs = List<Waiting>()
  for tree, own in trees {
    invariant every waiting in jobs { is_current(trees, [], waiting) }

    for job, rule in own.rules {
      invariant every t: Size {
        every j: Size {
          times_listed(jobs, t, j)
            == Int((t < tree or (t == tree and j < job)) and is_job(trees, t, j))
        }
      }

      jobs.push(Waiting { due: next_due(rule, last_done(own.history, job)), tree, job })
    }
  }

  jobs
}

fn past_recoveries(tree: Tree) -> List<Recovery> {
  claim lists_recoveries(tree, [], result)

  tree.history.filter_map(work => recovery_from(tree.rules, work.job, work.day))
}

// Books the work that has already been done today.
fn open_diary(trees: [Tree], free: FreeTime, today: Day) -> Diary {
  claim is_diary_of(trees, free, [], today, result)

  var diary = Diary { free }
  for _at, tree in trees {
    invariant diary.used(today) == minutes_done(trees[.._at], today)
    invariant every day: Day { day == today or diary.used(day) == 0 }

    for _row, work in tree.history {
      invariant diary.used(today)
        == minutes_done(trees[.._at], today) + minutes_in(tree, tree.history[.._row], today)

      if work.day == today { diary.book(today, tree.rules[work.job].minutes) }
    }
  }

  diary
}

// Gives a day to every job that falls due by `last`, even if that day is later. The entries are in
// the order that they fell due, then in the order of the trees, and then in that of the rules.
pub fn plan(trees: [Tree], today: Day, last: Day, free: FreeTime = FreeTime {}) -> List<Entry> {
  // No stressful job is planned for a day when its tree is recovering from any other.
  claim if succeeds { spares_weak_trees(trees, result) }

  // No day is given more work than there's time for, counting what has been done today.
  claim if succeeds { fits(trees, free, result, today) }

  // A job that has no interval, because it's skipped or as needed, is never planned.
  claim if succeeds {
    every entry in result { trees[entry.tree].rules[entry.job].interval is not none }
  }

  // Each entry is a job that's due, on the earliest day that the entries before it left free.
  claim if succeeds {
    every i in 0..result.size {
      result[i].due == due_of(trees, result[..i], result[i].tree, result[i].job)
        and is_due_by(result[i].due, last)
        and is_earliest(trees, free, result[..i], result[i], today)
    }
  }

  // Every wait is explained.
  claim if succeeds {
    every i in 0..result.size { is_explained(trees, free, result[..i], result[i], today) }
  }

  // No job that's due is left out.
  claim if succeeds { nothing_is_due(trees, result, last) }

  // The job that fell due first is placed first.
  claim if succeeds {
    every i in 0..result.size { is_next(trees, result[..i], result[i]) }
  }

  // No job is crowded out: from the day that it's due, each other job goes ahead of it at most
  // once.
  claim if succeeds { takes_turns(result) }

  // It only gives up on a job that's due, and that the jobs placed before it leave no day for.
  claim if fails NoRoom(e) {
    any planned: List<Entry> {
      leaves_no_room(trees, free, planned, e.tree, e.job, today, last)
    }
  }

  claim terminates

  var recoveries = trees.map(tree => past_recoveries(tree))
  var diary = open_diary(trees, free, today)
  var queue = Heap.of(all_jobs(trees), picks_before)
  var entries = List<Entry>()
  loop {
    invariant is_heap(queue.items(), picks_before)

    // The queue, the recoveries and the diary keep in step with the entries.
    invariant lists_jobs(trees, entries, queue.items())
      and lists_all_recoveries(trees, entries, recoveries)
      and is_diary_of(trees, free, entries, today, diary)

    invariant are_picks(trees, free, entries, today, last)
    decreases total_days_left(queue.items())

    spec all = queue.items()
    next = queue.pop(picks_before) else {
      prove nothing_is_due(trees, entries, last) by { none_due(trees, entries, all, last) }
      break
    }

    spec rest = queue.items()
    prove all.has(next) and is_current(trees, entries, next)
    prove every other in all { not picks_before(other, next) }
    Waiting { due, tree, job } = next
    start = due.start(today, last) else break
    rules = trees[tree].rules
    slot = rules[job].earliest_slot(start, recoveries[tree], diary) else {
      proof no_slot_is_no_room(
        trees,
        free,
        entries,
        next,
        recoveries[tree],
        diary,
        start,
        today,
        last,
      )
      fail NoRoom { tree, job }
    }

    entry = Entry { tree, job, due, day: slot.day, delays: slot.delays }
    again = Waiting { due: next_due(rules[job], slot.day), tree, job }
    proof first_is_next(trees, entries, all, next, entry)
    proof slot_is_pick(trees, free, entries, entry, recoveries[tree], diary, start, today, last)

    spec recoveries_before = recoveries
    if recovery_from(rules, job, slot.day) is some(recovery) { recoveries[tree].push(recovery) }
    proof recoveries_keep_up(trees, entries, entry, recoveries_before, recoveries)

    spec diary_before = diary
    diary.book(slot.day, rules[job].minutes)
    proof diary_keeps_up(trees, free, entries, entry, today, diary_before, diary)

    queue.push(again, picks_before)
    proof queue_keeps_up(trees, entries, entry, all, next, rest, again, queue.items())
    entries.push(entry)
  }

  proof picks_spare_weak_trees(trees, free, entries, today, last)
  proof picks_fit(trees, free, entries, today, last)
  proof picks_take_turns(trees, free, entries, today, last)
  entries
}
