// The terms that the planner's claims use. None of this runs.
part of planner

// A term that takes one Tree takes just that tree's entries.
spec fn entries_of(planned: [Entry], tree: Int) -> [Entry] {
  planned.filter(entry => entry.tree == tree)
}

// Says whether the tree is recovering on `day` from this job, which it had on `done`.
spec fn is_weak(tree: Tree, job: Size, done: Day, day: Day) -> Bool {
  tree.rules.get(job) is some(rule) and rule.is_recovering(done, day)
}

spec fn is_stressful(tree: Tree, job: Size) -> Bool {
  tree.rules.get(job) is some(rule) and rule.recovery is not none
}

// Says whether no stressful job is on a day when its tree is recovering from any other.
spec fn spares_weak_trees(trees: [Tree], planned: [Entry]) -> Bool {
  every i, entry in planned {
    trees.get(entry.tree) is some(tree)
      and (not is_stressful(tree, entry.job)
        or ((every work in tree.history { not is_weak(tree, work.job, work.day, entry.day) })
          and every k, other in planned {
            k == i or other.tree != entry.tree or not is_weak(tree, other.job, other.day, entry.day)
          }))
  }
}

// Says whether both jobs are stressful, and either falls in the other's recovery.
spec fn clash(tree: Tree, job: Size, day: Day, other_job: Size, other_day: Day) -> Bool {
  is_stressful(tree, job)
    and is_stressful(tree, other_job)
    and (is_weak(tree, job, day, other_day) or is_weak(tree, other_job, other_day, day))
}

// Says whether `day` is in the job's season, and clear of the history and of what's `planned`.
spec fn is_in_season_and_clear(tree: Tree, planned: [Entry], job: Size, day: Day) -> Bool {
  tree.rules.get(job) is some(rule)
    and rule.is_in_season(day)
    and (every work in tree.history { not clash(tree, job, day, work.job, work.day) })
    and every other in planned { not clash(tree, job, day, other.job, other.day) }
}

// Says whether an interval ends out of season, or for a job that takes time, in the last 14 days
// of one.
spec fn is_too_late(rule: Rule, counted: Day) -> Bool {
  not rule.is_in_season(counted)
    or (rule.minutes > 0 and any day in counted + 1..=counted + 14 { not rule.is_in_season(day) })
}

// Says whether a job that was last done on `done`, and whose interval ends on `counted`, falls due
// on `due`.
spec fn falls_due_on(rule: Rule, done: Day, counted: Day, due: Day) -> Bool {
  if counted - done < 364 or not is_too_late(rule, counted) { return due == counted }
  counted - 28 <= due <= counted
    and (due == counted or rule.is_in_season(due))
    and every day: Day { not (counted - 28 <= day < due and rule.is_in_season(day)) }
}

// When the job is due, once the history and what's `planned` have been done.
spec fn due_after(tree: Tree, planned: [Entry], job: Size) -> Due {
  claim if tree.rules.get(job)?.interval is none { result is :not_again }

  rule = tree.rules.get(job) else return :not_again
  latest = planned.last() else return next_due(rule, last_done(tree.history, job))
  if latest.job == job { return next_due(rule, latest.day) }
  due_after(tree, planned[..planned.size - 1], job)
}

spec fn due_of(trees: [Tree], planned: [Entry], tree: Size, job: Size) -> Due {
  own = trees.get(tree) else return :not_again
  due_after(own, entries_of(planned, tree), job)
}

spec fn is_due_by(due: Due, last: Day) -> Bool {
  due is :first_time or (due is :on(day) and day <= last)
}

spec fn nothing_is_due(trees: [Tree], planned: [Entry], last: Day) -> Bool {
  every tree in 0..trees.size {
    every job in 0..trees[tree].rules.size {
      not is_due_by(due_of(trees, planned, tree, job), last)
    }
  }
}

spec fn is_wanted(due: Due, today: Day, day: Day) -> Bool { today <= day and is_due_by(due, day) }

spec fn minutes_for(tree: Tree?, job: Size) -> Int { tree?.rules.get(job)?.minutes else 0 }

spec fn minutes_in(tree: Tree, history: [Work], day: Day) -> Int {
  history.sum(work => if work.day == day { minutes_for(tree, work.job) } else { 0 })
}

spec fn minutes_done(trees: [Tree], day: Day) -> Int {
  trees.sum(tree => minutes_in(tree, tree.history, day))
}

spec fn minutes_planned(trees: [Tree], planned: [Entry], day: Day) -> Int {
  planned.sum(entry => if entry.day == day {
    minutes_for(trees.get(entry.tree), entry.job)
  } else {
    0
  })
}

spec fn minutes_used(trees: [Tree], planned: [Entry], today: Day, day: Day) -> Int {
  minutes_planned(trees, planned, day) + if day == today { minutes_done(trees, day) } else { 0 }
}

// Says whether `day` has enough minutes left for the job.
spec fn has_time(
  trees: [Tree],
  free: FreeTime,
  planned: [Entry],
  tree: Size,
  job: Size,
  today: Day,
  day: Day,
) -> Bool {
  needed = minutes_for(trees.get(tree), job)
  needed == 0 or minutes_used(trees, planned, today, day) + needed <= free.on(day)
}

// Says whether each day that's given work has time for it, counting what has been done today.
spec fn fits(trees: [Tree], free: FreeTime, planned: [Entry], today: Day) -> Bool {
  every day: Day {
    minutes_planned(trees, planned, day) == 0
      or minutes_used(trees, planned, today, day) <= free.on(day)
  }
}

// Says whether the job could have `day`, once what's `planned` for all the trees has its days.
spec fn can_have(
  trees: [Tree],
  free: FreeTime,
  planned: [Entry],
  tree: Size,
  job: Size,
  today: Day,
  day: Day,
) -> Bool {
  trees.get(tree) is some(own)
    and is_in_season_and_clear(own, entries_of(planned, tree), job, day)
    and has_time(trees, free, planned, tree, job, today, day)
}

// Says whether the entry is on the first day that it could have, and that's neither in the past nor
// before it's due.
spec fn is_earliest(
  trees: [Tree],
  free: FreeTime,
  planned: [Entry],
  entry: Entry,
  today: Day,
) -> Bool {
  is_wanted(entry.due, today, entry.day)
    and can_have(trees, free, planned, entry.tree, entry.job, today, entry.day)
    and every day in today..entry.day {
      not (is_wanted(entry.due, today, day)
        and can_have(trees, free, planned, entry.tree, entry.job, today, day))
    }
}

spec fn is_sooner(due: Due, other: Due) -> Bool {
  match due {
    :first_time => other is not :first_time
    :on(day) => not is_due_by(other, day)
    :not_again => false
  }
}

// Says whether no job fell due before the entry's, and none ties with it that's on a higher tree,
// or is a higher rule of the same tree.
spec fn is_next(trees: [Tree], planned: [Entry], entry: Entry) -> Bool {
  every tree in 0..trees.size {
    every job in 0..trees[tree].rules.size {
      if tree < entry.tree or (tree == entry.tree and job < entry.job) {
        is_sooner(entry.due, due_of(trees, planned, tree, job))
      } else {
        not is_sooner(due_of(trees, planned, tree, job), entry.due)
      }
    }
  }
}

// Says whether a job is only placed again after all those that were due by the day that it had.
spec fn takes_turns(planned: [Entry]) -> Bool {
  every waiting in 0..planned.size {
    every again in 0..waiting {
      every first in 0..again {
        planned[first].tree != planned[again].tree
          or planned[first].job != planned[again].job
          or not is_due_by(planned[waiting].due, planned[first].day)
      }
    }
  }
}

// Says whether what's `planned` follows the rules, and leaves the job due with no day free.
spec fn leaves_no_room(
  trees: [Tree],
  free: FreeTime,
  planned: [Entry],
  tree: Size,
  job: Size,
  today: Day,
  last: Day,
) -> Bool {
  due = due_of(trees, planned, tree, job)
  (every i in 0..planned.size {
    planned[i].due == due_of(trees, planned[..i], planned[i].tree, planned[i].job)
      and is_next(trees, planned[..i], planned[i])
      and is_earliest(trees, free, planned[..i], planned[i], today)
  })
    and is_due_by(due, last)
    and every day: Day {
      not (is_wanted(due, today, day) and can_have(trees, free, planned, tree, job, today, day))
    }
}

spec fn is_recovery_of(tree: Tree, recovery: Recovery, job: Size, day: Day) -> Bool {
  recovery.job == job
    and recovery.first == day
    and tree.rules.get(job) is some(rule)
    and rule.recovery_end(day) == recovery.last
}

spec fn is_real(tree: Tree, planned: [Entry], recovery: Recovery) -> Bool {
  (any work in tree.history { is_recovery_of(tree, recovery, work.job, work.day) })
    or any entry in planned { is_recovery_of(tree, recovery, entry.job, entry.day) }
}

// Says whether the obstacle is true of `day`, and that no reason which comes before it applies.
spec fn is_true_obstacle(
  tree: Tree,
  planned: [Entry],
  job: Size,
  obstacle: Obstacle,
  day: Day,
  has_minutes: Bool,
) -> Bool {
  rule = tree.rules.get(job) else return false
  if not rule.is_in_season(day) { return obstacle is :out_of_season }
  match obstacle {
    :out_of_season => false
    :recovering(other) =>
      is_real(tree, planned, other) and is_stressful(tree, job) and other.first <= day <= other.last
    :too_close_before(other) =>
      is_real(tree, planned, other) and is_weak(tree, job, day, other.first)
    :not_enough_time => is_in_season_and_clear(tree, planned, job, day) and not has_minutes
  }
}

// Says whether the entry gives a true reason for each day that it waited.
spec fn is_explained(
  trees: [Tree],
  free: FreeTime,
  planned: [Entry],
  entry: Entry,
  today: Day,
) -> Bool {
  tree = trees.get(entry.tree) else return false
  wanted_from = if entry.due is :on(due) { max(due, today) } else { today }
  care.covers(entry.delays, wanted_from, entry.day) and every delay in entry.delays {
    every day in delay.first..=delay.last {
      has_minutes = has_time(trees, free, planned, entry.tree, entry.job, today, day)
      is_true_obstacle(
        tree,
        entries_of(planned, entry.tree),
        entry.job,
        delay.obstacle,
        day,
        has_minutes,
      )
    }
  }
}
