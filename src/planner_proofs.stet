// Why the planner's claims hold. None of this runs.
//
// The loop keeps its queue, recoveries and diary in step with the entries, so each entry is a
// proper pick. The claims about harm follow from that alone.
part of planner

spec fn is_job(trees: [Tree], tree: Size, job: Size) -> Bool {
  tree < trees.size and job < trees[tree].rules.size
}

// Says whether the entry is the one that has to follow what's `planned`.
spec fn is_pick(
  trees: [Tree],
  free: FreeTime,
  planned: [Entry],
  entry: Entry,
  today: Day,
  last: Day,
) -> Bool {
  opaque
  is_job(trees, entry.tree, entry.job)
    and entry.due == due_of(trees, planned, entry.tree, entry.job)
    and is_due_by(entry.due, last)
    and is_next(trees, planned, entry)
    and is_earliest(trees, free, planned, entry, today)
    and is_explained(trees, free, planned, entry, today)
}

spec fn are_picks(trees: [Tree], free: FreeTime, planned: [Entry], today: Day, last: Day) -> Bool {
  every i in 0..planned.size { is_pick(trees, free, planned[..i], planned[i], today, last) }
}

// The queue.

spec fn is_current(trees: [Tree], planned: [Entry], waiting: Waiting) -> Bool {
  is_job(trees, waiting.tree, waiting.job)
    and waiting.due == due_of(trees, planned, waiting.tree, waiting.job)
}

spec fn times_listed(queue: [Waiting], tree: Size, job: Size) -> Int {
  queue.count(waiting => waiting.tree == tree and waiting.job == job)
}

// Says whether the queue has each job once, with the day that it's next due.
spec fn lists_jobs(trees: [Tree], planned: [Entry], queue: [Waiting]) -> Bool {
  (every waiting in queue { is_current(trees, planned, waiting) }) and every tree: Size {
    every job: Size {
      times_listed(queue, tree, job) == Int(is_job(trees, tree, job))
    }
  }
}

spec fn days_left(due: Due) -> Int {
  match due {
    :first_time => 10_000 * 366
    :on(day) => days.last_day - day + 1
    :not_again => 0
  }
}

// This gets smaller each time that a job is placed.
spec fn total_days_left(queue: [Waiting]) -> Int {
  claim result >= 0

  queue.sum(waiting => days_left(waiting.due))
}

proof fn is_queued(trees: [Tree], planned: [Entry], queue: [Waiting], tree: Size, job: Size) {
  require lists_jobs(trees, planned, queue), is_job(trees, tree, job)
  claim any waiting in queue {
    waiting.tree == tree and waiting.job == job and waiting.due == due_of(trees, planned, tree, job)
  }
}

proof fn none_due(trees: [Tree], planned: [Entry], queue: [Waiting], last: Day) {
  require lists_jobs(trees, planned, queue),
    every waiting in queue { not is_due_by(waiting.due, last) }
  claim nothing_is_due(trees, planned, last)

  prove every tree in 0..trees.size {
    every job in 0..trees[tree].rules.size {
      not is_due_by(due_of(trees, planned, tree, job), last)
    }
  } by {
    is_queued(trees, planned, queue, tree, job)
  }
}

proof fn first_is_next(
  trees: [Tree],
  planned: [Entry],
  queue: [Waiting],
  first: Waiting,
  entry: Entry,
) {
  require lists_jobs(trees, planned, queue), every other in queue { not picks_before(other, first) }
  require entry.due == first.due, entry.tree == first.tree, entry.job == first.job
  claim is_next(trees, planned, entry)

  prove every tree in 0..trees.size {
    every job in 0..trees[tree].rules.size {
      if tree < entry.tree or (tree == entry.tree and job < entry.job) {
        is_sooner(entry.due, due_of(trees, planned, tree, job))
      } else {
        not is_sooner(due_of(trees, planned, tree, job), entry.due)
      }
    }
  } by {
    is_queued(trees, planned, queue, tree, job)
  }
}

// An entry only changes when its own job is due.
proof fn due_moves_on(trees: [Tree], planned: [Entry], entry: Entry, tree: Size, job: Size) {
  require is_job(trees, tree, job)
  claim due_of(trees, planned + [entry], tree, job)
    == if entry.tree == tree and entry.job == job {
      next_due(trees[tree].rules[job], entry.day)
    } else {
      due_of(trees, planned, tree, job)
    }
}

proof fn queue_keeps_up(
  trees: [Tree],
  planned: [Entry],
  entry: Entry,
  before: [Waiting],
  first: Waiting,
  rest: [Waiting],
  again: Waiting,
  after: [Waiting],
) {
  require lists_jobs(trees, planned, before), is_job(trees, entry.tree, entry.job)
  require is_permutation(rest + [first], before), is_permutation(after, rest + [again])
  require first.tree == entry.tree, first.job == entry.job, is_due_by(first.due, entry.day)
  require again.tree == entry.tree, again.job == entry.job
  require again.due == next_due(trees[entry.tree].rules[entry.job], entry.day)
  claim lists_jobs(trees, planned + [entry], after)
  claim total_days_left(after) < total_days_left(before)

  prove every tree: Size {
    every job: Size {
      times_listed(before, tree, job) == times_listed(rest + [first], tree, job)
    }
  }

  prove every tree: Size {
    every job: Size {
      times_listed(rest + [first], tree, job) == times_listed(rest + [again], tree, job)
    }
  }

  prove every waiting in rest { is_current(trees, planned + [entry], waiting) }
}

// The recoveries.

spec fn is_listed(tree: Tree, recoveries: [Recovery], job: Size, day: Day) -> Bool {
  not is_stressful(tree, job)
    or any recovery in recoveries { is_recovery_of(tree, recovery, job, day) }
}

// Says whether these are exactly the recoveries from the history and from what's `planned`.
spec fn lists_recoveries(tree: Tree, planned: [Entry], recoveries: [Recovery]) -> Bool {
  (every work in tree.history { is_listed(tree, recoveries, work.job, work.day) })
    and (every entry in planned { is_listed(tree, recoveries, entry.job, entry.day) })
    and every recovery in recoveries { is_real(tree, planned, recovery) }
}

spec fn lists_all_recoveries(
  trees: [Tree],
  planned: [Entry],
  recoveries: [List<Recovery>],
) -> Bool {
  recoveries.size == trees.size and every tree in 0..trees.size {
    lists_recoveries(trees[tree], entries_of(planned, tree), recoveries[tree])
  }
}

proof fn recoveries_keep_up(
  trees: [Tree],
  planned: [Entry],
  entry: Entry,
  before: [List<Recovery>],
  after: [List<Recovery>],
) {
  require lists_all_recoveries(trees, planned, before), is_job(trees, entry.tree, entry.job)
  require after.size == before.size,
    every tree in 0..before.size { tree == entry.tree or after[tree] == before[tree] }
  require if recovery_from(trees[entry.tree].rules, entry.job, entry.day) is some(recovery) {
    after[entry.tree] == before[entry.tree] + [recovery]
  } else {
    after[entry.tree] == before[entry.tree]
  }

  claim lists_all_recoveries(trees, planned + [entry], after)
}

// The diary.

spec fn is_diary_of(
  trees: [Tree],
  free: FreeTime,
  planned: [Entry],
  today: Day,
  diary: Diary,
) -> Bool {
  diary.free == free
    and every day: Day { diary.used(day) == minutes_used(trees, planned, today, day) }
}

proof fn diary_keeps_up(
  trees: [Tree],
  free: FreeTime,
  planned: [Entry],
  entry: Entry,
  today: Day,
  before: Diary,
  after: Diary,
) {
  require is_diary_of(trees, free, planned, today, before), is_job(trees, entry.tree, entry.job)
  require after.free == before.free
  require every day: Day {
    after.used(day)
      == before.used(day)
        + if day == entry.day { trees[entry.tree].rules[entry.job].minutes } else { 0 }
  }

  claim is_diary_of(trees, free, planned + [entry], today, after)
}

// A slot.

// What the search says about a day, from the recoveries and the diary, is true of the plan.
proof fn search_is_right(
  trees: [Tree],
  free: FreeTime,
  planned: [Entry],
  tree: Size,
  job: Size,
  recoveries: [Recovery],
  diary: Diary,
  today: Day,
  day: Day,
) {
  require is_job(trees, tree, job),
    lists_recoveries(trees[tree], entries_of(planned, tree), recoveries)
  require is_diary_of(trees, free, planned, today, diary)

  spec rule = trees[tree].rules[job]
  claim rule.can_have(day, recoveries, diary)
    == can_have(trees, free, planned, tree, job, today, day)
  claim every obstacle: Obstacle {
    if rule.is_blocked_by(obstacle, day, recoveries, diary) {
      is_true_obstacle(
        trees[tree],
        entries_of(planned, tree),
        job,
        obstacle,
        day,
        has_time(trees, free, planned, tree, job, today, day),
      )
    }
  }
}

proof fn slot_is_pick(
  trees: [Tree],
  free: FreeTime,
  planned: [Entry],
  entry: Entry,
  recoveries: [Recovery],
  diary: Diary,
  start: Day,
  today: Day,
  last: Day,
) {
  require is_job(trees, entry.tree, entry.job), entry.due.start(today, last) == start
  require lists_recoveries(trees[entry.tree], entries_of(planned, entry.tree), recoveries)
  require is_diary_of(trees, free, planned, today, diary)

  spec rule = trees[entry.tree].rules[entry.job]

  require start <= entry.day, rule.can_have(entry.day, recoveries, diary)
  require every day in start..entry.day { not rule.can_have(day, recoveries, diary) }
  require care.covers(entry.delays, start, entry.day),
    rule.is_explained_by(entry.delays, recoveries, diary)

  claim is_earliest(trees, free, planned, entry, today)
  claim is_explained(trees, free, planned, entry, today)

  prove every delay in entry.delays {
    every day in delay.first..=delay.last {
      is_true_obstacle(
        trees[entry.tree],
        entries_of(planned, entry.tree),
        entry.job,
        delay.obstacle,
        day,
        has_time(trees, free, planned, entry.tree, entry.job, today, day),
      )
    }
  } by {
    search_is_right(trees, free, planned, entry.tree, entry.job, recoveries, diary, today, day)
  }
}

proof fn no_slot_is_no_room(
  trees: [Tree],
  free: FreeTime,
  planned: [Entry],
  next: Waiting,
  recoveries: [Recovery],
  diary: Diary,
  start: Day,
  today: Day,
  last: Day,
) {
  require are_picks(trees, free, planned, today, last)
  require is_current(trees, planned, next), next.due.start(today, last) == start
  require lists_recoveries(trees[next.tree], entries_of(planned, next.tree), recoveries)
  require is_diary_of(trees, free, planned, today, diary)
  require every day in start..=days.last_day {
    not trees[next.tree].rules[next.job].can_have(day, recoveries, diary)
  }

  claim leaves_no_room(trees, free, planned, next.tree, next.job, today, last)
}

// What follows from proper picks, by induction on the last of them.

proof fn last_pick(trees: [Tree], free: FreeTime, planned: [Entry], today: Day, last: Day) {
  require are_picks(trees, free, planned, today, last), planned.size > 0

  spec earlier = planned[..planned.size - 1]
  spec entry = planned[planned.size - 1]
  claim planned == earlier + [entry]
  claim are_picks(trees, free, earlier, today, last),
    is_pick(trees, free, earlier, entry, today, last)
}

proof fn picks_spare_weak_trees(
  trees: [Tree],
  free: FreeTime,
  planned: [Entry],
  today: Day,
  last: Day,
) {
  require are_picks(trees, free, planned, today, last)
  claim spares_weak_trees(trees, planned)

  if planned.size > 0 {
    earlier = planned[..planned.size - 1]
    last_pick(trees, free, planned, today, last)
    picks_spare_weak_trees(trees, free, earlier, today, last)
  }
}

proof fn picks_fit(trees: [Tree], free: FreeTime, planned: [Entry], today: Day, last: Day) {
  require are_picks(trees, free, planned, today, last)
  claim fits(trees, free, planned, today)

  if planned.size > 0 {
    earlier = planned[..planned.size - 1]
    last_pick(trees, free, planned, today, last)
    picks_fit(trees, free, earlier, today, last)
  }
}

// Says whether each job is next due after all the days that it has had, and whether nothing is
// still due by the day of a job that has been placed again.
spec fn is_fair(trees: [Tree], planned: [Entry]) -> Bool {
  (every entry in planned {
    is_job(trees, entry.tree, entry.job)
      and not is_due_by(due_of(trees, planned, entry.tree, entry.job), entry.day)
  })
    and every again in 0..planned.size {
      every first in 0..again {
        planned[first].tree != planned[again].tree
          or planned[first].job != planned[again].job
          or nothing_is_due(trees, planned, planned[first].day)
      }
    }
}

proof fn still_fair(trees: [Tree], planned: [Entry], entry: Entry) {
  require is_fair(trees, planned), takes_turns(planned)
  require is_job(trees, entry.tree, entry.job),
    entry.due == due_of(trees, planned, entry.tree, entry.job)
  require is_next(trees, planned, entry), is_due_by(entry.due, entry.day)
  claim is_fair(trees, planned + [entry]), takes_turns(planned + [entry])

  longer = planned + [entry]
  prove every other in longer {
    is_job(trees, other.tree, other.job)
      and not is_due_by(due_of(trees, longer, other.tree, other.job), other.day)
  } by {
    due_moves_on(trees, planned, entry, other.tree, other.job)
  }
}

proof fn picks_take_turns(trees: [Tree], free: FreeTime, planned: [Entry], today: Day, last: Day) {
  require are_picks(trees, free, planned, today, last)
  claim is_fair(trees, planned), takes_turns(planned)

  if planned.size > 0 {
    earlier = planned[..planned.size - 1]
    picks_take_turns(trees, free, earlier, today, last)
    still_fair(trees, earlier, planned[planned.size - 1])
  }
}
