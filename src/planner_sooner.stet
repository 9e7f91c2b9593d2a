// The warning "sooner may clash with a recovery".
//
// A grower who finds some spare time may do a job on a day that only lacked time. That day was
// clear when the job picked, but the tree's other jobs have picked since, so it may no longer be.
part of planner

// The promise, which is rule 8 in NOTES.md. Unless a job needs the warning, doing it on a day that
// only lacked time clashes with nothing that was done, and with nothing else that's planned.
pub proof fn sooner_is_safe(
  trees: [Tree],
  today: Day,
  last: Day,
  free: FreeTime,
  i: Size,
  day: Day,
) {
  claim if plan(trees, today, last, free) returns planned
      and planned.get(i) is some(entry)
      and trees.get(entry.tree) is some(tree)
      and not needs_warning(tree, entries_of(planned, entry.tree), entry)
      and (any delay in entry.delays {
        delay.obstacle is :not_enough_time and delay.first <= day <= delay.last
      }) {
    (every work in tree.history { not clash(tree, entry.job, day, work.job, work.day) })
      and every k, other in planned {
        k == i or other.tree != entry.tree or not clash(tree, entry.job, day, other.job, other.day)
      }
  }
}

// Says whether the entry's job would clash with another that's `planned`, on some day whose reason
// is lack of time.
pub spec fn needs_warning(tree: Tree, planned: [Entry], entry: Entry) -> Bool {
  any delay in entry.delays {
    delay.obstacle is :not_enough_time and any day in delay.first..=delay.last {
      any other in planned {
        (other.job, other.day) != (entry.job, entry.day)
          and clash(tree, entry.job, day, other.job, other.day)
      }
    }
  }
}

// Says, for each of one tree's entries, whether it needs the warning. It answers for them all at
// once so that each recovery is only worked out once.
pub fn warnings(tree: Tree, planned: [Entry]) -> List<Bool> {
  claim result.size == planned.size
    and every i, entry in planned { result[i] == needs_warning(tree, planned, entry) }

  recoveries = planned.filter_map(entry => recovery_from(tree.rules, entry.job, entry.day))
  prove every recovery in recoveries {
    any entry in planned { is_recovery_of(tree, recovery, entry.job, entry.day) }
  }

  prove every entry in planned {
    not is_stressful(tree, entry.job)
      or any recovery in recoveries { is_recovery_of(tree, recovery, entry.job, entry.day) }
  }

  var found = List<Bool>()
  for _at, entry in planned {
    invariant found.size == _at
      and every i in 0.._at { found[i] == needs_warning(tree, planned, planned[i]) }

    rule = tree.rules[entry.job]
    warns = entry.delays.any(delay => {
      delay.obstacle is :not_enough_time and recoveries.any(other => {
        (other.job, other.first) != (entry.job, entry.day) and could_overlap(rule, delay, other)
      })
    })

    prove warns == needs_warning(tree, planned, entry)
    found.push(warns)
  }

  found
}

// Says whether this job's recovery would overlap the other, if it began on some day of the delay.
fn could_overlap(rule: Rule, delay: Delay, other: Recovery) -> Bool {
  claim if other.first <= other.last {
    result == any day in delay.first..=delay.last { not rule.is_clear_of(other, day) }
  }

  // A later day's recovery never ends sooner, so only the latest that could overlap has to be
  // tried.
  latest = min(delay.last, other.last)
  if latest < delay.first { return false }
  end = rule.recovery_end(latest) else return false
  other.first <= end
}
