// When a job falls due, which is before it looks for a day.
part of planner

// When a job is next due. One that has never been done is due before all the others.
pub type Due = first_time | on(Day) | not_again

fn Due.rank(self) -> Int {
  match self {
    :first_time => Int.min_value()
    :on(day) => day
    :not_again => Int.max_value()
  }
}

// Returns the first day on which the job is wanted, or none if it isn't due by `last`.
fn Due.start(self, today: Day, last: Day) -> Day? {
  match self {
    :first_time => today
    :on(day) if day <= last => max(day, today)
    else => none
  }
}

const shortest_year = 364  // This lets 52 weeks count as a year.
const max_days_early = 28
const days_to_find_time = 14

// Says whether a job that's due on `day` could miss its season, by being too late for it or by
// waiting for free time.
fn may_miss_season(rule: Rule, day: Day) -> Bool {
  claim result == is_too_late(rule, day)

  wait = if rule.minutes > 0 { days_to_find_time } else { 0 }
  for later in day..day + wait + 1 {
    if not rule.is_in_season(later) { return true }
  }

  false
}

// A job is due an interval after it was last done. If that's a year or more, and may just miss a
// season, the job falls due earlier in that season and doesn't wait for the next.
fn next_due(rule: Rule, last_done: Day?) -> Due {
  claim (result is :first_time) == (rule.interval is not none and last_done is none)
  claim if rule.interval is some(interval) and last_done is some(done) {
    if interval.after(done) is some(counted) {
      result is :on(due) and falls_due_on(rule, done, counted, due)
    } else {
      result is :not_again
    }
  }

  // A job is never put off, and only falls due early in its season, by at most 28 days.
  claim if rule.interval is some(interval)
      and last_done is some(done)
      and interval.after(done) is some(counted) {
    result is :on(due)
      and (due == counted or (rule.is_in_season(due) and counted - 28 <= due < counted))
  }

  // A job that comes yearly or less often doesn't fall due just after a season that it could have
  // had.
  claim if last_done is some(done) and result is :on(due) and not rule.is_in_season(due) {
    due - done < 364 or every day: Day { not (due - 28 <= day < due and rule.is_in_season(day)) }
  }

  // If a yearly job takes time, and its interval ends in a season that has run for 28 days, it has
  // two weeks of that season in which to find a free day.
  claim if rule.minutes > 0
      and last_done is some(done)
      and rule.interval?.after(done) is some(counted)
      and counted - done >= 364
      and (every day in counted - 28..=counted { rule.is_in_season(day) }) {
    result is :on(due) and every day in due..=due + 14 { rule.is_in_season(day) }
  }

  claim if last_done is some(done) { not is_due_by(result, done) }
  claim if rule.interval is none { result is :not_again }

  interval = rule.interval else return :not_again
  done = last_done else return :first_time
  counted = interval.after(done) else return :not_again
  if counted - done >= shortest_year and may_miss_season(rule, counted) {
    for day in counted - max_days_early..counted {
      if rule.is_in_season(day) { return :on(day) }
    }
  }

  :on(counted)
}

fn last_done(history: [Work], job: Int) -> Day? {
  claim every work in history {
    if work.job == job { result is some(day) and work.day <= day }
  }

  claim if result is some(day) {
    any work in history { work.job == job and work.day == day }
  }

  history.filter(work => work.job == job).map(work => work.day).max()
}
