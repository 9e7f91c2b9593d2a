// A tree, its species' rules, and the days on which those rules allow a job.
import ./days { Day, Period }
import ./free_time { Minutes }
import ./seasons { Season }

pub data Rule {
  name: Text,
  interval: Period?,  // This is none for a job that's recorded but never planned.
  seasons: List<Season>,
  recovery: Period?,     // A job is stressful if it has one.
  minutes: Minutes = 0,  // Without time.csv, no job needs any time.
}

// Here and in the planner, a job is a position in the tree's rules.
pub data Work { job: Size, day: Day }

pub data Tree { name: Text, rules: List<Rule>, history: List<Work> }
  where every work in history { work.job < rules.size }

// The days that a tree spends recovering from a job, starting with the day of the job.
pub data Recovery { job: Size, first: Day, last: Day }

// Why a job can't be done on some day.
pub type Obstacle =
  | out_of_season
  | recovering(Recovery)
  | too_close_before(Recovery)  // The tree wouldn't recover in time for that other job.

// A run of days that all have the same obstacle.
pub data Delay { first: Day, last: Day, obstacle: Obstacle }

// The day that was found for a job, and why each day before it was passed over.
pub data Slot { day: Day, delays: List<Delay> }

pub fn Rule.is_in_season(self, day: Day) -> Bool { @seasons.any(season => season.contains(day)) }

// Says whether a tree that had this job on `done` is recovering from it on `day`.
pub spec fn Rule.is_recovering(self, done: Day, day: Day) -> Bool {
  recovery = @recovery else return false
  ready = recovery.after(done) else return done <= day
  done <= day < ready
}

// Says whether `obstacle` is a true reason not to do this job on `day`.
pub spec fn Rule.is_blocked_by(self, obstacle: Obstacle, day: Day, recoveries: [Recovery]) -> Bool {
  match obstacle {
    :out_of_season => not @is_in_season(day)
    :recovering(other) =>
      recoveries.has(other) and @recovery is not none and other.first <= day <= other.last
    :too_close_before(other) => recoveries.has(other) and @is_recovering(day, other.first)
  }
}

pub spec fn Rule.is_clear_of(self, other: Recovery, day: Day) -> Bool {
  @recovery is none or not (other.first <= day <= other.last or @is_recovering(day, other.first))
}

pub spec fn Rule.allows(self, day: Day, recoveries: [Recovery]) -> Bool {
  @is_in_season(day) and every other in recoveries { @is_clear_of(other, day) }
}

// Says whether the delays run from `start` up to `end`, with no gap or overlap.
pub spec fn covers(delays: [Delay], start: Int, end: Int) -> Bool {
  if delays.is_empty() { return start == end }
  delays[0].first == start
    and delays[delays.size - 1].last + 1 == end
    and (every delay in delays { delay.first <= delay.last })
    and every i in 1..delays.size { delays[i].first == delays[i - 1].last + 1 }
}

pub spec fn Rule.is_explained_by(self, delays: [Delay], recoveries: [Recovery]) -> Bool {
  every delay in delays {
    every day in delay.first..=delay.last { @is_blocked_by(delay.obstacle, day, recoveries) }
  }
}

// Returns the last day on which the tree is recovering, or none if the job isn't stressful.
pub fn Rule.recovery_end(self, day: Day) -> Day? {
  claim (result is none) == (@recovery is none)
  claim if result is some(end) {
    day <= end and every other: Day { @is_recovering(day, other) == (day <= other <= end) }
  }

  recovery = try @recovery
  if recovery.after(day) is some(ready) { ready - 1 } else { days.last_day }
}

fn Rule.obstacle(self, day: Day, recoveries: [Recovery]) -> Obstacle? {
  claim (result is none) == @allows(day, recoveries)
  claim if result is some(obstacle) { @is_blocked_by(obstacle, day, recoveries) }

  if not @is_in_season(day) { return :out_of_season }
  end = try @recovery_end(day)
  if recoveries.last_where(other => other.first <= day <= other.last) is some(other) {
    return :recovering(other)
  }

  :too_close_before(try recoveries.last_where(other => day <= other.first <= end))
}

// Finds the earliest day from `start` that's in season and clear of these recoveries. Returns none
// if there's no such day by the end of the year 9999.
pub fn Rule.earliest_slot(self, start: Day, recoveries: [Recovery]) -> Slot? {
  claim if result is some(slot) {
    start <= slot.day
      and @allows(slot.day, recoveries)
      and every day in start..slot.day { not @allows(day, recoveries) }
  } else {
    every day in start..=days.last_day { not @allows(day, recoveries) }
  }

  claim if result is some(slot) {
    covers(slot.delays, start, slot.day) and @is_explained_by(slot.delays, recoveries)
  }

  var delays = List<Delay>()
  for day in start..days.last_day + 1 {
    obstacle = @obstacle(day, recoveries) else return Slot { day, delays }
    if delays.last() is some(latest) and latest.obstacle == obstacle {
      delays[delays.size - 1].last = day
    } else {
      delays.push(Delay { first: day, last: day, obstacle })
    }
  }

  none
}
