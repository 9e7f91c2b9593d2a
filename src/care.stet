// A tree, its species' rules, and the days on which those rules allow a job.
import ./days { Day, Period }
import ./free_time { Diary, Minutes }
import ./seasons { Season, SeasonDay }

pub data Rule {
  name: Text,
  interval: Period?,  // This is none for a job that's never planned: as needed, or skipped.
  seasons: List<Season>,
  recovery: Period?,     // A job is stressful if it has one.
  minutes: Minutes = 0,  // Without time.csv, no job needs any time.
}

// Here and in the planner, a job is a position in the tree's rules.
pub data Work { job: Size, day: Day }

pub data Tree { name: Text, rules: List<Rule>, history: List<Work> }
  where every work in history { work.job < rules.size }

// The `require` spares the type from checking the whole history again for each piece of work.
pub fn Tree.record(edit self, work: Work) {
  require work.job < @rules.size

  @history.push(work)
}

// The days that a tree spends recovering from a job, starting with the day of the job.
pub data Recovery { job: Size, first: Day, last: Day }

// Why a job can't be done on some day.
pub type Obstacle =
  | out_of_season
  | recovering(Recovery)
  | too_close_before(Recovery)  // The tree wouldn't recover in time for that other job.
  | not_enough_time

// A run of days that all have the same obstacle.
pub data Delay { first: Day, last: Day, obstacle: Obstacle }

// The day that was found for a job, and why each day before it was passed over.
pub data Slot { day: Day, delays: List<Delay> }

pub fn Rule.is_in_season(self, day: SeasonDay) -> Bool {
  @seasons.any(season => season.contains(day))
}

// Says whether a tree that had this job on `done` is recovering from it on `day`.
pub spec fn Rule.is_recovering(self, done: Day, day: Day) -> Bool {
  recovery = @recovery else return false
  ready = recovery.after(done) else return done <= day
  done <= day < ready
}

// Says whether `obstacle` is a true reason not to do this job on `day`, and the first that applies.
pub spec fn Rule.is_blocked_by(
  self,
  obstacle: Obstacle,
  day: Day,
  recoveries: [Recovery],
  diary: Diary,
) -> Bool {
  if not @is_in_season(day) { return obstacle is :out_of_season }
  match obstacle {
    :out_of_season => false
    :recovering(other) =>
      recoveries.has(other) and @recovery is not none and other.first <= day <= other.last
    :too_close_before(other) => recoveries.has(other) and @is_recovering(day, other.first)
    :not_enough_time => @allows(day, recoveries) and not diary.has_room(day, @minutes)
  }
}

pub spec fn Rule.is_clear_of(self, other: Recovery, day: Day) -> Bool {
  @recovery is none or not (other.first <= day <= other.last or @is_recovering(day, other.first))
}

pub spec fn Rule.allows(self, day: Day, recoveries: [Recovery]) -> Bool {
  @is_in_season(day) and every other in recoveries { @is_clear_of(other, day) }
}

pub spec fn Rule.can_have(self, day: Day, recoveries: [Recovery], diary: Diary) -> Bool {
  @allows(day, recoveries) and diary.has_room(day, @minutes)
}

// Says whether the delays run from `start` up to `end`, with no gap or overlap.
pub spec fn covers(delays: [Delay], start: Int, end: Int) -> Bool {
  if delays.is_empty() { return start == end }
  delays[0].first == start
    and delays[delays.size - 1].last + 1 == end
    and (every delay in delays { delay.first <= delay.last })
    and every i in 1..delays.size { delays[i].first == delays[i - 1].last + 1 }
}

pub spec fn Rule.is_explained_by(
  self,
  delays: [Delay],
  recoveries: [Recovery],
  diary: Diary,
) -> Bool {
  every delay in delays {
    every day in delay.first..=delay.last { @is_blocked_by(delay.obstacle, day, recoveries, diary) }
  }
}

// Returns the last day on which the tree is recovering, or none if the job isn't stressful.
pub fn Rule.recovery_end(self, day: Day) -> Day? {
  claim (result is none) == (@recovery is none)
  claim if result is some(end) {
    day <= end and every other: Day { @is_recovering(day, other) == (day <= other <= end) }
  }

  recovery = try @recovery
  if recovery.after(day) is some(ready) { ready - 1 } else { days.last_day }
}

fn Rule.obstacle(self, day: Day, recoveries: [Recovery], diary: Diary) -> Obstacle? {
  claim (result is none) == @can_have(day, recoveries, diary)
  claim if result is some(obstacle) { @is_blocked_by(obstacle, day, recoveries, diary) }

  if not @is_in_season(day) { return :out_of_season }
  if @recovery_end(day) is some(end) {
    if recoveries.last_where(other => other.first <= day <= other.last) is some(other) {
      return :recovering(other)
    }

    if recoveries.last_where(other => day <= other.first <= end) is some(other) {
      return :too_close_before(other)
    }
  }

  if diary.has_room(day, @minutes) { none } else { :not_enough_time }
}

// Finds the earliest day from `start` that's in season, is clear of these recoveries and has enough
// minutes left. Returns none if there's no such day by the end of the year 9999.
pub fn Rule.earliest_slot(
  self,
  start: Day,
  recoveries: [Recovery],
  diary: Diary = Diary {},
) -> Slot? {
  claim if result is some(slot) {
    start <= slot.day
      and @can_have(slot.day, recoveries, diary)
      and every day in start..slot.day { not @can_have(day, recoveries, diary) }
  } else {
    every day in start..=days.last_day { not @can_have(day, recoveries, diary) }
  }

  claim if result is some(slot) {
    covers(slot.delays, start, slot.day) and @is_explained_by(slot.delays, recoveries, diary)
  }

  var delays = List<Delay>()
  for day in start..days.last_day + 1 {
    obstacle = @obstacle(day, recoveries, diary) else return Slot { day, delays }
    if delays.last() is some(latest) and latest.obstacle == obstacle {
      delays[delays.size - 1].last = day
    } else {
      delays.push(Delay { first: day, last: day, obstacle })
    }
  }

  none
}
