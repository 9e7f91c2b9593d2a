// A tree, its species' rules, and the days on which those rules allow a job.
import ./days { Day, Period }
import ./seasons { Season }

pub data Rule {
  name: Text,
  interval: Period?,  // This is none for a job that's recorded but never planned.
  seasons: List<Season>,
  recovery: Period?,  // A job is stressful if it has one.
}

// Here and in the planner, a job is a position in the tree's rules.
pub data Work { job: Size, day: Day }

pub data Tree { name: Text, rules: List<Rule>, history: List<Work> }
  where every work in history { work.job < rules.size }

// The days that a tree spends recovering from a job, starting with the day of the job.
pub data Recovery { job: Size, first: Day, last: Day }

// Why a job can't be done on some day.
pub type Obstacle =
  | out_of_season
  | recovering(Recovery)
  | too_close_before(Recovery)  // The tree wouldn't recover in time for that other job.

// A run of days that all have the same obstacle.
pub data Delay { first: Day, last: Day, obstacle: Obstacle }

// The day that was found for a job, and why each day before it was passed over.
pub data Slot { day: Day, delays: List<Delay> }

pub fn Rule.is_in_season(self, day: Day) -> Bool { @seasons.any(season => season.contains(day)) }

// Returns the last day on which the tree is recovering, or none if the job isn't stressful.
pub fn Rule.recovery_end(self, day: Day) -> Day? {
  recovery = try @recovery
  if recovery.after(day) is some(ready) { ready - 1 } else { days.last_day }
}

fn Rule.obstacle(self, day: Day, recoveries: [Recovery]) -> Obstacle? {
  if not @is_in_season(day) { return :out_of_season }
  end = try @recovery_end(day)
  if recoveries.last_where(other => other.first <= day <= other.last) is some(other) {
    return :recovering(other)
  }

  :too_close_before(try recoveries.last_where(other => day <= other.first <= end))
}

// Finds the earliest day from `start` that's in season and clear of these recoveries. Returns none
// if there's no such day by the end of the year 9999.
pub fn Rule.earliest_slot(self, start: Day, recoveries: [Recovery]) -> Slot? {
  var delays = List<Delay>()
  for day in start..days.last_day + 1 {
    obstacle = @obstacle(day, recoveries) else return Slot { day, delays }
    if delays.last() is some(latest) and latest.obstacle == obstacle {
      delays[delays.size - 1].last = day
    } else {
      delays.push(Delay { first: day, last: day, obstacle })
    }
  }

  none
}
