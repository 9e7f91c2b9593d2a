// The part of each year in which a job is suitable, measured from the frost dates.
part seasons_terms

import time
import ./days { Day, Period }

const common_year = 2001

// A date that comes every year, so February 29 isn't one.
pub data YearlyDate { month: time.Month, day: time.Day }
  where day <= time.days_in_month(common_year, month)

// Reads "April 15", "Apr 15" or "15 April". Numbers alone would mean different dates to different
// people.
pub fn YearlyDate.parse(text: Str) -> YearlyDate? {
  [first, second] = text.words().list() else return none
  (name, digits) = if first.parse_digits(10) is none { (first, second) } else { (second, first) }
  index = try time.month_names.find_where(month => {
    name.equals_no_case_ascii(month) or name.equals_no_case_ascii(month.first_bytes(3))
  })

  date = try time.Date.of(common_year, index + 1, try digits.to_int())
  YearlyDate { month: date.month, day: date.day }
}

fn YearlyDate.in_year(self, year: time.Year) -> Day {
  claim result == @day_in(year)

  (time.Date.of(year, @month, @day) else panic("this date comes every year")).day_number()
}

pub data Frosts { spring: YearlyDate, fall: YearlyDate }

type Offset = Int where -365 <= it <= 365

// A season's first or last day, which is `offset` days after a frost.
type Edge { frost: YearlyDate, offset: Offset }

pub type Season { first: Edge, last: Edge }

// This doesn't depend on the frosts, so the year's own ends stand in for them.
const all_year = Season {
  first: Edge { frost: YearlyDate { month: 1, day: 1 }, offset: 0 },
  last: Edge { frost: YearlyDate { month: 12, day: 31 }, offset: 0 },
}

// "all year" has every day.
claim every day: SeasonDay { all_year.contains(day) }

pub table SeasonError | message: Str {
  malformed           | "should be like \"spring - 4 weeks to spring + 10 days\""
  too_far             | "has to count from a frost in days or weeks, up to 365 days"
  backwards           | "ends before it starts"
}

// Reads "spring", "fall + 10 days" or "spring - 4 weeks".
fn Edge.parse(text: Str, frosts: Frosts) -> Edge {
  sign = if text.has('-') { -1 } else { 1 }
  (name, distance) = text.cut(if sign < 0 { '-' } else { '+' })
  frost = match name.trim() {
    "spring" => frosts.spring
    "fall" | "autumn" => frosts.fall
    else => fail SeasonError.malformed
  }

  written = distance else return Edge { frost, offset: 0 }
  period = Period.parse(written) else fail SeasonError.malformed
  :days(count) = period else fail SeasonError.too_far
  Edge { frost, offset: Offset.of(sign * count) else fail SeasonError.too_far }
}

// Reads a season such as "spring - 4 weeks to spring + 10 days", or "all year".
pub fn Season.parse(text: Str, frosts: Frosts) -> Season {
  // A season that's accepted has a day in every year.
  claim if succeeds {
    every year: Int { result.first_day(year) <= result.last_day(year) }
  }

  lowered = text.lower_ascii()
  if lowered.words().list() is ["all", "year"] { return all_year }
  (first, some(last)) = lowered.cut_text(" to ") else fail SeasonError.malformed
  season = Season { first: Edge.parse(first, frosts), last: Edge.parse(last, frosts) }

  // A leap day can change a season's length, so this tries a whole leap cycle.
  for year in common_year..common_year + 4 {
    if season.closes(year) < season.opens(year) { fail SeasonError.backwards }
  }

  prove every year: Int { season.first_day(year) <= season.last_day(year) } by {
    leap_cycle_is_enough(season, year)
  }

  season
}

// The calendar repeats every 400 years, so seasons are worked out in the cycle that starts at day
// 0, in 1970. That keeps the years on either side in range, even for a day in the year 0 or 9999.
const days_in_cycle = 146_097
type CycleYear = Int where 1969 <= it <= 2370

// Returns the first day of the season that's counted from this year's frost.
fn Season.opens(self, year: CycleYear) -> Int {
  claim result == @first_day(year)

  @first.frost.in_year(year) + @first.offset
}

// Returns that season's last day. It runs on to the next frost of the kind that it names, which may
// be in the year after.
fn Season.closes(self, year: CycleYear) -> Int {
  claim result == @last_day(year)

  crosses_new_year = (@last.frost.month, @last.frost.day) < (@first.frost.month, @first.frost.day)
  @last.frost.in_year(if crosses_new_year { year + 1 } else { year }) + @last.offset
}

// A Day, or one in the year 10000, since a season can run on past the last day that's planned.
pub type SeasonDay = Int where -719_528 <= it <= days.last_day + 366

pub fn Season.contains(self, day: SeasonDay) -> Bool {
  // A day is in season just when some year's season includes it.
  claim result == any year: Int { @spans(year, day) }

  shifted = (day - @first.offset).floor_mod(days_in_cycle)
  day_in_cycle = shifted + @first.offset
  year = days.date(shifted).year

  // Of the seasons that have opened by this day, the latest is the last to close.
  latest = if @opens(year) <= day_in_cycle { year } else { year - 1 }

  // The proof moves that season back to the day's own cycle, and shows that no other matters.
  spec cycles = (day - @first.offset).floor_div(days_in_cycle)
  spec real_year = latest + 400 * cycles
  prove @first_day(year - 1) <= day_in_cycle
  prove day_in_cycle < @first_day(year + 1)
  proof season_repeats(self, latest, cycles)
  proof season_repeats(self, latest + 1, cycles)
  prove @first_day(real_year) <= day < @first_day(real_year + 1)
  prove every other: Int {
    if @spans(other, day) { @spans(real_year, day) }
  } by {
    seasons_are_in_order(self, real_year + 1, other)
    seasons_are_in_order(self, other, real_year)
  }

  day_in_cycle <= @closes(latest)
}
