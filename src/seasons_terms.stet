// The terms that the seasons' claims use. None of this runs.
part of seasons

// Counts the leap days from the year 1 through this one.
spec fn leap_days(year: Int) -> Int {
  year.floor_div(4) - year.floor_div(100) + year.floor_div(400)
}

// The day on which this date falls, in any year at all. A season that has a day in the year 0 or
// 9999 may be counted from a frost outside those years.
spec fn YearlyDate.day_in(self, year: Int) -> Int {
  // A year that starts in March has its leap day last.
  march_year = if @month <= 2 { year - 1 } else { year }
  months = if @month <= 2 { @month + 9 } else { @month - 3 }
  365 * march_year + leap_days(march_year) + (153 * months + 2) / 5 + @day - 719_469
}

spec fn Season.first_day(self, year: Int) -> Int { @first.frost.day_in(year) + @first.offset }

// The closing frost is the first of its kind that isn't before the opening one.
spec fn Season.last_day(self, year: Int) -> Int {
  same_year = @last.frost.day_in(year)
  is_past = same_year < @first.frost.day_in(year)
  (if is_past { @last.frost.day_in(year + 1) } else { same_year }) + @last.offset
}

// Says whether `day` is in the season that's counted from this year's frost.
spec fn Season.spans(self, year: Int, day: Int) -> Bool {
  @first_day(year) <= day <= @last_day(year)
}

proof fn date_repeats(date: YearlyDate, year: Int, cycles: Int) {
  claim date.day_in(year + 400 * cycles) == date.day_in(year) + days_in_cycle * cycles
}

proof fn season_repeats(season: Season, year: Int, cycles: Int) {
  claim season.first_day(year + 400 * cycles) == season.first_day(year) + days_in_cycle * cycles
  claim season.last_day(year + 400 * cycles) == season.last_day(year) + days_in_cycle * cycles

  date_repeats(season.first.frost, year, cycles)
  date_repeats(season.last.frost, year, cycles)
  date_repeats(season.last.frost, year + 1, cycles)
}

proof fn seasons_are_in_order(season: Season, year: Int, later: Int) {
  claim if year <= later { season.first_day(year) <= season.first_day(later) }
  claim if year <= later { season.last_day(year) <= season.last_day(later) }
}

// Only a leap day changes how far apart two dates are, in one year or from one year to the next.
proof fn same_distance(a: YearlyDate, b: YearlyDate, year: Int, other: Int) {
  require time.is_leap_year(year) == time.is_leap_year(other)
  require time.is_leap_year(year + 1) == time.is_leap_year(other + 1)
  claim b.day_in(year) - a.day_in(year) == b.day_in(other) - a.day_in(other)
  claim b.day_in(year + 1) - a.day_in(year) == b.day_in(other + 1) - a.day_in(other)

  // These are the leap days that can fall between the dates.
  proof {
    one_more_year(year)
    one_more_year(year + 1)
    one_more_year(other)
    one_more_year(other + 1)
  }
}

proof fn one_more_year(year: Int) {
  claim leap_days(year) == leap_days(year - 1) + Int(time.is_leap_year(year))
}

// Every year's season is as long as that of a year in one leap cycle.
proof fn leap_cycle_is_enough(season: Season, year: Int) {
  require every tried in common_year..common_year + 4 {
    season.first_day(tried) <= season.last_day(tried)
  }

  claim season.first_day(year) <= season.last_day(year)

  alike = if time.is_leap_year(year) {
    2004
  } else if time.is_leap_year(year + 1) {
    2003
  } else {
    2001
  }

  same_distance(season.first.frost, season.last.frost, year, alike)
}
