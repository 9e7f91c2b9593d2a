// Short ways for tests to write values.
import ./days { Day, Period }
import ./seasons { Frosts, Season, YearlyDate }

pub fn day(text: Str) -> Day { days.parse_day(text) else panic("not a date") }

pub fn period(text: Str) -> Period { Period.parse(text) else panic("not a period") }

pub const north = Frosts {
  spring: YearlyDate { month: 4, day: 15 },
  fall: YearlyDate { month: 10, day: 20 },
}

pub fn season(text: Str, frosts: Frosts = north) -> Season {
  Season.parse(text, frosts) catch _ { panic("not a season") }
}
