// Short ways for tests to write values.
import ./days { Day, Period }

pub fn day(text: Str) -> Day { days.parse_day(text) else panic("not a date") }

pub fn period(text: Str) -> Period { Period.parse(text) else panic("not a period") }
