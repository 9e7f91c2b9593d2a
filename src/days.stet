// Days, and lengths of time as a grower writes them.
import time

// Days are counted, so that the planner can compare them and step through them.
pub type Day = time.DayNumber

// December 31, 9999.
pub const last_day = 2_932_896

pub fn date(day: Day) -> time.Date { time.Date.from_day_number(day) }

pub fn parse_day(text: Str) -> Day? {
  // Text is read as a day just when that day is printed as that text.
  claim every day: Day { (result == day) == (text == time.date_text(date(day))) } by {
    time.date_text_round_trip(date(day), text)
  }

  (try time.Date.parse(text)).day_number()
}

pub type Count = Int where it >= 1
pub type Period = days(Count) | months(Count)

// Reads a period such as "10 days", "6 weeks", "3 months" or "1 year".
pub fn Period.parse(text: Str) -> Period? {
  [digits, unit] = text.words().list() else return none
  count = try Count.of(try digits.parse_digits(10))
  match unit.lower_ascii().trim_suffix("s") {
    "day" => :days(count)
    "week" => :days(try count.checked_mul(7))
    "month" => :months(count)
    "year" => :months(try count.checked_mul(12))
    else => none
  }
}

// Counts the months since January of the year 0.
spec fn month_number(day: Day) -> Int { date(day).year * 12 + date(day).month - 1 }

// Returns none if that's after the year 9999. A month after January 31 is February's last day.
pub fn Period.after(self, start: Day) -> Day? {
  claim if result is some(later) { later > start }
  claim if self is :days(count) {
    if result is some(later) { later == start + count } else { start + count > last_day }
  }

  // Months lead to the same day of a later month, or to that month's last day.
  claim if self is :months(count) {
    if result is some(later) {
      month_number(later) == month_number(start) + count
        and date(later).day
          == min(date(start).day, time.month_length(date(later).year, date(later).month))
    } else {
      month_number(start) + count >= 10_000 * 12
    }
  }

  // However the months fall, a recovery isn't cut short and a job isn't put off.
  claim if self is :months(count) and result is some(later) {
    28 * count <= later - start <= 31 * count
  }

  match self {
    :days(count) => if count <= last_day - start { start + count } else { none }
    :months(count) => (try date(start).plus_months(count)).day_number()
  }
}
