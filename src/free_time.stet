// The minutes that the grower has for the trees on each day.
import ./days { Day }

pub type Minutes = Int where 0 <= it <= 1440

pub fn parse_minutes(text: Str) -> Minutes? { Minutes.of(try text.parse_digits(10)) }

const weekday_names: List<Text> = [
  "monday", "tuesday", "wednesday", "thursday", "friday", "saturday", "sunday",
]

// Monday is 0.
pub type Weekday = Int where 0 <= it < 7

// The days that a row of time.csv is about. A single date is a range of one day.
pub type When = weekday(Weekday) | dates(first: Day, last: Day)

// Reads "Saturday", "2027-04-02" or "2027-04-03 to 2027-04-11". The range may be backward.
pub fn When.parse(text: Str) -> When? {
  lowered = text.lower_ascii()
  if weekday_names.find_where(name => name == lowered) is some(index) { return :weekday(index) }
  match lowered.words().list() {
    [date] => :dates(try days.parse_day(date), try days.parse_day(date))
    [first, "to", last] => :dates(try days.parse_day(first), try days.parse_day(last))
    else => none
  }
}

// Minutes that replace the weekday's on each of these days.
pub data Override { first: Day, last: Day, minutes: Minutes }

// By default there's no free time at all.
pub data FreeTime { weekdays: [Minutes; 7] = [0; 7], overrides: List<Override> = [] }

pub fn FreeTime.on(self, day: Day) -> Minutes {
  // The smallest of the overrides that include the day counts, and otherwise its weekday does.
  claim every other in @overrides {
    if other.first <= day <= other.last { result <= other.minutes }
  }

  claim if any other in @overrides { other.first <= day <= other.last } {
    any other in @overrides { other.first <= day <= other.last and result == other.minutes }
  } else {
    result == @weekdays[days.date(day).weekday() - 1]
  }

  matching = @overrides.filter(other => other.first <= day <= other.last)
  matching.map(other => other.minutes).min() else @weekdays[days.date(day).weekday() - 1]
}

// The free time, and the minutes that work has taken on each day.
pub data Diary { free: FreeTime = FreeTime {}, booked: Map<Day, Int> = Map() }

pub fn Diary.used(self, day: Day) -> Int { @booked.get(day) else 0 }

// A job of 0 minutes has room even on a day that has gone over.
pub fn Diary.has_room(self, day: Day, minutes: Minutes) -> Bool {
  minutes == 0 or @used(day) <= @free.on(day) - minutes
}

pub fn Diary.book(edit self, day: Day, minutes: Minutes) {
  claim @free == old @free
  claim every other: Day {
    @used(other) == (old self).used(other) + if other == day { minutes } else { 0 }
  }

  if minutes > 0 { @booked.get_or_insert(day, 0) += minutes }
}
