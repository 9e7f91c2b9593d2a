import ./free_time { FreeTime }
import ./helpers { day, repot, rule, season }

fn recovery(first: Str, last: Str) -> Recovery {
  Recovery { job: 1, first: day(first), last: day(last) }
}

fn delay(first: Str, last: Str, obstacle: Obstacle) -> Delay {
  Delay { first: day(first), last: day(last), obstacle }
}

test "a job that's in season and clear isn't delayed" {
  start = day(each("2027-03-18", "2027-04-22"))
  expect repot().earliest_slot(start, []) == Slot { day: start, delays: [] }
}

test "a job waits for its season, and then for the day after a recovery" {
  pruning = recovery("2027-02-01", "2027-03-28")
  expect repot().earliest_slot(day("2027-01-06"), [pruning]) == Slot {
    day: day("2027-03-29"),
    delays: [
      delay("2027-01-06", "2027-03-17", :out_of_season),
      delay("2027-03-18", "2027-03-28", :recovering(pruning)),
    ],
  }
}

test "a recovery that fills the season moves the job to a later year" {
  pruning = recovery("2027-02-01", "2029-04-22")
  expect repot().earliest_slot(day("2027-01-06"), [pruning])?.day == day("2030-03-18")
}

test "a job takes its second season if the first is blocked" {
  var either = repot()
  either.seasons.push(season("fall - 6 weeks to fall"))
  pruning = recovery("2027-02-01", "2027-04-22")
  expect either.earliest_slot(day("2027-01-06"), [pruning])?.day == day("2027-09-08")
}

test "a job goes before another only if the tree recovers in time" {
  start = day("2027-03-18")
  expect repot().earliest_slot(start, [recovery("2027-04-29", "2027-05-10")])?.day == start

  pruning = recovery("2027-04-28", "2027-05-10")
  expect repot().earliest_slot(start, [pruning]) == Slot {
    day: day("2028-03-18"),
    delays: [
      delay("2027-03-18", "2027-04-22", :too_close_before(pruning)),
      delay("2027-04-23", "2028-03-17", :out_of_season),
    ],
  }
}

test "gentle work doesn't wait for a recovery" {
  feed = rule("feed", "2 weeks", ["spring to fall"])
  start = day("2027-05-01")
  expect feed.earliest_slot(start, [recovery("2027-04-20", "2027-06-01")])?.day == start
}

test "there's no slot after the year 9999" {
  expect repot().earliest_slot(day("9999-04-23"), []) is none
  expect repot().recovery_end(day("9999-12-01")) == days.last_day
}

test "a day's reason is its season, then a recovery, and only then lack of time" {
  pruning = recovery("2027-02-01", "2027-03-21")
  var diary = Diary { free: FreeTime { weekdays: [0, 0, 0, 0, 0, 120, 120] } }
  diary.book(day("2027-03-27"), 61)
  diary.book(day("2027-03-28"), 60)
  hour = Rule { ..repot(), minutes: 60 }
  expect hour.earliest_slot(day("2027-01-06"), [pruning], diary) == Slot {
    day: day("2027-03-28"),
    delays: [
      delay("2027-01-06", "2027-03-17", :out_of_season),
      delay("2027-03-18", "2027-03-21", :recovering(pruning)),
      delay("2027-03-22", "2027-03-27", :not_enough_time),
    ],
  }
}

test "a job of 0 minutes can have a day that has gone over" {
  start = day("2027-03-18")
  var diary = Diary {}
  diary.book(start, 600)
  expect repot().earliest_slot(start, [], diary)?.day == start
}
