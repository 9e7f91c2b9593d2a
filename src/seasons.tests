import server/scenarios
import ./garden { Garden }
import ./helpers { day, north, season }

test "a frost date names its month" {
  expect YearlyDate.parse(each("April 15", "apr 15", "15 APRIL")) == north.spring
  expect YearlyDate.parse(each("", "04-15", "4 15", "Ap 15", "April 31", "Feb 29")) is none
}

fn expect_span(window: Season, first: Str, last: Str) {
  for inside in day(first)..=day(last) { expect window.contains(inside) }
  expect not window.contains(day(first) - 1)
  expect not window.contains(day(last) + 1)
}

test "a season includes both of its ends" {
  expect_span(season("spring - 4 weeks to spring + 1 week"), "2027-03-18", "2027-04-22")
  expect_span(season("Spring+14 days to Autumn-4 weeks"), "2027-04-29", "2027-09-22")
  expect_span(season("fall to fall"), "2027-10-20", "2027-10-20")
}

test "a leap day counts" {
  expect_span(season("spring - 60 days to spring"), "2027-02-14", "2027-04-15")
  expect_span(season("spring - 60 days to spring"), "2028-02-15", "2028-04-15")
}

test "a season can run over the new year" {
  expect_span(season("fall + 2 weeks to spring - 6 weeks"), "2027-11-03", "2028-03-04")
  expect_span(season("spring - 120 days to spring - 90 days"), "2026-12-16", "2027-01-15")
}

test "in the south, spring comes after fall" {
  south = Frosts { spring: north.fall, fall: north.spring }
  expect_span(season("spring to fall", south), "2027-10-20", "2028-04-15")
  expect_span(season("fall to spring", south), "2027-04-15", "2027-10-20")
}

test "the calendar's first and last days have seasons" {
  edge = day(each("0000-01-01", "9999-12-31"))
  expect season("fall to spring").contains(edge)
  expect not season("spring to fall").contains(edge)
}

test "\"all year\" has every day, whatever its capitals and the frosts" (
  frosts: Frosts,
  any_day: Day,
) {
  whole = season(each("all year", "All Year", " ALL  YEAR "), frosts)
  expect whole.contains(any_day)
  for edge in ["0000-01-01", "2027-12-31", "2028-01-01", "2028-02-29", "9999-12-31"] {
    expect whole.contains(day(edge))
  }
}

test "\"all year\" has every day, and \"spring to spring\" has one" with scenarios {
  garden = Garden {
    rule_rows: """
      Maple,check wire,1 month,All year,none
      Maple,turn,1 month,spring to spring,none
      """,
    tree_rows: "A,Maple",
    history_rows: """
      2026-12-31,A,check wire
      1927-01-01,A,turn
      """,
    months: 4,
  }

  garden.expect_calendar("""
    Bonsai calendar, 2027-01-06 to 2027-05-05

    Date        Tree  Job         Recovering through  Note
    2027-01-31  A     check wire
    2027-02-28  A     check wire
    2027-03-28  A     check wire
    2027-04-15  A     turn                            overdue since 1927-02-01, waits for its season
    2027-04-28  A     check wire

    """)
}

test "a season that makes no sense is refused" {
  expect Season.parse(
    each("", "spring", "summer to fall", "spring + 2 to fall"),
    north,
  ) fails :malformed
  expect Season.parse(
    each("all", "allyear", "all years", "all year to fall"),
    north,
  ) fails :malformed
  expect Season.parse("spring + -2 days to fall", north) fails :malformed
  expect Season.parse("spring - {each("1 month", "366 days")} to fall", north) fails :too_far
  expect Season.parse("spring + 1 day to spring", north) fails :backwards

  // This one would be a day long before a leap day, and empty in other years.
  expect Season.parse("fall + 178 days to spring", north) fails :backwards
}

type MiddleYear = Int where 10 <= it <= 9990

test "matches a model that lists each year's season" (window: Season, year: MiddleYear) {
  var spans = List<(time.Date, time.Date)>()
  for opening_year in year - 4..=year + 2 {
    start = on(opening_year, window.first.frost)
    same_year = on(opening_year, window.last.frost)
    end = if same_year >= start { same_year } else { on(opening_year + 1, window.last.frost) }
    spans.push((moved(start, window.first.offset), moved(end, window.last.offset)))
  }

  new_year = on(year, YearlyDate { month: 1, day: 1 })
  for date in new_year.through(moved(new_year, 365)) {
    expect window.contains(date.day_number()) == spans.any(((first, last)) => first <= date <= last)
  }
}

fn on(year: Int, frost: YearlyDate) -> time.Date {
  time.Date.of(year, frost.month, frost.day) else panic("not a date")
}

fn moved(date: time.Date, offset: Int) -> time.Date {
  date.plus_days(offset) else panic("not a date")
}
