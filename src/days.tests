import server/scenarios
import ./garden { Garden }
import ./helpers { day, period }

expect last_day == day("9999-12-31")
expect parse_day("2027-02-29") is none

test "periods are read in each unit" {
  expect Period.parse("1 day") == :days(1)
  expect Period.parse("6 Weeks") == :days(42)
  expect Period.parse("3  months") == :months(3)
  expect Period.parse("2 years") == :months(24)
}

test "a period needs a positive count and a unit" {
  text = each("", "6", "weeks", "0 days", "-1 day", "1.5 years", "2 moons", "1 year 2 days")
  expect Period.parse(text) is none
}

test "a count that overflows is refused" {
  expect Period.parse(each("9223372036854775807 weeks", "99999999999999999999 days")) is none
}

test "months and years follow the calendar" {
  expect period("4 weeks").after(day("2028-02-10")) == day("2028-03-09")
  expect period("1 month").after(day("2027-01-31")) == day("2027-02-28")
  expect period("1 year").after(day("2027-03-18")) == day("2028-03-18")
  expect period("1 year").after(day("2028-02-29")) == day("2029-02-28")
}

test "a year's recovery from February 29 is over on February 28" with scenarios {
  garden = Garden {
    rule_rows: "ficus,repot,2 years,all year,4 weeks\nficus,trunk chop,as needed,,1 years",
    tree_rows: "Banyan,ficus",
    history_rows: "2026-06-01,Banyan,repot\n2028-02-29,Banyan,trunk chop",
    today: "2028-03-01",
  }

  garden.expect_calendar("""
    Bonsai calendar, 2028-03-01 to 2029-02-28

    Date        Tree    Job    Recovering through  Note
    2029-02-28  Banyan  repot  2029-03-27          postponed, see below

    Postponed for recovery

    Banyan: repot, due 2028-06-01, moves to 2029-02-28
      2028-06-01 to 2029-02-27: recovering through 2029-02-27 from the trunk chop done on 2028-02-29

    """)
}

test "nothing comes after the year 9999" {
  expect period("1 day").after(day("9999-12-30")) == day("9999-12-31")
  expect period(each("1 day", "1 month")).after(day("9999-12-31")) is none
  expect period("9223372036854775807 {each("days", "months")}").after(day("2027-01-01")) is none
}
