// How jobs share the minutes of a day. free_time.tests has how many minutes a day has.
import server/scenarios
import ./care { Rule, Tree }
import ./days
import ./free_time { FreeTime, Minutes }
import ./garden { Garden }
import ./helpers { day, rule, taking, tree_with }
import ./planner { plan }

const saturdays = FreeTime { weekdays: [0, 0, 0, 0, 0, 120, 0] }

fn days_given(trees: [Tree], today: Str, last: Str) -> List<Text> {
  plan(trees, day(today), day(last), saturdays).map(entry => "{days.date(entry.day)}")
}

test "all trees share a day's minutes, in the order that their jobs fall due" with scenarios {
  garden = Garden {
    rule_rows: """
      Maple,repot,2 years,spring - 4 weeks to spring + 1 week,8 weeks,60
      Maple,feed,1 year,spring + 4 weeks to fall - 4 weeks,none,0
      """,
    tree_rows: """
      Elder,Maple
      Dawn,Maple
      Crook,Maple
      Bough,Maple
      Amber,Maple
      """,
    history_rows: """
      2025-03-23,Dawn,repot
      2025-03-23,Crook,repot
      2025-03-22,Bough,repot
      2025-03-27,Elder,repot
      2026-06-01,Elder,feed
      2026-06-01,Dawn,feed
      2026-06-01,Crook,feed
      2026-06-01,Bough,feed
      2026-06-01,Amber,feed
      """,
    time_rows: """
      saturday,120
      Sunday,90
      """,
  }

  garden.expect_calendar("""
    Bonsai calendar, 2027-01-06 to 2028-01-05

    Date        Tree   Job    Recovering through  Note
    2027-03-20  Amber  repot  2027-05-14          not done before, waits for free time
    2027-03-27  Dawn   repot  2027-05-21          due 2027-03-23, waits for free time
    2027-03-27  Bough  repot  2027-05-21          due 2027-03-22, waits for free time
    2027-03-28  Crook  repot  2027-05-22          due 2027-03-23, waits for free time
    2027-04-03  Elder  repot  2027-05-28          due 2027-03-27, waits for free time
    2027-06-01  Elder  feed
    2027-06-01  Dawn   feed
    2027-06-01  Crook  feed
    2027-06-01  Bough  feed
    2027-06-01  Amber  feed

    """)
}

test "a job isn't split, and a shorter one that picks later can fill the gap before it" {
  minutes: List<Minutes> = [90, 60, 30, 1, 0]
  trees =
    minutes.map(each_one => tree_with([taking(each_one, rule("wire", "1 year", ["all year"]))]))
  expect days_given(trees, "2027-01-06", "2027-01-06")
    == ["2027-01-09", "2027-01-16", "2027-01-09", "2027-01-16", "2027-01-06"]
}

test "a job whose season is one day waits for years in which that's a free day" {
  trees = List.filled(3, tree_with([taking(120, rule("turn", "1 year", ["spring to spring"]))]))
  expect days_given(trees, "2027-01-06", "2027-12-31") == ["2028-04-15", "2034-04-15", "2045-04-15"]
}

test "each row of today's history uses today's minutes, even on another tree" {
  (rows, expected) = each((1, "2027-01-09"), (2, "2027-01-16"), (3, "2027-01-16"))
  clean = Rule { name: "clean", interval: none, seasons: [], recovery: none, minutes: 60 }
  done: List<(Size, Str)> = List.filled(rows, (0, "2027-01-09"))
  trees = [
    tree_with([taking(60, rule("wire", "1 year", ["all year"]))]),
    tree_with([clean], done + [(0, "2027-01-08")]),
  ]

  expect days_given(trees, "2027-01-09", "2027-01-09") == [expected]
}

test "today's history uses today's minutes, and an interval counts from the day given"
    with scenarios {
  garden = Garden {
    rule_rows: """
      Ficus,trim,10 days,all year,none,30
      Ficus,wire,6 months,all year,none,90
      Ficus,carve,as needed,,none,600
      Ficus,clean pot,as needed,,none,40
      """,
    tree_rows: """
      Banyan,Ficus
      Fig,Ficus
      """,
    history_rows: """
      2026-06-01,Banyan,wire
      2026-12-20,Banyan,trim
      2027-01-09,Fig,clean pot
      2026-12-21,Fig,trim
      2027-01-09,Fig,wire
      """,
    time_rows: "Saturday,160",
    today: "2027-01-09",
    months: 1,
  }

  garden.expect_calendar("""
    Bonsai calendar, 2027-01-09 to 2027-02-08

    Date        Tree    Job   Recovering through  Note
    2027-01-09  Banyan  trim                      overdue since 2026-12-30
    2027-01-16  Banyan  wire                      overdue since 2026-12-01, waits for free time
    2027-01-16  Fig     trim                      overdue since 2026-12-31, waits for free time
    2027-01-23  Banyan  trim                      due 2027-01-19, waits for free time
    2027-01-30  Fig     trim                      due 2027-01-26, waits for free time
    2027-02-06  Banyan  trim                      due 2027-02-02, waits for free time

    """)
}

test "two identical rows of today's history both use today's minutes" with scenarios {
  garden = Garden {
    rule_rows: "ficus,wire,6 months,all year,none,60\nficus,trim,as needed,,none,40",
    tree_rows: "Banyan,ficus",
    history_rows: "2026-07-09,Banyan,wire\n2027-01-09,Banyan,trim\n2027-01-09,Banyan,trim",
    time_rows: "Saturday,120",
    today: "2027-01-09",
    months: 1,
  }

  garden.expect_calendar("""
    Bonsai calendar, 2027-01-09 to 2027-02-08

    Date        Tree    Job   Recovering through  Note
    2027-01-16  Banyan  wire                      due 2027-01-09, waits for free time

    """)
}
