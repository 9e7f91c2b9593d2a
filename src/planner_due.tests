import server/scenarios
import ./garden { Garden }
import ./helpers { day, period, repot, rule, taking, tree_with }

test "a job is due an interval after its latest date, however the history is ordered" {
  tree = tree_with([repot()], [(0, "2025-04-01"), (0, "2021-04-10")])
  expect planned(tree, "2027-03-31") == ""
  expect planned(tree, "2027-04-01") == "repot 2027-04-01"
  expect planned(tree, "2031-03-31") == "repot 2027-04-01, repot 2029-04-01"
}

test "an overdue job is planned once, and not in the past" {
  feed = rule("feed", "2 weeks", ["fall to spring"])
  expect planned(tree_with([feed], [(0, "2020-01-01")]), "2027-01-31")
    == "feed 2027-01-06, feed 2027-01-20"
}

test "a job falls due as the slow model says, whichever day it was done on" {
  interval = each("363 days", "52 weeks", "11 months", "1 year", "2 years")

  // The second season is just after the fall frost, so the 28 days can reach into two.
  windows: List<Str> = [each(Window.all).text, "fall + 9 days to fall + 11 days"]
  job = taking(each(0, 1), rule("shelter", interval, windows.first_items(each(1, 2))))
  for done in day("2027-01-01")..=day("2028-12-31") {
    expect next_due(job, done) == :on(model_due(job, period(interval), done))
  }
}

// Falling due early, so as not to miss a season.

test "a yearly job that was done two days late is planned for the next year" with scenarios {
  garden = Garden {
    rule_rows: "Maple,shelter,1 year,fall - 1 week to fall + 1 week,none",
    tree_rows: "Old Red,Maple",
    history_rows: "2026-10-29,Old Red,shelter",
  }

  garden.expect_calendar("""
    Bonsai calendar, 2027-01-06 to 2028-01-05

    Date        Tree     Job      Recovering through  Note
    2027-10-13  Old Red  shelter

    """)
}

test "a repot falls due early if its season is in the 28 days before" with scenarios {
  garden = Garden {
    rule_rows: "Maple,repot,2 years,spring - 4 weeks to spring + 1 week,8 weeks",
    tree_rows: """
      A,Maple
      B,Maple
      C,Maple
      D,Maple
      E,Maple
      """,
    history_rows: """
      2025-04-22,A,repot
      2025-04-23,B,repot
      2025-05-20,C,repot
      2025-05-21,D,repot
      2025-03-17,E,repot
      """,
  }

  garden.expect_calendar("""
    Bonsai calendar, 2027-01-06 to 2028-01-05

    Date        Tree  Job    Recovering through  Note
    2027-03-18  E     repot  2027-05-12          due 2027-03-17, waits for its season
    2027-03-26  B     repot  2027-05-20
    2027-04-22  A     repot  2027-06-16
    2027-04-22  C     repot  2027-06-16

    Due by 2028-01-05, but has to wait until later

    Date        Tree  Job    Recovering through  Note
    2028-03-18  D     repot  2028-05-12          due 2027-05-21, waits for its season

    """)
}

test "an interval of 364 days or more can fall due early, whatever its unit" with scenarios {
  garden = Garden {
    rule_rows: """
      Maple,mulch,363 days,fall - 1 week to fall + 1 week,none
      Maple,shelter,52 weeks,fall - 1 week to fall + 1 week,none
      Maple,spray,12 months,fall - 1 week to fall + 1 week,none
      Maple,wire,13 months,spring - 4 weeks to spring + 1 week,none
      """,
    tree_rows: "A,Maple",
    history_rows: """
      2026-10-31,A,mulch
      2026-10-31,A,shelter
      2026-10-31,A,spray
      2026-03-10,A,wire
      """,
    months: 16,
  }

  garden.expect_calendar("""
    Bonsai calendar, 2027-01-06 to 2028-05-05

    Date        Tree  Job      Recovering through  Note
    2027-04-10  A     wire
    2027-10-13  A     shelter
    2027-10-13  A     spray
    2028-04-12  A     wire

    Due by 2028-05-05, but has to wait until later

    Date        Tree  Job    Recovering through  Note
    2028-10-13  A     mulch                      due 2027-10-29, waits for its season

    """)
}

test "a job that falls due early goes first, and still waits for a recovery" with scenarios {
  garden = Garden {
    rule_rows: """
      Maple,repot,2 years,spring - 4 weeks to spring + 1 week,8 weeks
      Maple,heavy prune,3 years,spring - 4 weeks to spring + 1 week or fall + 1 week to fall + 5 weeks,6 months
      """,
    tree_rows: """
      A,Maple
      B,Maple
      C,Maple
      """,
    history_rows: """
      2025-04-23,A,repot
      2026-10-05,A,heavy prune
      2025-04-23,B,repot
      2026-11-08,B,heavy prune
      2025-04-23,C,repot
      2024-04-01,C,heavy prune
      """,
  }

  garden.expect_calendar("""
    Bonsai calendar, 2027-01-06 to 2028-01-05

    Date        Tree  Job          Recovering through  Note
    2027-03-26  C     repot        2027-05-20
    2027-04-05  A     repot        2027-05-30          postponed, see below
    2027-10-27  C     heavy prune  2028-04-26          postponed, see below

    Due by 2028-01-05, but has to wait until later

    Date        Tree  Job    Recovering through  Note
    2028-03-18  B     repot  2028-05-12          postponed, see below

    Postponed for recovery

    A: repot, due 2027-03-26, moves to 2027-04-05
      2027-03-26 to 2027-04-04: recovering through 2027-04-04 from the heavy prune done on 2026-10-05

    C: heavy prune, due 2027-04-01, moves to 2027-10-27
      2027-04-01 to 2027-04-22: recovering through 2027-05-20 from the repot planned for 2027-03-26
      2027-04-23 to 2027-10-26: out of season

    B: repot, due 2027-03-26, moves to 2028-03-18
      2027-03-26 to 2027-04-22: recovering through 2027-05-07 from the heavy prune done on 2026-11-08
      2027-04-23 to 2028-03-17: out of season

    """)
}

test "today plays no part in when a job falls due" with scenarios {
  garden = Garden {
    rule_rows: """
      Maple,repot,2 years,spring - 4 weeks to spring + 1 week,8 weeks
      Maple,wire,1 year,spring + 1 week to spring + 3 weeks,none
      """,
    tree_rows: "A,Maple",
    history_rows: """
      2025-04-23,A,repot
      2026-05-25,A,wire
      """,
    today: "2027-04-10",
    months: 1,
  }

  garden.expect_calendar("""
    Bonsai calendar, 2027-04-10 to 2027-05-09

    Date        Tree  Job    Recovering through  Note
    2027-04-10  A     repot  2027-06-04          overdue since 2027-03-26
    2027-04-27  A     wire

    """)
}

type DaysLate = Int where 0 <= it <= 27
type Delays = List<DaysLate> where 1 <= it.size <= 20

test "a job that's done a little late never misses its year" (window: Window, delays: Delays) {
  years = each(1..=3)
  var tree = tree_with([rule("shelter", "{years} years", [window.text])])
  var done = plan([tree], sample_today, sample_today)[0].day + delays[0]
  for late in delays[1..] {
    tree.history.push(Work { job: 0, day: done })
    anniversary = model_after(:months(12 * years), done)
    next = plan([tree], done, anniversary)[0].day
    expect anniversary - 28 <= next <= anniversary + 1  // A leap day can move a season's start.
    done = next + late
  }
}

test "shelter that's put up on the first Saturday from its date covers every winter" {
  var tree = tree_with([rule("shelter", "1 year", ["fall - 1 week to fall + 1 week"])])
  saturday = day("2027-01-02")
  for year in 2027..2047 {
    next = plan([tree], day("{year}-01-06"), day("{year}-12-31"))[0].day
    expect days.date(next).year == year
    tree.history.push(Work { job: 0, day: next + (saturday - next).floor_mod(7) })
  }
}

// Falling due early, so as to find free time.

test "a yearly job that takes time falls due early in its season's last 14 days" with scenarios {
  garden = Garden {
    rule_rows: """
      Maple,shelter,1 year,fall - 1 week to fall + 1 week,none,10
      Maple,photograph,1 year,fall - 1 week to fall + 1 week,none,0
      Pine,wire,1 year,spring to fall,none,60
      """,
    tree_rows: """
      Amber,Maple
      Bough,Pine
      Crook,Pine
      """,
    history_rows: """
      2026-10-26,Amber,shelter
      2026-10-26,Amber,photograph
      2026-10-06,Bough,wire
      2026-10-07,Crook,wire
      """,
    time_rows: "Saturday,120",
  }

  garden.expect_calendar("""
    Bonsai calendar, 2027-01-06 to 2028-01-05

    Date        Tree   Job         Recovering through  Note
    2027-09-11  Crook  wire                            due 2027-09-09, waits for free time
    2027-10-09  Bough  wire                            due 2027-10-06, waits for free time
    2027-10-16  Amber  shelter                         due 2027-10-13, waits for free time
    2027-10-26  Amber  photograph

    """)
}

test "a grower who has one free day a week shelters a tree every winter" {
  var free = FreeTime {}
  free.weekdays[each(0..7)] = 10
  shelter = taking(10, rule("shelter", "1 year", ["fall - 1 week to fall + 1 week"]))
  tree = tree_with([shelter], [(0, "2026-10-{each(13..=27)}")])
  entries = plan([tree], sample_today, day("2066-12-31"), free)
  expect entries.map(entry => days.date(entry.day).year) == List.filled_by(40, i => 2027 + i)
}

test "the 14 days after an interval can reach past the year 9999" {
  // The second season ends on January 1.
  (window, due) = each(("all year", "9999-12-25"), ("fall to fall + 73 days", "9999-11-27"))
  expect next_due(taking(10, rule("wire", "1 year", [window])), day("9998-12-25")) == :on(day(due))
}
