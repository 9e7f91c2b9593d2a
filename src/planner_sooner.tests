import server/scenarios
import ./free_time { Override }
import ./garden { Garden }
import ./helpers { day, rule, tree_with }
import ./report { printed }

test "a note warns if the tree is recovering on a day that only lacked time" with scenarios {
  garden = Garden {
    rule_rows: """
      maple,repot,2 years,spring - 28 days to spring + 7 days,8 weeks,120
      maple,heavy prune,3 years,spring - 28 days to spring,4 weeks,30
      """,
    tree_rows: "Old Red,maple",
    time_rows: "Saturday,120\nSunday,30\n2027-03-18 to 2027-04-16,30",
  }

  garden.expect_calendar("""
    Bonsai calendar, 2027-01-06 to 2028-01-05

    Date        Tree     Job          Recovering through  Note
    2027-03-18  Old Red  heavy prune  2027-04-14          not done before, waits for its season
    2027-04-17  Old Red  repot        2027-06-11          not done before, waits for free time; sooner may clash with a recovery

    """)
}

test "a note warns if the tree wouldn't recover in time, even by a day" with scenarios {
  garden = Garden {
    rule_rows: """
      maple,repot,2 years,spring - 28 days to spring - 22 days,4 weeks,60
      maple,heavy prune,3 years,all year,4 weeks,0
      maple,wire,2 years,spring + 5 days to spring + 12 days,none,30
      """,
    tree_rows: "Amber,maple\nBough,maple",
    history_rows: "2024-04-20,Amber,heavy prune\n2024-04-21,Bough,heavy prune",
    time_rows: "Saturday,120\n2027-03-20,0",
  }

  garden.expect_calendar("""
    Bonsai calendar, 2027-01-06 to 2028-01-05

    Date        Tree   Job          Recovering through  Note
    2027-04-20  Amber  heavy prune  2027-05-17
    2027-04-21  Bough  heavy prune  2027-05-18
    2027-04-24  Amber  wire                             not done before, waits for free time
    2027-04-24  Bough  wire                             not done before, waits for free time

    Due by 2028-01-05, but has to wait until later

    Date        Tree   Job    Recovering through  Note
    2028-03-18  Amber  repot  2028-04-14          postponed, see below; sooner may clash with a recovery
    2028-03-18  Bough  repot  2028-04-14          postponed, see below

    Postponed for lack of time

    Amber: repot, not done before, moves to 2028-03-18
      2027-01-06 to 2027-03-17: out of season
      2027-03-18 to 2027-03-24: not enough free time
      2027-03-25 to 2028-03-17: out of season

    Bough: repot, not done before, moves to 2028-03-18
      2027-01-06 to 2027-03-17: out of season
      2027-03-18 to 2027-03-24: not enough free time
      2027-03-25 to 2028-03-17: out of season

    """)
}

test "a note warns of a job in either table, and never of the job's own recovery" {
  chop = Rule { ..rule("chop", "2 years", ["all year"], "1 week"), minutes: 60 }
  prune = rule("prune", "2 years", ["spring to spring"], "1 day")
  (away_until, warning) =
    each(("2027-04-07", ""), ("2027-04-15", "; sooner may clash with a recovery"))
  away = Override { first: day("2027-01-01"), last: day(away_until), minutes: 0 }
  free = FreeTime { weekdays: [60; 7], overrides: [away] }
  last = each("2027-01-31", "2027-04-15", "2027-12-31")
  expect printed([tree_with([chop, prune], name: "Ken")], "2027-01-06", last, free)
    .contains("not done before, waits for free time{warning}\n")
}
