import server/scenarios
import ./care { Rule }
import ./free_time { FreeTime }
import ./garden { Garden }
import ./helpers { day, repot, rule, tree_with }

pub fn printed(trees: [Tree], today: Str, last: Str, free: FreeTime = FreeTime {}) -> Text {
  plans =
    trees.map(tree => TreePlan { tree, entries: planner.plan([tree], day(today), day(last), free) })
  calendar(plans, day(today), day(last))
}

expect printed([], "2027-01-06", "2027-02-05")
  == "Bonsai calendar, 2027-01-06 to 2027-02-05\n\nNothing to do.\n"

test "jobs are in date order, with a note unless they're on the day that they're due" {
  trees = [
    tree_with([repot()], [(0, "2025-04-22")], name: "Next"),
    tree_with([repot()], [(0, "2025-03-19")], name: "Late"),
    tree_with([repot()], name: "Fresh"),
    tree_with([rule("feed", "1 year", ["spring to fall"])], [(0, "2026-04-01")], name: "Fed"),
  ]

  expect printed(trees, "2027-03-20", "2027-04-22") == """
    Bonsai calendar, 2027-03-20 to 2027-04-22

    Date        Tree   Job    Recovering through  Note
    2027-03-20  Late   repot  2027-04-30          overdue since 2027-03-19
    2027-03-20  Fresh  repot  2027-04-30          not done before
    2027-04-15  Fed    feed                       due 2027-04-01, waits for its season
    2027-04-22  Next   repot  2027-06-02

    """
}

test "a job that moves past the calendar's end is still listed, and explained" {
  prune = rule("heavy prune", "2 years", ["spring to spring + 1 week"], "3 months")
  tree = tree_with([prune, repot()], [(0, "2026-12-19")], name: "Ken")
  other = tree_with([prune, repot()], name: "Mori")
  expect printed([tree, other], "2027-01-06", "2027-12-31") == """
    Bonsai calendar, 2027-01-06 to 2027-12-31

    Date        Tree  Job          Recovering through  Note
    2027-03-19  Ken   repot        2027-04-29          postponed, see below
    2027-04-15  Mori  heavy prune  2027-07-14          not done before, waits for its season

    Due by 2027-12-31, but has to wait until later

    Date        Tree  Job    Recovering through  Note
    2028-03-18  Mori  repot  2028-04-28          postponed, see below

    Postponed for recovery

    Ken: repot, not done before, moves to 2027-03-19
      2027-01-06 to 2027-03-17: out of season
      2027-03-18: recovering through 2027-03-18 from the heavy prune done on 2026-12-19

    Mori: repot, not done before, moves to 2028-03-18
      2027-01-06 to 2027-03-17: out of season
      2027-03-18 to 2027-04-14: wouldn't recover in time for the heavy prune planned for 2027-04-15
      2027-04-15 to 2027-04-22: recovering through 2027-07-14 from the heavy prune planned for 2027-04-15
      2027-04-23 to 2028-03-17: out of season

    """
}

test "a job goes before another if the tree recovers in time, and says so if it can't"
    with scenarios {
  garden = Garden {
    rule_rows: """
      maple,heavy prune,2 years,spring + 28 days to spring + 42 days,3 months
      maple,repot,2 years,spring - 28 days to spring + 7 days,8 weeks
      """,
    tree_rows: "Amber,maple\nBough,maple",
    history_rows: "2025-03-18,Amber,repot\n2025-03-19,Bough,repot",
  }

  garden.expect_calendar("""
    Bonsai calendar, 2027-01-06 to 2028-01-05

    Date        Tree   Job          Recovering through  Note
    2027-03-18  Amber  repot        2027-05-12
    2027-05-13  Amber  heavy prune  2027-08-12          not done before, waits for its season
    2027-05-13  Bough  heavy prune  2027-08-12          not done before, waits for its season

    Due by 2028-01-05, but has to wait until later

    Date        Tree   Job    Recovering through  Note
    2028-03-18  Bough  repot  2028-05-12          postponed, see below

    Postponed for recovery

    Bough: repot, due 2027-03-19, moves to 2028-03-18
      2027-03-19 to 2027-04-22: wouldn't recover in time for the heavy prune planned for 2027-05-13
      2027-04-23 to 2028-03-17: out of season

    """)
}

test "a job that a recovery held up has its lack of time among the same lines" {
  prune = Rule { name: "heavy prune", interval: none, seasons: [], recovery: :months(3) }
  tree = tree_with([prune, Rule { ..repot(), minutes: 60 }], [(0, "2027-01-18")], name: "Ken")
  saturdays = FreeTime { weekdays: [0, 0, 0, 0, 0, 60, 0] }
  expect printed([tree], "2027-04-01", "2028-03-31", saturdays) == """
    Bonsai calendar, 2027-04-01 to 2028-03-31

    Date        Tree  Job    Recovering through  Note
    2028-03-18  Ken   repot  2028-04-28          postponed, see below

    Postponed for recovery

    Ken: repot, not done before, moves to 2028-03-18
      2027-04-01 to 2027-04-17: recovering through 2027-04-17 from the heavy prune done on 2027-01-18
      2027-04-18 to 2027-04-22: not enough free time
      2027-04-23 to 2028-03-17: out of season

    """
}

test "a job that loses a season for lack of time is explained" with scenarios {
  garden = Garden {
    rule_rows: "Maple,repot,2 years,spring - 4 weeks to spring + 1 week,8 weeks,60",
    tree_rows: """
      Amber,Maple
      Bough,Maple
      Crook,Maple
      """,
    history_rows: """
      2025-03-25,Amber,repot
      2025-03-25,Bough,repot
      2025-03-25,Crook,repot
      """,
    time_rows: """
      Saturday,60
      2026-08-01 to 2026-08-14,0
      2027-03-26,60
      2027-03-27 to 2027-04-10,0
      2027-04-02,480
      2027-04-17,59
      2027-04-22,60
      """,
  }

  garden.expect_calendar("""
    Bonsai calendar, 2027-01-06 to 2028-01-05

    Date        Tree   Job    Recovering through  Note
    2027-03-26  Amber  repot  2027-05-20          due 2027-03-25, waits for free time
    2027-04-22  Bough  repot  2027-06-16          due 2027-03-25, waits for free time

    Due by 2028-01-05, but has to wait until later

    Date        Tree   Job    Recovering through  Note
    2028-03-18  Crook  repot  2028-05-12          postponed, see below

    Postponed for lack of time

    Crook: repot, due 2027-03-25, moves to 2028-03-18
      2027-03-25 to 2027-04-22: not enough free time
      2027-04-23 to 2028-03-17: out of season

    """)
}

test "a recovery moves with its job, and is explained ahead of lack of time" with scenarios {
  garden = Garden {
    rule_rows: """
      Juniper,repot,3 years,spring - 2 weeks to spring + 4 weeks,4 weeks,90
      Juniper,heavy prune,2 years,spring - 2 weeks to spring + 8 weeks,4 months,60
      Pine,pluck needles,1 year,spring - 14 days to spring - 11 days,none,45
      """,
    tree_rows: """
      Cascade,Juniper
      Literati,Pine
      """,
    history_rows: """
      2024-04-01,Cascade,repot
      2025-04-05,Cascade,heavy prune
      2026-04-02,Literati,pluck needles
      """,
    time_rows: "Saturday,120",
  }

  garden.expect_calendar("""
    Bonsai calendar, 2027-01-06 to 2028-01-05

    Date        Tree     Job          Recovering through  Note
    2027-04-03  Cascade  repot        2027-04-30          due 2027-04-01, waits for free time
    2027-05-01  Cascade  heavy prune  2027-08-31          postponed, see below

    Due by 2028-01-05, but has to wait until later

    Date        Tree      Job            Recovering through  Note
    2028-04-01  Literati  pluck needles                      postponed, see below

    Postponed for recovery

    Cascade: heavy prune, due 2027-04-05, moves to 2027-05-01
      2027-04-05 to 2027-04-30: recovering through 2027-04-30 from the repot planned for 2027-04-03

    Postponed for lack of time

    Literati: pluck needles, due 2027-04-01, moves to 2028-04-01
      2027-04-01 to 2027-04-04: not enough free time
      2027-04-05 to 2028-03-31: out of season

    """)
}

test "a name that ends in a right-to-left mark isn't garbled in its explanation" with scenarios {
  name = "\u{5d0}\u{5d5}\u{5e8}\u{5df}"
  garden = Garden {
    rule_rows: """
      Japanese maple,repot,2 years,spring - 28 days to spring + 7 days,8 weeks
      Japanese maple,heavy prune,3 years,fall + 7 days to fall + 35 days,6 months
      """,
    tree_rows: "{name}\u{200f},Japanese maple",
    history_rows: "2025-03-25,{name}\u{200f},repot\n2026-11-08,{name}\u{200f},heavy prune",
  }

  garden.expect_calendar("""
    Bonsai calendar, 2027-01-06 to 2028-01-05

    Nothing to do.

    Due by 2028-01-05, but has to wait until later

    Date        Tree  Job    Recovering through  Note
    2028-03-18  {name}  repot  2028-05-12          postponed, see below

    Postponed for recovery

    {name}: repot, due 2027-03-25, moves to 2028-03-18
      2027-03-25 to 2027-04-22: recovering through 2027-05-07 from the heavy prune done on 2026-11-08
      2027-04-23 to 2028-03-17: out of season

    """)
}

test "explanations print names as the table does, whatever invisible character they have" {
  for code in 0..0x10000 {
    char = Char.of(u32(code)) else continue
    if not (char.is_unsafe_to_print() or unicode.is_default_ignorable(char)) { continue }
    job = Rule { ..repot(), name: "<{char}>" }
    text = printed([tree_with([job, job], name: "<{char}>")], "2027-01-06", "2027-12-31")

    // Two rows have a tree and a job, and the explanation has a tree and two jobs.
    shown = text.split('<').list()[1..].map(rest => Text(rest.cut('>').0))
    expect shown == List.filled(7, shown[0])
    expect not shown[0].char_list().any(each_one => each_one.is_unsafe_to_print())
  }
}

test "a name can't send control characters to the terminal" {
  text = printed([tree_with([repot(), repot()], name: "a\u{1b}[2J\nb")], "2027-01-06", "2027-12-31")
  expect text.count("a\u{fffd}[2J\u{fffd}b") == 3
}
