// Short ways for tests to write values.
import ./care { Rule, Tree, Work }
import ./days { Day, Period }
import ./free_time { Minutes }
import ./seasons { Frosts, Season, YearlyDate }

pub fn day(text: Str) -> Day { days.parse_day(text) else panic("not a date") }

pub fn period(text: Str) -> Period { Period.parse(text) else panic("not a period") }

pub const north = Frosts {
  spring: YearlyDate { month: 4, day: 15 },
  fall: YearlyDate { month: 10, day: 20 },
}

pub fn season(text: Str, frosts: Frosts = north) -> Season {
  Season.parse(text, frosts) catch _ { panic("not a season") }
}

pub fn rule(name: Str, interval: Str, windows: [Str], recovery: Str? = none) -> Rule {
  Rule {
    name,
    interval: period(interval),
    seasons: windows.map(text => season(text)),
    recovery: recovery.map(text => period(text)),
  }
}

// This is in season from March 18 to April 22.
pub fn repot() -> Rule {
  rule("repot", "2 years", ["spring - 4 weeks to spring + 1 week"], "6 weeks")
}

// Each piece of history is a position in `rules` and a date.
pub fn tree_with(rules: [Rule], history: [(Size, Str)] = [], name: Str = "Maple") -> Tree {
  Tree { name, rules, history: history.map(((job, on)) => Work { job, day: day(on) }) }
}

pub fn taking(minutes: Minutes, job_rule: Rule) -> Rule { Rule { ..job_rule, minutes } }
