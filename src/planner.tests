import ./days { Period }
import ./free_time { Minutes, Override }
import ./helpers { day, repot, rule, season, tree_with }

// This is in season from February 4 (5 in a leap year), and its recovery covers repot's season.
fn prune() -> Rule {
  rule("prune", "1 year", ["spring - 10 weeks to spring - 6 weeks"], "12 weeks")
}

fn planned(tree: Tree, last: Str) -> Text {
  entries = plan([tree], day("2027-01-06"), day(last))
  entries.map(entry => "{tree.rules[entry.job].name} {days.date(entry.day)}").join(", ")
}

test "a job that's never planned still holds others back" {
  chop = Rule { name: "chop", interval: none, seasons: [], recovery: :months(24) }
  expect planned(tree_with([repot(), chop], [(1, "2026-06-01")]), "2027-12-31")
    == "repot 2029-03-18"
}

test "the job that fell due first goes first" {
  expect planned(
    tree_with([repot(), prune()], [(0, "2025-03-20"), (1, "2026-02-10")]),
    "2027-12-31",
  ) == "prune 2027-02-10, repot 2028-03-18"
  expect planned(
    tree_with([repot(), prune()], [(0, "2024-03-20"), (1, "2026-02-10")]),
    "2027-12-31",
  ) == "repot 2027-03-18, prune 2028-02-05"
}

test "a tie goes to the earlier rule" {
  expect planned(tree_with([repot(), prune()]), "2027-12-31")
    == "repot 2027-03-18, prune 2028-02-05"
  expect planned(tree_with([prune(), repot()]), "2027-12-31")
    == "prune 2027-02-04, repot 2028-03-18"
}

test "a yearly job doesn't crowd out one whose season comes just after" {
  expect planned(tree_with([prune(), repot()]), "2030-12-31")
    == "prune 2027-02-04, repot 2028-03-18, prune 2029-02-04, prune 2030-02-04, repot 2031-03-18"
}

test "a job waits for its own recovery" {
  often = rule("defoliate", "1 week", ["spring to fall"], "100 days")
  expect planned(tree_with([often]), "2027-08-01")
    == "defoliate 2027-04-15, defoliate 2027-07-24, defoliate 2028-04-15"
}

test "a job with no day left is a failure" {
  endless = rule("chop", "1 year", ["spring to fall"], "9000 years")
  expect planned(tree_with([endless, repot()]), "2027-12-31") fails NoRoom { tree: 0, job: 1 }
}

expect planned(tree_with([]), "2030-01-01") == ""

test "jobs pick in the order that they fall due, then by tree and then by rule" {
  rules = [rule("wire", "1 year", ["all year"]), rule("trim", "1 year", ["all year"])]
  trees = [
    tree_with(rules, [(0, "2026-03-01"), (1, "2026-02-01")]),
    tree_with(rules, [(0, "2026-02-01"), (1, "2026-02-01")]),
    tree_with(rules, [(0, "2025-02-01")]),
  ]

  expect plan(trees, day("2027-01-06"), day("2027-12-31")).map(entry => (entry.tree, entry.job))
    == [(2, 1), (2, 0), (0, 1), (1, 0), (1, 1), (0, 0)]
}

// Generated trees have a few jobs, whose seasons and recoveries often overlap.
table Window  | text: Str {
  late_winter | "spring - 10 weeks to spring - 3 weeks"
  budding     | "spring - 4 weeks to spring + 1 week"
  growing     | "spring to fall"
  one_day     | "fall to fall"
  dormant     | "fall to spring"
  all_year    | "all year"
}

table Length | period: Period {
  day        | :days(1)
  six_weeks  | :days(42)
  season     | :months(3)
  year       | :months(12)
  long       | :days(500)
}

table JobSize | minutes: Minutes {
  instant     | 0
  short       | 30
  hour        | 60
  long        | 90
}

data SampleJob {
  interval: Length?,
  window: Window,
  second: Window?,
  recovery: Length?,
  size: JobSize,
  done: Done,
}

type DaysAgo = Int where 0 <= it <= 900
type Done = List<DaysAgo> where it.size <= 3
type SampleJobs = List<SampleJob> where it.size <= 4
type SampleTrees = List<SampleJobs> where it.size <= 3
type DaysAhead = Int where 0 <= it <= 800

const sample_today = 20_824  // 2027-01-06

fn sample_tree(jobs: SampleJobs) -> Tree {
  var rules = List<Rule>(), history = List<Work>()
  for job, sample in jobs {
    var windows: List<Window> = [sample.window]
    if sample.second is some(second) { windows.push(second) }
    rules.push(Rule {
      name: "job {job}",
      interval: sample.interval?.period,
      seasons: windows.map(window => season(window.text)),
      recovery: sample.recovery?.period,
      minutes: sample.size.minutes,
    })

    for ago in sample.done { history.push(Work { job, day: sample_today - ago }) }
  }

  Tree { name: "Sample", rules, history }
}

type DaysLong = Int where 0 <= it <= 60
data SampleOverride { ahead: DaysAhead, length: DaysLong, size: JobSize }
type SampleOverrides = List<SampleOverride> where it.size <= 4
data SampleTime { weekdays: [JobSize; 7], longest: free_time.Weekday, overrides: SampleOverrides }

// One weekday has time for any job, since a rule that no weekday has time for is refused.
fn sample_time(sample: SampleTime) -> FreeTime {
  var free = FreeTime {}
  for weekday, size in sample.weekdays { free.weekdays[weekday] = size.minutes }
  free.weekdays[sample.longest] += 90
  for other in sample.overrides {
    first = sample_today + other.ahead - 30
    free.overrides.push(Override {
      first,
      last: first + other.length,
      minutes: 2 * other.size.minutes,
    })
  }

  free
}

// Without time.csv, no job takes any time.
fn untimed_tree(jobs: SampleJobs) -> Tree {
  sample_tree(jobs.map(job => SampleJob { ..job, size: :instant }))
}

fn model_after(period: Period, start: Day) -> Day {
  later = match period {
    :days(count) => days.date(start).plus_days(count)
    :months(count) => days.date(start).plus_months(count)
  }

  (later else panic("samples are far from 9999")).day_number()
}

fn model_due(job_rule: Rule, interval: Period, done: Day) -> Day {
  counted = model_after(interval, done)
  var is_safe = true
  for ahead in 0..=14 {
    is_suitable = job_rule.seasons.any(window => window.contains(counted + ahead))
    if not is_suitable and (ahead == 0 or job_rule.minutes != 0) { is_safe = false }
  }

  if is_safe { return counted }
  var due = counted
  for back in 1..=28 {
    is_suitable = job_rule.seasons.any(window => window.contains(counted - back))
    if is_suitable and counted >= done + 364 { due = counted - back }
  }

  due
}

// Says whether `second` would be a stressful job on a tree that's recovering from `first`.
fn model_harms(tree: Tree, first: Work, second: Work) -> Bool {
  recovery = tree.rules[first.job].recovery else return false
  tree.rules[second.job].recovery is not none
    and first.day <= second.day < model_after(recovery, first.day)
}

fn model_minutes_left(trees: [Tree], free: FreeTime, logs: [List<Work>], on: Day) -> Int {
  var left: Int? = none
  for other in free.overrides {
    if other.first <= on <= other.last { left = min(left else 1440, other.minutes) }
  }

  var minutes = left else free.weekdays[(on - day("2027-01-04")) % 7]
  for at, log in logs {
    for work in log {
      if work.day == on { minutes -= trees[at].rules[work.job].minutes }
    }
  }

  max(minutes, 0)
}

// Works everything out again from the whole log, for each job and each day.
fn model_plan(trees: [Tree], free: FreeTime, last: Day) -> List<(Size, Work)> {
  var logs = trees.map(tree => copy tree.history), picks = List<(Size, Work)>()
  loop {
    var waiting = List<(Int, Size, Size)>()
    for at, tree in trees {
      for job, job_rule in tree.rules {
        interval = job_rule.interval else continue
        latest = logs[at].filter(work => work.job == job).map(work => work.day).max()
        due = if latest is some(done) { model_due(job_rule, interval, done) } else { 0 }
        if due <= last { waiting.push((due, at, job)) }
      }
    }

    (due, at, job) = waiting.min() else return picks
    tree = trees[at]
    var next = Work { job, day: max(due, sample_today) }
    while not tree.rules[job].seasons.any(window => window.contains(next.day))
        or logs[at].any(other => model_harms(tree, other, next) or model_harms(tree, next, other))
        or model_minutes_left(trees, free, logs, next.day) < tree.rules[job].minutes {
      next.day += 1
    }

    logs[at].push(next)
    picks.push((at, next))
  }
}

fn as_picks(entries: [Entry]) -> List<(Size, Work)> {
  entries.map(entry => (entry.tree, Work { job: entry.job, day: entry.day }))
}

test "matches a slow model" (samples: SampleTrees, time: SampleTime?, ahead: DaysAhead) {
  trees = samples.map(jobs => if time is none { untimed_tree(jobs) } else { sample_tree(jobs) })
  free = time.map(sample => sample_time(sample)) else FreeTime {}
  last = sample_today + ahead
  expect as_picks(plan(trees, sample_today, last, free)) == model_plan(trees, free, last)
}

test "planning further ahead moves nothing" (
  samples: SampleTrees,
  time: SampleTime,
  ahead: DaysAhead,
) {
  trees = samples.map(jobs => sample_tree(jobs))
  free = sample_time(time)
  shorter = plan(trees, sample_today, sample_today + ahead, free)
  expect plan(trees, sample_today, sample_today + 900, free).first_items(shorter.size) == shorter
}

test "following the calendar leaves the rest of it as it was" (
  samples: SampleTrees,
  time: SampleTime,
  ahead: DaysAhead,
) {
  var trees = samples.map(jobs => sample_tree(jobs))
  free = sample_time(time)
  later = sample_today + ahead
  last = sample_today + 900
  calendar = as_picks(plan(trees, sample_today, last, free))
  for (at, work) in calendar {
    if work.day < later {
      trees[at] = Tree { ..trees[at], history: trees[at].history + [work] }
    }
  }

  expect as_picks(plan(trees, later, last, free))
    == calendar.filter(((_, work)) => work.day >= later)
}
