#!/usr/bin/env python3
"""Runs the built program on large nurseries, and checks each line with Python's own dates.

Each check draws a nursery, writes it to a folder of its own, runs the program there and checks what
it prints. The checks are listed in `main`, at the end.
"""
import heapq
import os
import random
import re
import subprocess
from calendar import monthrange
from collections import Counter, defaultdict, namedtuple
from datetime import date, timedelta
from functools import lru_cache
from pathlib import Path

TODAY, LAST = date(2027, 1, 6), date(2032, 1, 5)
DAY = timedelta(1)
JOBS = ["repot", "heavy prune", "defoliate", "feed", "trunk chop"]
UNITS = {"days": 1, "weeks": 7, "months": 30, "years": 365}  # roughly, for drawing a period
WEEKDAYS = ["Monday", "Tuesday", "Wednesday", "Thursday", "Friday", "Saturday", "Sunday"]
RECOVERY, LACK_OF_TIME = "Postponed for recovery", "Postponed for lack of time"

# The reasons that a job passes over a day. The first that applies is the day's reason.
OUT_OF_SEASON, CLASHES, NO_TIME = "out of season", "clashes with a recovery", "not enough free time"

NORTH = {"spring": (4, 15), "fall": (10, 20)}
SOUTH = {"spring": (9, 25), "fall": (2, 28)}  # and beside the leap day

rng = random.Random()  # `draw_nursery` seeds this, so that no nursery depends on another.
seen = Counter()  # This counts the kinds of case that came up, to show that none was missed.

Rule = namedtuple("Rule", "every recovery season suitable minutes", defaults=[0])
Row = namedtuple("Row", "day tree job through note")

# `species` is a list of each one's rules by job, and the next three are by tree. `skips` is None if
# trees.csv has no such column, and `time` is None if there's no time.csv.
Nursery = namedtuple("Nursery", "frosts species species_of history skips time")

# Each weekday's minutes, and a list of (first day, last day, minutes) that replace them.
FreeTime = namedtuple("FreeTime", "weekdays overrides")


# Dates.

@lru_cache(maxsize=None)
def after(day, period):
    count, unit = period
    if unit in ("days", "weeks"):
        return day + timedelta(**{unit: count})
    years, month = divmod(day.month - 1 + count * (12 if unit == "years" else 1), 12)
    year, month = day.year + years, month + 1
    return date(year, month, min(day.day, monthrange(year, month)[1]))


def due_after(done, rule):
    counted = after(done, rule.every)
    needed = days_from(counted, counted + DAY * (14 if rule.minutes else 0))
    if rule.suitable.issuperset(needed) or (counted - done).days < 364:
        return counted
    due = min(rule.suitable.intersection(days_from(counted - DAY * 28, counted - DAY)), default=counted)
    seen["due early"] += due < counted
    seen["due early, in season"] += due < counted and counted in rule.suitable
    return due


def days_from(first, last):
    return list(map(date.fromordinal, range(first.toordinal(), last.toordinal() + 1)))


# Drawing a nursery.

def random_period(shortest, longest):
    unit = rng.choice([unit for unit in UNITS if UNITS[unit] <= longest])
    return max(rng.randint(shortest, longest) // UNITS[unit], 1), unit


def edge_text(frost, offset):
    if offset % 7:
        return f"{frost} {offset:+} days"
    return f"{frost} {offset // 7:+} weeks" if offset else frost


def random_season(frosts):
    """Returns a season's text, and its days."""
    if rng.random() < 0.05:
        return "All year", set(days_from(date(TODAY.year - 7, 1, 1), date(LAST.year + 20, 1, 1)))
    opening, closing = rng.choice(list(frosts)), rng.choice(list(frosts))
    first = rng.randint(-120, 90)
    last = first + rng.randint(0 if opening == closing else -120, 80)
    days = set()
    for year in range(TODAY.year - 7, LAST.year + 20):
        start, end = date(year, *frosts[opening]), date(year, *frosts[closing])
        if end < start:
            end = end.replace(year=year + 1)
        days.update(days_from(start + DAY * first, end + DAY * last))
    return f"{edge_text(opening, first)} to {edge_text(closing, last)}", days


def random_rule(job, frosts):
    if job == "trunk chop":
        return Rule(None, random_period(1, 800), "", set())
    texts, days = zip(*(random_season(frosts) for _ in range(rng.choice([1, 1, 1, 2, 3]))))
    every = random_period(20, 90) if job == "feed" else random_period(200, 1100)
    recovery = None if job == "feed" else random_period(1, 400)
    return Rule(every, recovery, " or ".join(texts), set().union(*days))


def random_time():
    overrides = [(TODAY, TODAY, 300)]
    for _ in range(60):
        first = TODAY + DAY * rng.randint(-100, 2000)
        overrides.append((first, first + DAY * rng.choice([0, 0, 8, 30]), rng.choice([0, 59, 60, 1440])))
    return FreeTime([0, 45, 0, 0, 120, 600, 480], overrides)


def draw_nursery(seed, size, frosts, has_skips=False, has_time=False):
    rng.seed(seed)
    species = [{job: random_rule(job, frosts) for job in JOBS} for _ in range(50)]
    species_of = {f"tree {n}": n % len(species) for n in range(size)}
    history = {tree: [(TODAY - DAY * rng.randint(0, 1500), rng.choice(JOBS)) for _ in range(8)]
               for tree in species_of}
    skips = time = None
    if has_skips:
        skips = {tree: rng.choices(JOBS, k=rng.choice([0, 0, 1, 2, 12])) for tree in species_of}
    if has_time:
        time = random_time()
        species = [{job: rule._replace(minutes=rng.choice([0, 5, 15, 30, 45, 60, 120]))
                    for job, rule in jobs.items()} for jobs in species]
        for tree in rng.sample(list(history), 3):
            history[tree].append((TODAY, rng.choice(JOBS)))
    return Nursery(frosts, species, species_of, history, skips, time)


def rules_by_tree(nursery):
    """Returns each tree's rules, where a skipped job is never due."""
    return {tree: {job: rule._replace(every=None) if nursery.skips and job in nursery.skips[tree] else rule
                   for job, rule in nursery.species[number].items()}
            for tree, number in nursery.species_of.items()}


def minutes_by_day(time):
    dated = {}
    for first, last, minutes in time.overrides:
        for day in days_from(first, last):
            dated[day] = min(dated.get(day, minutes), minutes)
    return {day: dated.get(day, time.weekdays[day.weekday()])
            for day in days_from(date(TODAY.year - 7, 1, 1), date(LAST.year + 20, 1, 1))}


# Writing its files.

def rule_line(number, job, rule):
    every = "%d %s" % rule.every if rule.every else "as needed"
    recovery = "%d %s" % rule.recovery if rule.recovery else "none"
    return f"species {number},{job},{every},{rule.season},{recovery},{rule.minutes}"


def tree_line(tree, nursery):
    line = f"{tree},species {nursery.species_of[tree]}"
    return f"{line},{'; '.join(nursery.skips[tree]).title()}" if nursery.skips else line


def time_lines(time):
    lines = [f"{name},{minutes}" for name, minutes in zip(WEEKDAYS, time.weekdays) if minutes]
    lines += [f"{first} to {last},{minutes}" if first < last else f"{first},{minutes}"
              for first, last, minutes in time.overrides]
    random.Random(0).shuffle(lines)
    return lines


def write_nursery(folder, nursery):
    """Makes the folder, which mustn't be there yet, and writes the nursery's files in it."""
    def write(name, header, lines):
        Path(folder, name).write_text("".join(f"{line}\n" for line in [header, *lines]))

    os.mkdir(folder)
    write("frost.csv", ",".join(nursery.frosts),
          [",".join(f"{date(2001, *on):%B %d}" for on in nursery.frosts.values())])
    write("rules.csv", "species,job,every,season,recovery,minutes",
          [rule_line(n, job, jobs[job]) for n, jobs in enumerate(nursery.species) for job in JOBS])
    write("trees.csv", "tree,species,skip" if nursery.skips else "tree,species",
          [tree_line(tree, nursery) for tree in nursery.species_of])
    write("history.csv", "date,tree,job",
          [f"{day},{tree},{job}" for tree, done in nursery.history.items() for day, job in done])
    if nursery.time:
        write("time.csv", "when,minutes", time_lines(nursery.time))


# Running the program, and reading what it prints.

def run_program(folder):
    return subprocess.run([os.environ["PROGRAM"], folder, "--today", str(TODAY), "--months", "60"],
                          capture_output=True, text=True)


def read_table(text):
    header, *lines = text.splitlines()
    starts = [header.index(name) for name in ("Date", "Tree", "Job", "Recovering through", "Note")]
    cells = [[line[a:b].strip() for a, b in zip(starts, starts[1:] + [None])] for line in lines]
    return [Row(date.fromisoformat(day), *rest) for day, *rest in cells]


def read_calendar(folder, headings):
    """Runs the program. Returns the rows of both tables, and the explanations under each heading."""
    ran = run_program(folder)
    assert ran.returncode == 0, ran.stderr
    title, within, later_title, later, *blocks = ran.stdout.split("\n\n")
    assert title == f"Bonsai calendar, {TODAY} to {LAST}"
    assert later_title == f"Due by {LAST}, but has to wait until later"
    assert [block for block in blocks if block in (RECOVERY, LACK_OF_TIME)] == headings
    starts = [blocks.index(heading) for heading in headings]
    assert starts[0] == 0
    within, later = read_table(within), read_table(later)
    rows = within + later
    assert rows == sorted(rows, key=lambda row: (row.day, int(row.tree.split()[1])))
    assert within[-1].day <= LAST < later[0].day
    return rows, {heading: [block.splitlines() for block in blocks[start + 1:end]]
                  for heading, start, end in zip(headings, starts, starts[1:] + [None])}


# Checking notes and explanations, with or without a time.csv.

def match_up(postponed, blocks):
    assert len(blocks) == len(postponed), "exactly the postponed jobs have to be explained"
    return zip(postponed, blocks)


def when_due(due):
    return "not done before" if due == date.min else f"overdue since {due}" if due < TODAY else f"due {due}"


def clashes(rule, day, recoveries):
    if not rule.recovery:
        return False
    ready = after(day, rule.recovery)
    return any(day < other_ready and other_day < ready for other_day, other_ready in recoveries)


def check_reason(reason, days, row, jobs, work):
    """Checks a line's reason, and returns which kind it is. Only `replay` can tell whether lack of time is true."""
    rule = jobs[row.job]
    if reason == NO_TIME:
        assert rule.minutes, (row, reason)
        return NO_TIME
    if reason == OUT_OF_SEASON:
        assert rule.suitable.isdisjoint(days), (row, reason)
        seen[reason] += 1
        return OUT_OF_SEASON

    cause, other, status, other_day = re.fullmatch(
        r"(.+) the (.+) (done on|planned for) (\S+)", reason).groups()
    other_day = date.fromisoformat(other_day)
    assert (other_day, other) in work[status] and (other_day, other) != (row.day, row.job), (row, reason)
    assert rule.recovery and jobs[other].recovery and rule.suitable.issuperset(days), (row, reason)
    if cause == "wouldn't recover in time for":
        assert all(day <= other_day < after(day, rule.recovery) for day in days), (row, reason)
        seen["too close"] += 1
    else:
        through = after(other_day, jobs[other].recovery) - DAY
        assert cause == f"recovering through {through} from", (row, reason)
        assert other_day <= days[0] and days[-1] <= through, (row, reason)
        seen[status] += 1
        seen["done, and now skipped"] += other != "trunk chop" and not jobs[other].every
    return CLASHES


def check_delays(lines, start, row, jobs, work):
    """Checks that the lines give a true reason for each day from `start` up to the row's, and returns them."""
    reasons = []
    for line in lines:
        first, last, reason = re.fullmatch(r"  (\S+)(?: to (\S+))?: (.+)", line).groups()
        days = days_from(date.fromisoformat(first), date.fromisoformat(last or first))
        assert days[:1] == [start], f"{row} has a gap or an overlap at {line}"
        reasons += [check_reason(reason, days, row, jobs, work)] * len(days)
        seen["several days" if last else "one day"] += 1
        start = days[-1] + DAY
    assert start == row.day, f"{row} isn't explained up to its day"
    return reasons


# Checking a nursery that has no time.csv, one job at a time.

def check_job(job, jobs, history, rows, explanations):
    """Checks each date that one tree is given for one job."""
    rule = jobs[job]
    work = {"done on": history, "planned for": [(row.day, row.job) for row in rows]}
    done = [day for day, name in history if name == job]
    due = date.max if not rule.every else due_after(max(done), rule) if done else date.min
    for row in [row for row in rows if row.job == job]:
        others = history + work["planned for"]
        others.remove((row.day, job))
        recoveries = [(day, after(day, jobs[other].recovery))
                      for day, other in others if jobs[other].recovery]
        start = max(due, TODAY)
        suitable = [day for day in days_from(start, row.day) if day in rule.suitable]
        assert due <= LAST, f"{row} isn't due yet"
        assert suitable[-1:] == [row.day], f"{row} is early or out of season"
        assert not clashes(rule, row.day, recoveries), f"{row} overlaps a recovery"
        assert all(clashes(rule, day, recoveries) for day in suitable[:-1]), f"{row} is too late"
        assert row.through == (str(after(row.day, rule.recovery) - DAY) if rule.recovery else ""), row

        when = when_due(due)
        if len(suitable) > 1:
            assert row in explanations, f"{row} was postponed, and doesn't say so"
            heading, *lines = explanations[row]
            assert heading == f"{row.tree}: {job}, {when}, moves to {row.day}", (row, heading)
            check_delays(lines, start, row, jobs, work)
        elif row.day > start:
            assert row.note == f"{when}, waits for its season", row
        else:
            assert row.note == ("" if row.day == due else when), row
        due = due_after(row.day, rule)
    assert due > LAST, f"the {job} that's due {due} has disappeared from {rows}"


def check_nursery(folder, nursery):
    write_nursery(folder, nursery)
    rows, blocks = read_calendar(folder, [RECOVERY])
    rules, history = rules_by_tree(nursery), nursery.history
    postponed = [row for row in rows if row.note == "postponed, see below"]
    explanations = dict(match_up(postponed, blocks[RECOVERY]))
    by_tree = defaultdict(list)
    for row in rows:
        assert row.job in rules[row.tree], row
        by_tree[row.tree].append(row)
    for tree, jobs in rules.items():
        for job in jobs:
            check_job(job, jobs, history[tree], by_tree[tree], explanations)
    print(f"{folder}: {len(rows)} jobs, of which {len(explanations)} were postponed")


# Checking a nursery that has a time.csv, against a replay of all its picks.

def reason_to_wait(rule, day, recoveries, minutes_left):
    if day not in rule.suitable:
        return OUT_OF_SEASON
    if clashes(rule, day, recoveries):
        return CLASHES
    return NO_TIME if rule.minutes > max(minutes_left[day], 0) else None


def replay(rules, history, minutes_left):
    """Lets all the jobs pick. Yields each row, its heading, its due date and each day's reason."""
    queue, recoveries = [], defaultdict(list)
    for number, (tree, jobs) in enumerate(rules.items()):
        for day, job in history[tree]:
            if jobs[job].recovery:
                recoveries[tree].append((day, after(day, jobs[job].recovery)))
            minutes_left[day] -= jobs[job].minutes
        for position, (job, rule) in enumerate(jobs.items()):
            done = [day for day, name in history[tree] if name == job]
            if rule.every:
                due = due_after(max(done), rule) if done else date.min
                heapq.heappush(queue, (due, number, position, tree, job))

    while queue[0][0] <= LAST:
        due, number, position, tree, job = heapq.heappop(queue)
        rule, day, reasons = rules[tree][job], max(due, TODAY), []
        while reason := reason_to_wait(rule, day, recoveries[tree], minutes_left):
            reasons.append(reason)
            day += DAY
        minutes_left[day] -= rule.minutes
        if rule.recovery:
            recoveries[tree].append((day, after(day, rule.recovery)))
        heapq.heappush(queue, (due_after(day, rule), number, position, tree, job))

        lost_season = (NO_TIME, OUT_OF_SEASON) in zip(reasons, reasons[1:])
        heading = RECOVERY if CLASHES in reasons else LACK_OF_TIME if lost_season else None
        note = ("postponed, see below" if heading
                else f"{when_due(due)}, waits for free time" if NO_TIME in reasons
                else f"{when_due(due)}, waits for its season" if reasons
                else "" if day == due else when_due(due))
        through = str(after(day, rule.recovery) - DAY) if rule.recovery else ""
        yield Row(day, tree, job, through, note), heading, due, reasons


def with_warnings(picks, rules, history):
    """Tries each job on each day that only lacked time, and has its note warn of any clash."""
    work = {tree: list(done) for tree, done in history.items()}
    for row, *_ in picks:
        work[row.tree].append((row.day, row.job))
    for row, heading, due, reasons in picks:
        jobs, others = rules[row.tree], list(work[row.tree])
        others.remove((row.day, row.job))
        recoveries = [(day, after(day, jobs[job].recovery)) for day, job in others if jobs[job].recovery]
        sooner = [day for day, reason in zip(days_from(max(due, TODAY), row.day), reasons) if reason == NO_TIME]
        if any(clashes(jobs[row.job], day, recoveries) for day in sooner):
            row = row._replace(note=f"{row.note}; sooner may clash with a recovery")
            seen["warned", heading] += 1
        yield row, heading, due, reasons


def check_weekend_nursery(folder, nursery):
    write_nursery(folder, nursery)
    rows, blocks = read_calendar(folder, [RECOVERY, LACK_OF_TIME])
    rules, history, free = rules_by_tree(nursery), nursery.history, minutes_by_day(nursery.time)
    picks = sorted(replay(rules, history, dict(free)),
                   key=lambda pick: (pick[0].day, int(pick[0].tree.split()[1])))
    picks = list(with_warnings(picks, rules, history))
    assert rows == [pick[0] for pick in picks], "the rows differ from the replay's"

    given, planned = Counter(), defaultdict(list)
    for row in rows:
        given[row.day] += rules[row.tree][row.job].minutes
        planned[row.tree].append((row.day, row.job))
    assert all(minutes <= free[day] for day, minutes in given.items()), "a day has too much work"

    for heading in blocks:
        postponed = [pick for pick in picks if pick[1] == heading]
        for (row, _, due, reasons), (title, *lines) in match_up(postponed, blocks[heading]):
            assert title == f"{row.tree}: {row.job}, {when_due(due)}, moves to {row.day}", (row, title)
            work = {"done on": history[row.tree], "planned for": planned[row.tree]}
            assert check_delays(lines, max(due, TODAY), row, rules[row.tree], work) == reasons, row
    print(f"{folder}: {len(rows)} jobs, of which {len(blocks[LACK_OF_TIME])} were postponed for lack of time")


# The other checks.

def check_every_kind_was_seen():
    for kind in [OUT_OF_SEASON, "too close", "done on", "done, and now skipped", "planned for", "one day",
                 "several days"]:
        assert seen[kind], f"no explanation had a line of this kind: {kind}"
    for heading in [RECOVERY, LACK_OF_TIME, None]:
        assert seen["warned", heading], f"no note had a warning, among jobs with this heading: {heading}"
    assert seen["due early"], "no job fell due early"
    assert seen["due early, in season"], "no job fell due early to find free time"


def check_linked_time(folder, target):
    """Checks that a time.csv that links to this target isn't taken for no limit on time."""
    write_nursery(folder, draw_nursery(seed=1, size=50, frosts=NORTH))
    assert run_program(folder).returncode == 0, "only the link should stop this nursery being planned"
    os.symlink(target, Path(folder, "time.csv"))
    ran = run_program(folder)
    assert (ran.returncode, ran.stdout) == (2, "") and "time.csv" in ran.stderr, ran


def main():
    check_nursery("south", draw_nursery(seed=1, size=300, frosts=SOUTH))
    check_nursery("large", draw_nursery(seed=2, size=2000, frosts=NORTH))
    check_nursery("skips", draw_nursery(seed=3, size=300, frosts=NORTH, has_skips=True))

    # A warning on a job that isn't postponed is rare, and these two seeds each draw one.
    check_weekend_nursery("weekends", draw_nursery(seed=6, size=300, frosts=NORTH, has_time=True))
    check_weekend_nursery("weekends-and-skips",
                          draw_nursery(seed=14, size=300, frosts=NORTH, has_skips=True, has_time=True))
    check_every_kind_was_seen()

    check_linked_time("link-to-nothing", "missing.csv")
    check_linked_time("link-out-of-the-folder", os.path.abspath(__file__))


main()
