#!/usr/bin/env python3
"""Runs the built program on a large nursery, and checks what it prints with Python's own dates."""
import os
import random
import re
import subprocess
from collections import defaultdict
from datetime import date, timedelta

TREES = 2000
TODAY, LAST = date(2027, 1, 6), date(2032, 1, 5)
FROSTS = {"spring": (4, 15), "fall": (10, 20)}
JOBS = ["repot", "heavy prune", "defoliate", "feed"]
rng = random.Random(1)


def random_rule(job):
    first = rng.randint(-120, 90)
    return {
        "every": rng.randint(20, 90) if job == "feed" else rng.randint(200, 1100),
        "frost": rng.choice(list(FROSTS)),
        "first": first,
        "last": first + rng.randint(0, 80),
        "recovery": 0 if job == "feed" else rng.randint(1, 400),
    }


species = [{job: random_rule(job) for job in JOBS} for _ in range(50)]
rules = {f"tree {n}": species[n % len(species)] for n in range(TREES)}
history = {
    tree: [(TODAY - timedelta(rng.randint(0, 1500)), rng.choice(JOBS)) for _ in range(6)]
    for tree in rules
}


def write(name, lines):
    with open(name, "w") as file:
        file.writelines(line + "\n" for line in lines)


def rule_line(number, job, rule):
    edges = [
        f"{rule['frost']} {offset:+} days" if offset else rule["frost"]
        for offset in (rule["first"], rule["last"])
    ]
    recovery = f"{rule['recovery']} days" if rule["recovery"] else "none"
    return f"species {number},{job},{rule['every']} days,{' to '.join(edges)},{recovery}"


write("frost.csv", ["spring,fall", "April 15,October 20"])
write("rules.csv", ["species,job,every,season,recovery"]
      + [rule_line(n, job, jobs[job]) for n, jobs in enumerate(species) for job in JOBS])
write("trees.csv", ["tree,species"] + [f"tree {n},species {n % len(species)}" for n in range(TREES)])
write("history.csv", ["date,tree,job"]
      + [f"{day},{tree},{job}" for tree in history for day, job in history[tree]])

output = subprocess.run(
    [os.environ["PROGRAM"], ".", "--today", str(TODAY), "--months", "60"],
    check=True, stdout=subprocess.PIPE, text=True,
).stdout

planned = defaultdict(list)
for day, tree, job in re.findall(rf"^(\S{{10}})  (tree \d+) +({'|'.join(JOBS)})", output, re.M):
    planned[tree].append((date.fromisoformat(day), job))
explained = set(re.findall(r"^(tree \d+): ([a-z ]+), .*, moves to (\S+)$", output, re.M))


def suitable_days(rule, start, end):
    """Lists the days of the rule's seasons from start to end, including both."""
    for year in range(start.year - 1, end.year + 2):
        frost = date(year, *FROSTS[rule["frost"]])
        for offset in range(rule["first"], rule["last"] + 1):
            if start <= frost + timedelta(offset) <= end:
                yield frost + timedelta(offset)


def clashes(jobs, day, job, others):
    recovery = jobs[job]["recovery"]
    return recovery and any(
        jobs[other]["recovery"] and -recovery < (day - other_day).days < jobs[other]["recovery"]
        for other_day, other in others
    )


postponed = set()
for tree, jobs in rules.items():
    for job, rule in jobs.items():
        done = [day for day, name in history[tree] if name == job]
        due = max(done) + timedelta(rule["every"]) if done else TODAY
        for day in [day for day, name in planned[tree] if name == job]:
            what = f"{tree}: {job} on {day}"
            others = history[tree] + planned[tree]
            others.reverse()
            others.remove((day, job))
            suitable = list(suitable_days(rule, max(due, TODAY), day))
            assert due <= LAST, f"{what} isn't due yet"
            assert suitable[-1:] == [day], f"{what} is early or out of season"
            assert not clashes(jobs, day, job, others), f"{what} overlaps a recovery"
            assert all(clashes(jobs, d, job, others) for d in suitable[:-1]), f"{what} is too late"
            if len(suitable) > 1:
                postponed.add((tree, job, str(day)))
            due = day + timedelta(rule["every"])
        assert due > LAST, f"{tree}: the {job} that's due {due} has disappeared"

assert postponed and explained == postponed, "exactly the postponed jobs have to be explained"
print(f"{sum(map(len, planned.values()))} jobs, of which {len(postponed)} were postponed")
