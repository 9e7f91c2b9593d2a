# Notes

## Open questions
None.

## Rules that must always hold
1. No tree is given a stressful job while it's recovering from another, whether that one was done or
   is only planned.
2. A job is only put on a day that's in its season, and never before it's due or in the past. It
   only falls due before its interval is up as README.md describes: in its season, and by at most 28
   days.
3. A job that has to wait gets the earliest day that's in season, is clear of recoveries and has
   enough minutes left, even in a later year.
4. No job disappears. Each one that falls due in the calendar's period is printed with a date,
   however little free time there is, and no job can crowd another out for good. Files that leave a
   job no day before the year 10000 are refused.
5. A job that a tree skips never falls due for that tree, so it's never planned.
6. No day is given more work than it has minutes for. All trees share a day's minutes, and the work
   that has already been done today counts.
7. Every postponement is explained, and every reason that's given is true.
8. Unless its note warns of it, doing one stressful job sooner, on a day that only lacked time,
   clashes with no recovery in the calendar.
9. Nothing in the files is passed over, since that could hide a recovery. Every line that isn't
   blank is read as a row of its own, or the files are refused, and a mistake is always reported,
   including a mistyped name in `skip`.
10. Every species that has rules either has a tree or is named in a warning.

## Other rules
- A month after January 31 is February's last day, and a year after February 29 is February 28.
- An overdue job is planned once, however many times it was missed.
- A yearly job that falls due on its season's last few days loses a year if none of them has time,
  since it can't fall due more than 28 days early.
- If a job is left no day before the year 10000, the refusal names the tree and the job. A job whose
  interval ends after the year 9999 doesn't fall due again.
- A job may wait for years, while jobs that pick later fill the days that it can't use.
- A job that would follow one that's dated after the calendar's end isn't listed.
- A day's reason is the first that applied when the job picked its day. A recovery from a job that
  picked later doesn't replace "not enough free time" in an explanation. Only the note warns of it.
- History is taken as it happened, even if it was out of season or during a recovery.
- In trees.csv and history.csv, a tree, species or job that isn't known is refused.
- Only one mistake is reported, from the first of frost.csv, time.csv, rules.csv, trees.csv and
  history.csv that has any.
- Warnings follow the calendar, so there are none if it couldn't be written in full.
- A file that links to one outside the folder is refused. A time.csv that links to nothing is
  unreadable, and not absent.
- A time.csv with only a header gives no free time at all.
- A date can be listed twice in time.csv, and a range can be one day long.
- A rule that's too long for every weekday is refused even if no tree has its species, every tree
  skips it, or a date has enough time for it.
- A column that's needed can't be repeated. Columns that are ignored can share a name.
- A line is blank if all its cells are.
- Only a semicolon separates the names in `skip`. A comma between two doesn't.
- Tables and explanations print a name alike. They leave out its invisible direction marks, and show
  a control character or a direction override as U+FFFD. Refusals and warnings show all those as
  escapes.
- Two trees can't share a name, and a species can't have two rules for one job.
- A job has to have a recovery time if its name has "repot" anywhere, or has "prun" with "heavy" or
  "heavi". Only letters count, but a "repot" that's split has to begin a word: "spring re-pot" is
  one, and "prepare pots" isn't.
- The frost dates are the same every year. They have to differ, and neither can be February 29.
  Spring may be later in the year than fall, as it is south of the equator.
- A season's ends are at most 365 days from their frosts, and it has to have a day in every year.
  "autumn" can be written for "fall".
- "all year" may be joined to other seasons with "or".
- Today is the date in the computer's time zone.
