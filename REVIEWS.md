# Reviews

## 2027-01-06, of commit ccb7bb8

### What I tried
- 3,000 random gardens against a model of my own, written for this review, with and without time.csv
  and `skip`. All 24,664 rows agreed, and so did their notes and each day of their explanations.
- Odd `skip` cells, seasons, dates and job names; other line endings and encodings; empty, repeated
  and linked files; stray quotes; time zones; the years 0 and 9999; huge lengths; a full disk.
  Nothing crashed.
- Size. 500 trees with 1.8 million rows of history take about a second. The slowest run was 5,000
  trees on weekends alone, which is 300 years' backlog: 28 s.

### Bugs
Each input replaces files in a copy of example/, and is run with `--today 2027-01-06`.

**1. Stray quotes hide a row when a name has a comma, and a recovering tree is repotted.**

trees.csv:
```text
tree,species
Old Red,Japanese maple
"Juniper, cascade",Juniper
```
history.csv, where line 3's note lacks its closing quote and line 4's ends in an inch mark:
```text
date,tree,job,notes
2025-03-25,Old Red,repot,
2026-04-10,"Juniper, cascade",repot,"new pot, more grit
2026-11-08,Old Red,heavy prune,cut back to 6"
```
- Right answer: exit code 1, at history.csv, line 3. NOTES.md refuses a row "if two of its lines have
  a known tree", and both do. No date, tree or job is mistyped. With the juniper called `Cascade`, the
  file is refused.
- What it did: exit code 0 and no warning. The heavy prune is lost, and Old Red is repotted on
  2027-03-25, though it's recovering through 2027-05-07. That breaks SPEC.md, and rules 1 and 6.

A whole tree is lost in the same way if a species has a comma. Change `Juniper` in rules.csv to
`"Juniper, Chinese"`, leave history.csv only its header, and use this trees.csv:
```text
tree,species,notes
Cascade,"Juniper, Chinese","bought 2020, nursery stock
Old Red,Japanese maple,height 14"
```
It should be refused at line 2. It exits with 0, and Old Red isn't in the calendar at all.

**2. A two-line note that isn't closed hides a row, if notes are between the date and the tree.**

history.csv:
```text
date,notes,tree,job
2025-03-25,,Old Red,repot
2026-11-08,"took off the top
sealed the cuts,Old Red,heavy prune
2026-11-15,lowered by 2",Cascade,wire
```
- Right answer: exit code 1, at history.csv, line 3. Columns can be in any order, a note can have
  several lines, and rule 6 says that a mistake is never skipped. NOTES.md's test for a hidden row
  doesn't cover this one, but README.md allowed a miss only for a row that's mistyped as well.
- What it did: exit code 0 and no warning. Old Red is repotted on 2027-03-25, during its recovery.
  Cascade's wiring takes the lost row's date, so it's next planned for 2027-11-08, and not 2027-11-15.

### For the owner to decide
These follow README.md or NOTES.md, but could hurt. I saw each one, and none prints a warning.
1. **A year that's mistyped by a little hides a recovery.** With 2016-11-08 for Old Red's heavy prune
   of 2026-11-08, it's repotted on 2027-03-25. The only hint is "overdue since 2019-11-08".
2. **A row that's hidden by quotes and mistyped too is lost,** with the same repot. I used
   `2025-03-25,Old Red,repot,"` and then `2026-11-08,Old Rde,heavy prune,cut back, 6"`. Should a cell
   of several lines simply be refused? That would also settle both bugs.
3. **`root prune`, `hard prune` and `transplant` can have `none` for a recovery.** They're then planned
   while the tree is recovering. SPEC.md describes repotting as cutting back the roots.
4. **A mistyped heading or file name turns a feature off.** A `skips` column is ignored, so its jobs
   are planned. Where capitals matter in file names, `Time.csv` is ignored, so days have no limit.
5. **Skipping a job that has a semicolon in its name can skip two others.** With rules for `wire`,
   `feed` and `wire; feed`, the cell `wire; feed` drops the first two, and the third is still planned.
6. **A yearly job can still lose a year to lack of time,** though this is explained. With Saturdays
   free and a season of October 13 to 27, a job done on 2026-11-22 is due on Monday 2027-10-25. It
   moves to 2028-10-14, though the two Saturdays before it's due are free and in season.
