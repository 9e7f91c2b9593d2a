# Reviews

## 2027-01-06, of commit ccb7bb8

### What I tried
- 3,000 random gardens against a model of my own, written for this review, with and without time.csv
  and `skip`. All 24,664 rows agreed, and so did their notes and each day of their explanations.
- Odd `skip` cells, seasons, dates and job names; other line endings and encodings; empty, repeated
  and linked files; stray quotes; time zones; the years 0 and 9999; huge lengths; a full disk.
  Nothing crashed.
- Size. 500 trees with 1.8 million rows of history take about a second. The slowest run was 5,000
  trees on weekends alone, which is 300 years' backlog: 28 s.

### Bugs
Each input replaces files in a copy of example/, and is run with `--today 2027-01-06`.

**1. Stray quotes hide a row when a name has a comma, and a recovering tree is repotted.**

trees.csv:
```text
tree,species
Old Red,Japanese maple
"Juniper, cascade",Juniper
```
history.csv, where line 3's note lacks its closing quote and line 4's ends in an inch mark:
```text
date,tree,job,notes
2025-03-25,Old Red,repot,
2026-04-10,"Juniper, cascade",repot,"new pot, more grit
2026-11-08,Old Red,heavy prune,cut back to 6"
```
- Right answer: exit code 1, at history.csv, line 3. NOTES.md refuses a row "if two of its lines have
  a known tree", and both do. No date, tree or job is mistyped. With the juniper called `Cascade`, the
  file is refused.
- What it did: exit code 0 and no warning. The heavy prune is lost, and Old Red is repotted on
  2027-03-25, though it's recovering through 2027-05-07. That breaks SPEC.md, and rules 1 and 6.

A whole tree is lost in the same way if a species has a comma. Change `Juniper` in rules.csv to
`"Juniper, Chinese"`, leave history.csv only its header, and use this trees.csv:
```text
tree,species,notes
Cascade,"Juniper, Chinese","bought 2020, nursery stock
Old Red,Japanese maple,height 14"
```
It should be refused at line 2. It exits with 0, and Old Red isn't in the calendar at all.

**2. A two-line note that isn't closed hides a row, if notes are between the date and the tree.**

history.csv:
```text
date,notes,tree,job
2025-03-25,,Old Red,repot
2026-11-08,"took off the top
sealed the cuts,Old Red,heavy prune
2026-11-15,lowered by 2",Cascade,wire
```
- Right answer: exit code 1, at history.csv, line 3. Columns can be in any order, a note can have
  several lines, and rule 6 says that a mistake is never skipped. NOTES.md's test for a hidden row
  doesn't cover this one, but README.md allowed a miss only for a row that's mistyped as well.
- What it did: exit code 0 and no warning. Old Red is repotted on 2027-03-25, during its recovery.
  Cascade's wiring takes the lost row's date, so it's next planned for 2027-11-08, and not 2027-11-15.

### For the owner to decide
These follow README.md or NOTES.md, but could hurt. I saw each one, and none prints a warning.
1. **A year that's mistyped by a little hides a recovery.** With 2016-11-08 for Old Red's heavy prune
   of 2026-11-08, it's repotted on 2027-03-25. The only hint is "overdue since 2019-11-08".
2. **A row that's hidden by quotes and mistyped too is lost,** with the same repot. I used
   `2025-03-25,Old Red,repot,"` and then `2026-11-08,Old Rde,heavy prune,cut back, 6"`. Should a cell
   of several lines simply be refused? That would also settle both bugs.
3. **`root prune`, `hard prune` and `transplant` can have `none` for a recovery.** They're then planned
   while the tree is recovering. SPEC.md describes repotting as cutting back the roots.
4. **A mistyped heading or file name turns a feature off.** A `skips` column is ignored, so its jobs
   are planned. Where capitals matter in file names, `Time.csv` is ignored, so days have no limit.
5. **Skipping a job that has a semicolon in its name can skip two others.** With rules for `wire`,
   `feed` and `wire; feed`, the cell `wire; feed` drops the first two, and the third is still planned.
6. **A yearly job can still lose a year to lack of time,** though this is explained. With Saturdays
   free and a season of October 13 to 27, a job done on 2026-11-22 is due on Monday 2027-10-25. It
   moves to 2028-10-14, though the two Saturdays before it's due are free and in season.

## 2027-01-06, second review, of commit 790263b

The first review's two bugs are still open, since no code has changed. I found two more, both small.
Neither gives a wrong date.

### What I tried
- Using the calendar over time, in 600 random gardens and about 20,000 runs. Doing each job on its day
  and running again never moved another job. Doing jobs late, or missing them, never got a stressful
  job planned during a recovery. Changing `--months` or the order of history.csv moved no date.
- The same gardens as a spreadsheet saves them, with shuffled columns, notes, and spare rows and
  columns. 549 printed the same calendar, and 51 were refused (question 4 below).
- 20,000 sets of files with two to four odd insertions each. Nothing crashed, and each refusal named a
  file and a line.
- Odd options, odd folder names, links within the folder, a history pasted in twice, and names in
  other scripts or with invisible characters.
- Size: calendars of a century, daily jobs, and many dates in time.csv, which slow it down. With 3,650
  dates, 40 trees take under 0.1 s and 500 take 2 s. With 5,000 trees and 25 years' backlog, those
  dates take it from 3 s to 70 s. I don't count that as a size that a grower would have.

### Bugs
Each input replaces files in a copy of example/, and is run with `--today 2027-01-06`.

**1. A quote that isn't closed is blamed on a later row that has no mistake.**

history.csv:
```text
date,tree,job,notes
2025-03-25,Old Red,repot,"new pot
2026-09-10,Old Red,feed,
2026-11-08,Old Red,heavy prune,"top, left side"
```
- Right answer: a refusal that names line 2. NOTES.md says that a mistake "is reported with its file
  and line", and line 2 has the only one. It does name line 2 if no later cell is quoted.
- What it did: exit code 1, with `history.csv, line 4: there's text after a cell's closing quote`.
  Line 4 is right as it stands, and nothing points to line 2, which in a long history could be far away.

**2. A name with a right-to-left mark is garbled in explanations.** That invisible mark can come with
Hebrew or Arabic text that's pasted in.
```sh
printf 'tree,species\nאורן\342\200\217,Juniper\n' > trees.csv
echo date,tree,job > history.csv
```
- Right answer: the tree has the same name in the table and in its explanation.
- What it did: the table has the name as it should look. Under `Postponed for recovery`, the name ends
  in the replacement character, U+FFFD.

### For the owner to decide
These follow README.md or NOTES.md, but could hurt. I saw each one, and only 4 prints a warning.
1. **A mistyped species in rules.csv makes a job disappear.** Add the rule
   `Japanese mapel,shelter,1 year,fall - 1 week to fall + 1 week,none`, and Old Red is never sheltered.
   It's taken for a species that you have no tree of. Mistyping the repot's row loses the repot in the
   same way, unless history.csv has one for a tree of that species. A no-break space in
   `Japanese maple` does it too, and can't be seen. Rules 4 and 6 seem to forbid this, but NOTES.md
   allows a species with no tree. Should such a species be refused, or named in a warning?
2. **"Waits for free time" can be said of days when the tree is recovering.** Take one maple with no
   history, and these rules:
   ```text
   species,job,every,season,recovery,minutes
   maple,repot,2 years,spring - 4 weeks to spring + 1 week,8 weeks,120
   maple,heavy prune,3 years,spring - 4 weeks to spring,4 weeks,30
   ```
   Give time.csv `Saturday,120`, `Sunday,30` and `2027-03-18 to 2027-04-16,30`. The prune is on March
   18, recovering through April 14. The repot is on April 17, and its note is only "not done before,
   waits for free time". The dates are safe, but if you trust that note and repot on a spare afternoon
   in early April, you repot a weak tree. Should the note mention the recovery?
3. **Swapped frost dates are taken for a garden south of the equator.** With `October 20,April 15`
   under `spring,fall`, Old Red is fed in January and repotted in September. The calendar doesn't say
   which frosts it used.
4. **In some orders of columns, a plain two-line note is refused.** With the header
   `species,job,recovery,notes,season,every`, the note `use akadama`, `keep in shade` on two lines "seems
   to hold other rows". So does one in frost.csv under `fall,notes,spring`. You agreed to refuse a note
   that looks like rows, but these don't. Putting the note on one line gets round it.
5. **Two trees can have names that look the same.** `Old Red` is accepted twice in trees.csv if one has
   a no-break space. If the heavy prune is recorded under that one, "Old Red" is repotted on 2027-03-25.
6. **A comma in `skip` can drop a name.** Under `tree,species,skip,notes`, the row
   `Old Red,Japanese maple,feed, repot` skips only the feed. `repot` is read as a note, and is planned.
