# Notes

## Open questions
- **Are only repotting and heavy pruning stressful?** The spec gives every rule a recovery time, but
  names just those two. We chose the safer reading: any job that has a recovery time is stressful,
  and those two have to have one.
- **May a job be done a little before it's due?** We chose no. A repot that falls due just after its
  season has closed waits for the next season, even if that's most of a year away.
- **Does gentle work, such as feeding, wait for a recovery?** The spec only holds back stressful
  jobs, so it doesn't.

## Rules that must always hold
1. No tree is given a stressful job while it's recovering from another, whether that one was done or
   is only planned.
2. A job is only put on a day that's in its season, and never before it's due or in the past.
3. A job that has to wait gets the earliest suitable day that's clear, even in a later year.
4. No job disappears. Each one that falls due in the calendar's period is printed with a date, and
   no job can crowd another out for good.
5. Every postponement is explained, and the explanation is true.
6. A mistake in my files is reported, and never skipped, since a skipped line could hide a recovery.
