Bonsai calendar, 2027-01-06 to 2028-01-05

Date        Tree     Job          Recovering through  Note
2027-04-10  Cascade  repot        2027-07-09
2027-05-13  Old Red  feed                             overdue since 2026-11-05, waits for its season
2027-07-08  Old Red  feed
2027-09-02  Old Red  feed
2027-09-08  Cascade  heavy prune  2028-01-07          postponed, see below
2027-11-15  Cascade  wire

Due by 2028-01-05, but has to wait until later

Date        Tree     Job    Recovering through  Note
2028-03-18  Old Red  repot  2028-05-12          postponed, see below
2028-05-13  Old Red  feed                       due 2027-10-28, waits for its season

Postponed for recovery

Cascade: heavy prune, due 2027-04-12, moves to 2027-09-08
  2027-04-12 to 2027-04-15: recovering through 2027-07-09 from the repot planned for 2027-04-10
  2027-04-16 to 2027-09-07: out of season

Old Red: repot, due 2027-03-25, moves to 2028-03-18
  2027-03-25 to 2027-04-22: recovering through 2027-05-07 from the heavy prune done on 2026-11-08
  2027-04-23 to 2028-03-17: out of season
