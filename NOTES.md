# Notes

## Open questions about the spec
None.

## Rules that must always hold
1. No file is removed until what it holds is in a summary that's safely on the disk.
2. A port's byte totals and peaks are exactly the same at every level of summary.
3. A sample is counted once, even if it's delivered again or the program is killed.
4. A missing sample never becomes a zero.
5. An open dispute keeps all the detail that its days and ports had when it was accepted.
6. The report never promises finer detail than the tree still has.
7. Any figure in a bill is exactly what the month's original samples give, and never an estimate.
   Aging never changes a bill, even if it's killed at any point.
8. Every summary that has `highest` gives the 95th percentile, whichever version made it.
9. For the same port and month, a higher percentile never gives a lower figure.
10. No table is worked out with an interval that `age` would refuse.
11. Neither a long dispute nor another run's unread output keeps `age` from freeing a due,
    undisputed day.

## Other rules
- A sample that comes again with other numbers is left and named. The first stays counted.
- A day that isn't due is never touched, even if it has a summary from a shorter policy.
- Once a month has a summary, its due days and late files go there, even if the policy is lengthened.
- A changed `minutes` isn't refused if none of the summaries can be read. A stray summary of another
  interval is treated as damaged.
- A peak is the most bytes in one sample, for a port and a direction. Of equals, the earliest is kept.
- A sample file that's empty, has no final newline or can't be read counts as missing, and is left.
- Links are never followed. Whatever isn't a sample is named and left, and keeps its folders.
- Every table names what's misnamed in samples/, daily/ or monthly/, whatever its period. If one of
  those folders is missing, no table is printed and nothing is aged.
- Hidden names and lost+found are passed over, but `age` names a hidden file in a due port's folder.
- If a port's folder can't be opened, `age` names it and goes on with the other ports. A table that
  needs it isn't printed.
- A port's name can't be empty, hidden or `*`, or have a slash or a control character. `--port`
  refuses such a name. It takes any other, even one that has no samples yet.
- A damaged summary is never replaced. `age` leaves the days that need it and goes on, and the
  commands that read its month print no table.
- A port's line in a daily summary that's only partly in the monthly one, or has higher totals or
  peaks, as after a restore, is named and kept. Neither it nor a line that repeats its month is
  counted, so they change no total and no bill.
- Nothing is aged while disputes.json is missing or damaged. `age` names it for each due day.
- A day that had no room waits for the next run, even if this one goes on to free entries.
- Once a run has failed to remove something that it counted, it doesn't give up the last spare for a
  new summary. That one is kept for `dispute` and `settle`.
- A dispute can't bring detail back. Late files for its days stay as files until it's settled.
- A dispute takes effect once a running `age` has finished the day that it's on or waiting for.
- An open dispute's name can't be used for other days or ports. The same command again succeeds.
- A day's resolution is the finest level that has all its samples, so one late file doesn't raise it.
- A `missing` row of the report names every dispute that covers any of its days.
- A table lists the ports that have anything in the months that it covers, or those that were named.
- Intervals that are still to come count as missing.
- Late files count in a bill, even once the month is folded. If it was folded before `--percentile`
  existed, they can turn a figure into `?` or back, but aging and repeats can't.
- A `?` doesn't change the exit code.
- What's kept for bills may cost an aged month at most one entry. With 1,000 ports and every
  5-minute sample, it may make a folded month at most half as large again.
