# Notes

## Open questions about the spec
None.

## Rules that must always hold
1. No file is removed until what it holds is in a summary that's safely on the disk.
2. A port's byte totals and peaks are exactly the same at every level of summary.
3. A sample is counted once, even if it's delivered again or the program is killed.
4. A missing sample never becomes a zero.
5. A period under dispute keeps all the detail that it had when the dispute was recorded.
6. The report never promises finer detail than the tree still has.
7. Aging never changes a bill, even if it's killed at any point.
8. Any figure in a bill is exactly what the month's original samples give, each counted once and no
   missing one taken as a zero. It's never an estimate.
9. `bill` prints the same with `--percentile 95` as without it, and every summary that has `highest`
   gives that figure, whichever version made it.
10. For the same port and month, a higher percentile never gives a lower figure.
11. A dispute that's accepted keeps the remaining detail of every day and port that it was given.
12. No table is worked out with an interval that `age` would refuse.
13. Neither a long dispute nor another run's unread output keeps `age` from freeing a due,
    undisputed day.

## Other rules
- A sample holds the bytes of its own interval, and isn't a running counter.
- A sample that comes again with other numbers is left and named. The first stays counted, in the
  bill too.
- A day that isn't due is never touched, even if it has a summary from a shorter policy.
- Once a month has a summary, its due days and late files go there, even if the policy is lengthened.
- A changed `minutes` isn't refused if none of the summaries can be read. A stray summary of another
  interval is treated as damaged.
- A peak is the most bytes in one sample, for a port and a direction. Of equals, the earliest is kept.
- A file or a daily line whose totals or peaks are above its summary's is never a repeat, whatever
  its fingerprints are. It's named and kept.
- A sample file that's empty, has no final newline or can't be read counts as missing, and is left.
- Links are never followed. Whatever isn't a sample is named and left, and keeps its folders.
- Every table names what's misnamed in samples/, daily/ or monthly/, whatever its period. If one of
  those folders is missing, no table is printed and nothing is aged.
- Hidden names and lost+found are passed over, but `age` names a hidden file in a due port's folder.
- A port's name can't be empty, hidden or `*`, or have a slash or a control character. `--port`
  refuses such a name. It takes any other, even one that has no samples yet.
- A damaged summary is never replaced. `age` leaves the days that need it and goes on, and the
  commands that read its month print no table.
- A port's line in a daily summary that's only partly in the monthly one, as after a restore, is
  named, kept and left out of the totals.
- Nothing is aged while disputes.json is missing or damaged. `age` names it for each due day.
- A day that had no room waits for the next run, even if this one goes on to free entries.
- Once a run has failed to remove something that it counted, it doesn't give up the last spare for a
  new summary. That one is kept for `dispute` and `settle`.
- A dispute can't bring detail back. Late files for its days stay as files until it's settled.
- A dispute takes effect once a running `age` has finished the day that it's on or waiting for.
- An open dispute's name can't be used for other days or ports. The same command again succeeds.
- A day's resolution is the finest level that has all its samples, so one late file doesn't raise it.
- A `missing` row of the report names every dispute that covers any of its days.
- A table lists the ports that have anything in the months that it covers, or those that were named.
  There's no list of ports, so a port with only empty folders has its row of `-` until they're aged,
  in `bill` as in `totals`.
- Intervals that are still to come count as missing.
- A month's Pth percentile is the sample after the first n × (100 − P) / 100, rounded down, of a
  port's n counted ones, from most bytes to fewest and the earlier first among equals. Late files
  count, even once the month is folded.
- Where a monthly summary from before `--percentile` left samples out, a figure is given just if it's
  no further down than the last one kept, in both directions. Late files can move it across that
  line either way, but aging and repeats can't. A `?` doesn't change the exit code.
- A port's bill has `?` for a month if any sample is counted from a summary that was made before
  `bill` existed, and neither late files, repeats nor folding end that. A restored daily line that
  repeats or clashes with its month isn't counted, so it changes no bill, however old it is.
- An aged month may take at most one entry more than it did before `bill`. With 1,000 ports and
  every 5-minute sample, a folded one may take at most half as many bytes again.
