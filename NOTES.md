# Notes

## Open questions about the spec
- **What does the collector write?** The spec gives no layout. We take
  `samples/YYYY-MM-DD/PORT/HHMM`, in UTC, holding the bytes in and out during that interval. They
  aren't running counters. Another layout would change src/sample_file.stet and src/tree.stet.
- **What if a sample is delivered again with other numbers?** It may be a correction, and a summary
  can't take the first one back out. So the first stays counted, and the second is left in place and
  reported for a person to decide. To tell it from a plain repeat, a summary keeps a 32-bit
  fingerprint of each sample, which is most of its size.
- **May a correction very rarely be lost?** It's removed unreported if it has the first delivery's
  fingerprint, or lands just as that's being removed (README.md, Limits). A 64-bit fingerprint would
  all but end the first, and double the summaries' size. Renaming each file before its last read
  would end the second, if the collector delivers by renaming too.
- **Is there a list of the ports?** We have none, so a port that's silent for a whole month isn't in
  that month's tables unless it's named, and `gaps` has no rows if all of them were. An empty folder
  lists its port only until it's aged. With a list, each would be shown as missing.
- **Are bills in UTC?** Our days and months are. Frankfurt's begin an hour or two earlier, and their
  totals can't be worked out from a summary. A dispute of local days should start a day earlier.
- **What is a peak?** We take the most bytes in one sample, for each port and direction. A 95th
  percentile can't be worked out from a summary, so samples have to be kept until they're billed.

## Rules that must always hold
1. No file is removed until what it holds is in a summary that's safely on the disk.
2. A port's byte totals and peaks are exactly the same at every level of summary.
3. A sample is counted once, even if it's delivered again or the program is killed.
4. A missing sample never becomes a zero.
5. A period under dispute keeps all the detail that it had when the dispute was recorded.
6. The report never promises finer detail than the tree still has.

## Other rules
- A day that isn't due is never touched, even if it has a summary from a shorter policy.
- Once a month has a summary, its due days and late files go there, even if the policy is lengthened.
- `minutes` can't be changed once there are summaries: `age` does nothing until it's put back,
  unless none of them can be read. A stray summary of another interval is treated as damaged.
- Of equal peaks, the earliest is kept.
- A file or a daily line whose totals or peaks are above its summary's is never a repeat, whatever
  its fingerprints are. It's named and kept.
- A sample file that's empty, has no final newline or can't be read counts as missing, and is left.
- Links are never followed. Whatever isn't a sample is named and left, and keeps its folders.
- Every table names what's misnamed in samples/, daily/ or monthly/, whatever its period. If one of
  those folders is missing, no table is printed and nothing is aged.
- Hidden names and lost+found are passed over, but `age` names a hidden file in a due port's folder.
- A port's name can't be empty, hidden or `*`, or have a slash or a control character. `--port`
  refuses such a name. It takes any other, even one that has no samples yet.
- A damaged summary is never replaced. `age` leaves the days that need it and goes on, and the
  commands that read its month print no table.
- A port's line in a daily summary that's only partly in the monthly one, as after a restore, is
  named, kept and left out of the totals.
- Nothing is aged while disputes.json is missing or damaged.
- A dispute can't bring detail back. Late files for its days stay as files until it's settled.
- A dispute takes effect once a running `age` has finished the day that it's on or waiting for.
- An open dispute's name can't be used for other days or ports. The same command again succeeds.
- A day's resolution is the finest level that has all its samples, so one late file doesn't raise it.
- A `missing` row of the report names every dispute that covers any of its days.
- A table lists the ports that have anything in the months that it covers, or those that were named.
- Intervals that are still to come count as missing.
