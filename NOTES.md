# Notes

## Open questions about the spec
- **What does the collector write?** The spec gives no layout. We take
  `samples/YYYY-MM-DD/PORT/HHMM`, in UTC, holding the bytes in and out during that interval. They
  aren't running counters. Another layout would change src/sample_file.stet and src/tree.stet.
- **What if a sample is delivered again with other numbers?** It may be a correction, and a summary
  can't take the first one back out. So the first stays counted, and the second is left in place and
  reported for a person to decide. To tell it from a plain repeat, a summary keeps a 32-bit
  fingerprint of each sample, which is most of its size.
- **What is a peak?** We take the most bytes in one sample, for each port and direction. A 95th
  percentile can't be worked out from a summary, so samples have to be kept until they're billed.

## Rules that must always hold
1. No file is removed until what it holds is in a summary that's safely on the disk.
2. A port's byte totals and peaks are exactly the same at every level of summary.
3. A sample is counted once, even if it's delivered again or the program is killed.
4. A missing sample never becomes a zero.
5. A period under dispute keeps all the detail that it had when the dispute was recorded.
6. The report never promises finer detail than the tree still has.

## Other rules
