# rollup

Ages a tree of traffic samples into daily and monthly summaries that keep each port's byte totals,
peaks and missing samples. A file is only removed once a summary on the disk holds it. Late files
are folded in, disputed periods keep their detail, and a run can be killed at any point.

Build it with `stet release`, and install out/main as `rollup`. Then run `rollup age TREE` nightly.

## Try it

    rollup init tree
    mkdir -p tree/samples/2020-03-01/xe-1 tree/samples/2020-03-02/xe-1
    echo '1200 3400' > tree/samples/2020-03-01/xe-1/0000
    echo '5600 7800' > tree/samples/2020-03-02/xe-1/1405
    rollup dispute tree invoice-17 --from 2020-03-02 --to 2020-03-02 --port xe-1
    rollup age tree
    rollup report tree
    rollup totals tree 2020-03
    rollup gaps tree 2020-03-02
    rollup settle tree invoice-17

The report is:

    port  from        to          resolution  samples  missing  disputes
    xe-1  2020-03-01  2020-03-01  monthly     1        287      -
    xe-1  2020-03-02  2020-03-02  samples     1        287      invoice-17

## Commands

| Command | What it does |
|-|-|
| `init TREE` | Sets up a folder, which may already have samples. `--minutes` (5) is the time between samples. `--keep-sample-days` (62) and `--keep-daily-months` (12) say how many past days and months keep their detail. You can edit those two later, in policy.json. |
| `age TREE` | Summarizes what's due, and removes its files and the emptied folders. `--dry-run` only says what it would do. |
| `dispute TREE NAME --from DAY --to DAY` | Keeps those days as they are, and shows what detail they still have. |
| `settle TREE NAME`, `disputes TREE` | Ends a dispute, or lists the open ones. |
| `report TREE` | Prints each port's resolution on every day: `samples`, `daily`, `monthly` or `missing`. It takes `--from` and `--to`. |
| `totals TREE PERIOD` | Prints a day's or a month's bytes and peaks. `-` means that there's no sample, and `?` that the day is only known as part of its month. |
| `gaps TREE PERIOD` | Lists a day's or a month's missing samples. |

`dispute`, `report`, `totals` and `gaps` take `--port`, any number of times. Cells are separated by
tabs, and all times are UTC. The exit code is 1 if something was left or wasn't counted, which is
named on standard error, and 2 if the command couldn't be carried out.

## The tree

    samples/2026-10-03/PORT/1405   "IN OUT\n": the bytes carried in the interval from 14:05
    daily/2026-10-03.jsonl         all ports' summaries of one day
    monthly/2026-10.jsonl          and of one month
    policy.json, disputes.json
    .spare-1 to .spare-4           entries to give up when the disk has no others

A collector that sends a late file should make its folder again and retry if the folder has gone.

A summary is lines of JSON. The first has its `period`, its `minutes` and the `crc32` of the rest.
Each other has a `port`, the `total`, `peak` and `peak_at` of its `inbound` and `outbound` bytes, its
`missing` runs, and its `fingerprints`. Those are, in base64, the CRC-32 of each sample's two 64-bit
numbers, all little-endian.

With 1,000 ports, a day's 288,000 files were aged in 3 seconds. A month became one file of 45 MB in
another 3, with 140 MB of memory (slow/full_size.py).

## How sure it is

**Proved**
- Adding a sample to one port's summary, or a day's summary to a month's, gives exactly the totals
  and peaks of the samples in it, in whatever order they came. No interval is counted twice. The gaps
  are exactly the intervals with no sample, and with no samples there's no total, not even zero.
- A sample file is only removed if, when it was last read, a stored summary had its fingerprint for
  that port and interval. A port only leaves a daily summary if a stored monthly one has all its
  fingerprints and no open dispute covers it. A summary counts as stored once its durable save has
  succeeded. Nothing else removes files, apart from the spares.
- Recording or settling a dispute leaves the others open. The current day and month are never due.
  A dry run saves and removes nothing.

**Checked on every call:** a summary reads back as it was written before anything is removed, no
open dispute covers a sample that's being removed, and a summary that's read has the right checksum.

**Only tested:** reading the collector's files, the calendar, sending each sample to the right
summary, the locks, and all that's printed. The whole program is compared with a plain model, and
run through simulated kills, power cuts, failing disks and overlapping commands, and real kills. A
disk that's out of entries is only imitated, by one that's out of bytes.

**Limits:** a sample that comes again with other numbers is taken for a repeat if its fingerprint is
the same, a chance of 1 in 4 billion, and neither number is above the summary's peak. It's also lost
if it lands in the instant between the last read of the first delivery and its removal. The locks
only keep out runs on the same machine.
