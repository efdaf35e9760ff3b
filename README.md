# rollup

An internet exchange writes a tiny traffic file, or *sample*, for every port every few minutes. Each
file takes one of the disk's entries (its inodes), so the disk runs out of entries long before it
runs out of bytes.

`rollup` frees those entries. It replaces an old day's samples with one daily summary, and later an
old month's days with one monthly summary. This is called *aging*. A summary keeps each port's byte
totals, its peaks, the times of its missing samples and what its monthly bill needs. A file is only
removed once a summary on the disk holds it. Late files are folded in, periods under a billing
dispute keep their detail, and a run can be killed at any point.

## Try it

Build the program in this folder, and then go to an empty one:

```sh
stet build -o tmp/rollup
PATH="$PWD/tmp:$PATH"
cd "$(mktemp -d)"
```

Set up a tree with three old samples for the port xe-1, and print the month's totals. A sample holds
the bytes that came in and went out during its five minutes.

```sh
rollup init tree
mkdir -p tree/samples/2020-03-01/xe-1 tree/samples/2020-03-02/xe-1
echo '1200 3400' > tree/samples/2020-03-01/xe-1/0000
echo '800 9000' > tree/samples/2020-03-01/xe-1/0005
echo '5600 7800' > tree/samples/2020-03-02/xe-1/1405
rollup totals tree 2020-03
```

It prints this table. The cells are separated by tabs, and are lined up here for reading.

```text
port  samples  missing  in_bytes  in_peak  in_peak_at         out_bytes  out_peak  out_peak_at
xe-1  3        8925     7600      5600     2020-03-02T14:05Z  20200      9000      2020-03-01T00:05Z
```

Now age the tree:

```sh
rollup age tree
```

For each day, it says which summary took the samples, how many were new to it, and how many it had
counted before. These days are over a year old, so they go straight into their month.

```text
2020-03-01 -> monthly/2020-03.jsonl: 2 new, 0 repeated
2020-03-02 -> monthly/2020-03.jsonl: 1 new, 0 repeated
```

The samples and their folders are gone, and the totals are just as they were:

```sh
find tree/samples tree/daily tree/monthly -mindepth 1
rollup totals tree 2020-03
```

```text
tree/monthly/2020-03.jsonl
port  samples  missing  in_bytes  in_peak  in_peak_at         out_bytes  out_peak  out_peak_at
xe-1  3        8925     7600      5600     2020-03-02T14:05Z  20200      9000      2020-03-01T00:05Z
```

If a customer disputes a bill, record that before its days age. `age` then leaves them alone until
you run `rollup settle tree invoice-17`.

```sh
mkdir -p tree/samples/2020-04-01/xe-1
echo '700 900' > tree/samples/2020-04-01/xe-1/0000
rollup dispute tree invoice-17 --from 2020-04-01 --to 2020-04-01 --port xe-1
```

It shows what detail those days still have:

```text
port  from        to          resolution  samples  missing  disputes
xe-1  2020-04-01  2020-04-01  samples     1        287      invoice-17
```

For real use, build it with `stet release`, and install out/main as `rollup`. Run `rollup init TREE`
once, with `--minutes` set to the interval of the *collector*, the program that writes the samples.
Then run `rollup age TREE` every night.

## Commands

| Command | What it does |
|-|-|
| `init TREE` | Sets up a folder, which may already have samples. `--minutes` (5) is the time between samples. `--keep-sample-days` (62) and `--keep-daily-months` (12) say how many past days and months keep their detail. You can edit those two later, in policy.json. |
| `age TREE` | Summarizes what's due, and removes its files and the emptied folders. `--dry-run` only says what it would do. |
| `dispute TREE NAME --from DAY --to DAY` | Keeps those days as they are, and shows what detail they still have. |
| `settle TREE NAME`, `disputes TREE` | Ends a dispute, or lists the open ones. |
| `report TREE` | Prints each port's resolution on every day: `samples`, `daily`, `monthly` or `missing`. It takes `--from` and `--to`. |
| `totals TREE PERIOD` | Prints a day's or a month's bytes and peaks. `-` means that there's no sample, and `?` that the day is only known as part of its month. |
| `gaps TREE PERIOD` | Lists a day's or a month's missing samples. |
| `bill TREE MONTH` | Prints a month's percentiles, however far it has aged, and each port's open disputes. `--percentile P` (95) is a whole number from 90 to 99. `-` means that there's no sample, and `?` that an earlier version's summary didn't keep the figure (see Earlier versions). |

`dispute`, `report`, `totals`, `gaps` and `bill` take `--port`, any number of times. Any other option
that takes a value is refused if it's given twice, so two ranges of days need two disputes. Cells
are separated by tabs, and all times are UTC. The exit code is 1 if something was left or wasn't
counted, which is named on standard error, and 2 if the command couldn't be carried out or its
output was lost.

For each direction, `bill` orders a port's n samples from most bytes to fewest, the earlier first
among equals, and passes over n × (100 − P) / 100, rounded down. The next is the figure. Missing
samples aren't among the n, and zeros are. `bits_per_second` is the larger figure as a rate, rounded
down. P applies to every port of that run, and isn't remembered. Four columns are named for it, as
in `in_p98`, `in_p98_at`, `out_p98` and `out_p98_at`.

## The tree

    samples/2026-10-03/PORT/1405   "IN OUT\n": the bytes carried in the interval from 14:05
    daily/2026-10-03.jsonl         all ports' summaries of one day
    monthly/2026-10.jsonl          and of one month
    policy.json, disputes.json
    .spare-1 to .spare-4           entries to give up when the disk has no others

A collector that sends a late file should make its folder again and retry if the folder has gone.
Runs take turns by locking the tree's folders, so don't run one under `flock TREE`: it would wait
forever. A run only prints between its turns, so one whose output isn't being read holds up no other.
`age` prints after each day, and a table's messages come after each month that it reads.

On a disk that's out of entries, `age` only gives up a spare for work that frees an entry again.
Starting a month's summary frees none if the day's summary has to stay for a disputed port, so that
day is named and waits for a later run. If a tree has no spare left, free one entry by hand and run
`age`.

disputes.json is damaged if it has a port that `--port` would refuse, such as `*`. Nothing is then
aged, and the commands that read the file, including `settle`, refuse it and name the dispute. Put
it right with an editor: give each port the name of its folder, or write `"ports": []` for all
ports. Then check it with `rollup disputes TREE`.

A summary is lines of JSON. The first has its `period`, its `minutes` and the `crc32` of the rest.
Each other has a `port`, the `total`, `peak` and `peak_at` of its `inbound` and `outbound` bytes, its
`missing` runs, and its `fingerprints`. Those are, in base64, the CRC-32 of each sample's two 64-bit
numbers, all little-endian.

A line's `highest` has its first `inbound` and `outbound` samples in a bill's order, as many as the
90th percentile would need if its month were full. For 31 days at 5 minutes that's 893, so a day
keeps them all. They're in base64 too, each as its bytes in 64 bits and then, in 16, how many
intervals into the period it starts.

These were measured with 1,000 ports and every 5-minute sample of 31 days (slow/full_size.py).

| | Daily summaries | The monthly summary |
|-|-|-|
| Size | 9.5 MB each | 71.7 MB |
| `age`, to make it | 5 s and 58 MB, from a day's 288,000 files | 10 s and 240 MB, from 31 daily ones |
| `bill` | 1 s and 120 MB | 0.2 s and 140 MB |

`bill`, like `totals`, takes about 1.5 s more for each day that's still in files.

## What is proved, and what is only tested

A rule that's *proved* has been shown by the compiler to hold for every input. One that's *tested*
has only been tried on examples. In short, it's proved that adding to a summary keeps its totals and
peaks right, and that a sample is only removed once a saved summary has its fingerprint. It's only
tested that `age` finishes its work, that a table finds every sample, and that the tree survives
kills and power cuts. `stet prove --thorough` checks the proofs, and
`stet test --thorough --scripts` runs the tests.

A summary is *exact* if each port's totals, peaks and any `highest` are right for the samples that
it lists by fingerprint. Each of those must have been delivered for that port, and counted once. A
summary is *stored* once it has been saved to the disk and read back.

### Proved

- **Totals.** Adding a sample to a port, or a day's summary to a month's, gives exactly the totals
  and peaks of the samples in it, in whatever order they came, and changes no other port. If the
  summaries that `age` reads are exact, so is every one that it stores.
- **Bills.** If the summaries that `bill` reads are exact, each percentile, time and rate that it
  gives is right for the samples that it counted. It doesn't matter what order they came in, or
  which summaries they went through. For the same samples, a higher P never gives a lower figure or
  rate. A `highest` is never too short for a P of 95 or more.
- **Replacing a summary.** `age` reads a summary before it replaces it. The new one has all the old
  one's ports and samples, and no lower total or peak. The one exception is a port that has moved
  from a daily summary to a stored monthly one.
- **Removal.** A sample file is only removed if, when it was last read, a stored summary had its
  fingerprint for that port and interval, and peaks and totals that are no lower. If that summary is
  exact, the file's own bytes are in its totals, unless two deliveries share a fingerprint (see
  Limits). A port only leaves a daily summary if a stored monthly one has its samples in the same
  way. No other file is removed but the spares, and only `age` saves a summary.
- **Disputes.** No sample file is removed, and no port leaves a daily summary, while a dispute
  covers it, going by disputes.json as it was read once that day's locks were taken. A `dispute`
  that succeeds has saved it, and only `settle` with its name takes one out.
- **The policy.** `age` doesn't count or remove anything of a day that the policy keeps. It doesn't
  fold a month that the policy keeps, unless that has a monthly summary already. The current day and
  month are never due. `age` starts on each due day that it finds. A dry run saves and removes
  nothing. A policy.json or disputes.json that can't be read is never taken for a default.
- **Missing samples.** A file is only a sample if it has both numbers and a final newline. In
  `totals` and `gaps`, an interval is missing exactly if no sample was counted for it, and a row
  with no samples has `-` for every total and peak. If the summaries that `totals` reads are exact,
  its numbers for a month or a day are right for the samples that it counted.
- **The report** only says `samples` if it read a file for every sample that it counted for that
  port and day, and `daily` if each was in a file or in the day's summary. That holds for each day
  of a row.
- **The interval.** `report`, `totals`, `gaps`, `bill` and `dispute` only print a table if the check
  of `minutes` that `age` makes has passed since they last read a month. What that check decides is
  only tested.
- **Unread output.** The code that holds a lock prints nothing, and no line is left in a buffer when
  a lock is taken.

### Where the proofs stop

- They're about one run and the calls that it makes. They take it that a durable save survives, and
  that the locks keep other runs out.
- They say what may be removed, and not that it will be. That `age` finishes a day is only tested.
- They don't show that a table counts every sample in the files and daily summaries, or that it
  leaves out no row. So it's only tested that a bill's figures and a month's totals are the same
  before and after aging.
- They let a table say less than the tree knows. It's only tested that the report gives the finest
  resolution that's true, and that `totals` has `?` just for a day that's known only as part of its
  month. It's also only tested that `age` keeps all the `highest` samples that a bill can need, so
  that a bill's `?` always comes from an earlier version's summary.
- They end at the values that a row is printed from. Turning those into text is only tested, except
  in the rows of `totals` that have `-` or `?`. So are the report's counts, the column names, the
  disputes that a row names, and reading `--percentile` and its default.

### Checked on every call

A summary has to read back as it was written before anything is removed. One that's read has to have
the right checksum, period and interval. If another program wrote it with wrong totals and the right
checksum, it's believed, unless they don't fit its own peaks and counts.

### Only tested

Only tests cover the formats of the summaries, the policy and the disputes, and the time that a
file's name stands for. The same goes for listing the tree, ports' names, the refusal of a repeated
option, the locks, when a spare is given up, and the messages and exit codes.

The whole program is compared with a plain model, over late, repeated, corrected and unreadable
files, overlapping disputes and changes of policy. That covers all that `age`, `dispute`, `settle`,
`report`, `totals`, `gaps` and `bill` print, their exit codes, and the sample files and summaries
that are left. The model's months have under 20 samples, so bills of fuller ones are checked apart.
The program is also run through simulated kills, power cuts, failing disks and overlapping commands,
and real kills. A disk that's out of entries is only simulated.

## Limits

- A sample that comes again with other numbers is taken for a repeat if its fingerprint is the same,
  a chance of 1 in 4 billion, and neither number is above the summary's peak, which is the month's
  once that's been folded. It's also lost if it lands in the instant between the last read of the
  first delivery and its removal.
- The locks only keep out runs on the same machine.
- Without summaries, nothing checks `minutes`, so it must match the collector before the first
  `age`. If it's changed after that, `age`, `report`, `totals`, `gaps` and `bill` exit with 2 until
  it's put back. `dispute` still records the dispute, but prints no table and exits with 1.
- If both policy.json and disputes.json are lost, `init` starts with no disputes, and doesn't warn
  you. Record them again before `age` runs, or it will remove the detail that they were keeping.
- A running `age` doesn't notice an edit of policy.json. To keep more days at once, stop that run.
- A folded month is rewritten for each day that has late files. With 1,000 ports, one port's late
  year took about two minutes and wrote 26 GB.
- A run that's killed while saving can leave a hidden file whose name ends in `.saving~`, in daily/,
  monthly/ or the top of the tree. The next save of the same file clears it, but if none comes, it
  stays for good and takes an entry. It never holds the only copy of a sample, so it's safe to
  remove whenever no `rollup` command is running on the tree.
- A turn's messages are kept in memory until it ends. That takes about 30 MB for each day on which
  all 288,000 files of 1,000 ports are named.
- A port that has only empty folders in a month has a row of `-` in `bill` and `totals` until `age`
  removes them, and then only if it's named.

## Earlier versions

This version opens the summaries of every earlier one. The rest of this section only matters if an
earlier version has run on your tree.

- **Before `bill` existed,** summaries had no `highest`. If any of a port's samples of a month was
  summarized then, that port's five figures are `?` for that month. Late files, folding and sending
  the samples again don't change that. That version takes a summary that has `highest` for a damaged
  one, and leaves it. Its summaries took as many entries as today's, but fewer bytes: with 1,000
  ports, a day took 1.8 MB and a month 47.9 MB.
- **Before `--percentile` existed,** a folded month kept only what the 95th needs, which is 447
  samples in each direction at 5 minutes. It gives every P from 95 to 99. For 90 to 94, a port's
  five figures are `?` if either direction's lies below the last sample kept, as it does in any
  month that was folded full. Sending the samples again doesn't change that. Daily summaries of that
  time kept every sample, so they give every P, even once this version has folded them. That version
  takes a monthly summary that keeps more for a damaged one, and leaves it.
- An earlier version could save a port such as `*` in disputes.json, which now makes that file
  damaged. It could also use up all the spares. The section "The tree" says how to put both right.
