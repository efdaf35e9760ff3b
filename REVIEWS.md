# Reviews

## 2027-01-08, at 116feee
One bug, a hang. No lost sample, wrong total or wrong percentile was found, outside the cases that
are listed for the owner below.

### Bug: a run whose messages wait to be read stops every other run, even the one that reads them
Input: a day on which each of 1,000 ports has one empty file, as after a collector's crash, and a
script that looks up each file that `age` names.

    rollup init tree
    for i in $(seq 1000); do
      mkdir -p tree/samples/2020-12-03/xe-$i; : > tree/samples/2020-12-03/xe-$i/0000
    done
    rollup age tree 2>&1 | while IFS=/ read _ _ day port _; do
      rollup gaps tree $day --port $port
    done

**Right:** 1,000 tables of gaps. Runs are meant to take turns, and README.md only warns of
`flock TREE`. It takes 2 s if the messages go through a file, and the same pipe takes under 1 s with
500 ports.

**Seen:** it printed nothing, and was still stuck when it was killed after 3 minutes. A `dispute`
from another shell hung as well, without a word, and wasn't recorded. Nothing was lost.

A command that only reads does it too. On that tree, while `rollup bill tree 2020-12 2>&1 | sleep 25`
ran, standing in for a pager that's left open, neither `age` nor a `dispute` of another month
finished in 10 s.

### For the owner to decide
Each of these was seen. README.md or NOTES.md already describes 2, 3 and 4.
1. **Should `bill` refuse a changed `minutes`, as `age` does?** In a 5-minute tree that has
   summaries, set it to 1. `age` exits with 2, but a month that's still in files is billed at five
   times its rate, with exit code 0: a sample of 3,000 bytes gave 400 bits a second, and not 80. Only
   `missing` hints at it. By default, last month is still in files when it's billed.
2. **Is `?` with exit code 0 enough for P from 90 to 94,** in a month that was folded before
   `--percentile`? It's NOTES.md's open question. A script that only checks the exit code won't notice.
3. **May aging take a row out of a bill?** A port with only an empty folder has a row of `-` before
   `age`, and none after, though "aging never changes a bill". No figure changes.
4. **A correction with the same fingerprint is removed as a repeat.** `550606 43610` after
   `227871 973473`, below the port's peaks, gave "1 repeated" and exit code 0. You've accepted this.
5. **Should `"ports": ["*"]` in disputes.json be refused?** If it's written by hand, `disputes` lists
   it just like a dispute of all ports, but it covers none, and `age` removed the day's sample.
6. **Should `age` clear a killed save's hidden file?** Kill it as it saves a daily summary, and let
   the month come due before the next run. `daily/.2020-03-01.jsonl.….saving~` then stays, unnamed,
   and takes an entry.

### What was tried
- 300 random histories against a separate model, with months that fill up, many ties, 64-bit
  samples, late and repeated files, disputes, changes of policy and kills. About half began under
  the program from before `--percentile`. Totals and each P from 90 to 99 were compared at each step.
- A kill, EIO, ENOSPC and EDQUOT at each file call of an `age`, in 1,548 runs. The tables never
  changed, and the next run left the same tree. A disk that's really out of entries wasn't tried.
- Two runs of `age`, a `bill`, a `report`, disputes and a collector, all at once.
- Summaries that were cut short, linked or from before `bill`, hard links, a tree inside a tree, odd
  names and contents, the years 0, 1969 and 9999, full or closed output, and bad values of P.
- slow/full_size.py, which matched README.md's figures, and a full month at one sample a minute.

## 2027-01-08, again, at cf36b32
The code is that of the review above, so its hang and its six points stand. This one looked
elsewhere, and found two more bugs. Neither loses a sample or changes a figure.

### Bug: on a disk that's out of entries, a long dispute uses up the spares, and `age` is then stuck
Input: one port is disputed for four months that are in daily summaries. The disk runs out of
entries, and the operator shortens `keep_daily_months` to make room.

    rollup init tree --keep-daily-months 999
    put() { mkdir -p tree/samples/$1/$2; echo '1 2' > tree/samples/$1/$2/0000; }
    for m in 01 02 03 04; do put 2020-$m-01 xe-1; put 2020-$m-01 xe-2; done
    rollup age tree
    rollup dispute tree invoice-17 --from 2020-01-01 --to 2020-04-30 --port xe-1
    for i in $(seq 1000); do put 2020-10-01 xe-$i; done
    sed -i s/999/12/ tree/policy.json
    # From here on, the disk holds no more entries than it has now.
    rollup age tree

The limit was imitated, since no disk can be mounted here: a ptrace wrapper gave the built program
ENOSPC for any new file while the tree had as many entries as before. Nothing else wrote to it.

**Right:** 2020-10-01 is due and undisputed, so it's aged, which frees 2,000 entries. A lack of
entries is what SPEC.md is about, and README.md says that the spares are there for it. That's what
happens with three disputed months, or none.

**Seen:** `age` said "the disk is full" for 2020-04-01 and 2020-10-01, and exited with 1. It had
freed nothing, and all four spares were gone. The next `age` failed in the same way, and `settle` and
a new `dispute` both exited with 2. It only went on once an entry was freed from outside.

### Bug: one port's late year takes two minutes, and writes 26 GB
Input: twelve folded months of 1,000 ports with every 5-minute sample, 0.84 GB in all. Another
port's files for that year are then delivered, as from a collector's old archive, and `age` is run.

**Right:** seconds. `report` reads all of those 105,120 files and the summaries in 4 s, and `age`
takes 5 s and writes 0.84 GB if each of the twelve months has late files on just one day.

**Seen:** the release build took 119 s and wrote 25.8 GB. With only one late file a day, 365 in all,
it took 128 s and wrote as much. With one empty file a day, which is never removed, an `age` that
had nothing to do took 30 s.

### For the owner to decide
Each of these was seen.
1. **Should `dispute` refuse a second `--from` or `--to`?** `--port` can be repeated, so two ranges
   look allowed. `--from 2020-03-01 --to 2020-03-01 --from 2020-03-05 --to 2020-03-05` exits with 0
   and records just the last, as its table shows. `age` then removed the sample of March 1st.
2. **Should `init` check `--minutes` against the samples that are there?** With 15-minute samples and
   the default of 5, `age` exits with 0, and 9,000 bytes are billed as 240 bits a second, and not 80.
   With 1-minute ones it names four in five, but removes the fifth. Either way, `minutes` can't be
   put right after that first `age`.
3. **Should `init` refuse a tree that has summaries but no disputes.json?** If both JSON files are
   lost, `age` says to run `init`. That saves an empty list of disputes without a word, and the next
   `age` removed a disputed sample.
4. **Should a running `age` notice an edit of policy.json,** as it does a new dispute? While one
   waited for its first turn, `keep_sample_days` was raised to 9999 and `--dry-run` showed nothing
   due. The waiting run still removed the samples of both days.

### What was tried
- `age`, `init`, `dispute` and `settle` with few or no entries left, imitated as above.
- 216 random histories against a separate model of `report`, and of a day's `gaps` and `totals`, at
  all 36 allowed intervals, over a leap day, a new year and Germany's clock changes. Each `age` was
  compared with its dry run. All agreed. `TZ` changes neither what's due nor a bill.
- EIO, EACCES, EMFILE and EINTR at each file call of `bill`, `totals`, `gaps`, `report`, `dispute`,
  `settle` and `init`, and a kill at each of the last three's, in 6,005 runs. None gave a wrong table
  with exit code 0, or damaged the disputes. A `dispute` or `settle` that meets a disk error after
  its save exits with 2, though it has taken effect.
- SIGTERM, SIGINT and SIGHUP during removal, 3,000 ports with 16 open files allowed, a limit on file
  size, a sample that's half written, and a month at 1 minute with every other sample missing.
- 43 odd names of ports, some not UTF-8, through `--port`, a dispute and a fold. Near misses of
  dates as folders, and missing, null, doubled or huge fields in the policy and the disputes.
