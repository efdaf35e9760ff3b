# Reviews

## 2027-01-08, at 116feee
One bug, a hang. No lost sample, wrong total or wrong percentile was found, outside the cases that
are listed for the owner below.

### Bug: a run whose messages wait to be read stops every other run, even the one that reads them
Input: a day on which each of 1,000 ports has one empty file, as after a collector's crash, and a
script that looks up each file that `age` names.

    rollup init tree
    for i in $(seq 1000); do
      mkdir -p tree/samples/2020-12-03/xe-$i; : > tree/samples/2020-12-03/xe-$i/0000
    done
    rollup age tree 2>&1 | while IFS=/ read _ _ day port _; do
      rollup gaps tree $day --port $port
    done

**Right:** 1,000 tables of gaps. Runs are meant to take turns, and README.md only warns of
`flock TREE`. It takes 2 s if the messages go through a file, and the same pipe takes under 1 s with
500 ports.

**Seen:** it printed nothing, and was still stuck when it was killed after 3 minutes. A `dispute`
from another shell hung as well, without a word, and wasn't recorded. Nothing was lost.

A command that only reads does it too. On that tree, while `rollup bill tree 2020-12 2>&1 | sleep 25`
ran, standing in for a pager that's left open, neither `age` nor a `dispute` of another month
finished in 10 s.

### For the owner to decide
Each of these was seen. README.md or NOTES.md already describes 2, 3 and 4.
1. **Should `bill` refuse a changed `minutes`, as `age` does?** In a 5-minute tree that has
   summaries, set it to 1. `age` exits with 2, but a month that's still in files is billed at five
   times its rate, with exit code 0: a sample of 3,000 bytes gave 400 bits a second, and not 80. Only
   `missing` hints at it. By default, last month is still in files when it's billed.
2. **Is `?` with exit code 0 enough for P from 90 to 94,** in a month that was folded before
   `--percentile`? It's NOTES.md's open question. A script that only checks the exit code won't notice.
3. **May aging take a row out of a bill?** A port with only an empty folder has a row of `-` before
   `age`, and none after, though "aging never changes a bill". No figure changes.
4. **A correction with the same fingerprint is removed as a repeat.** `550606 43610` after
   `227871 973473`, below the port's peaks, gave "1 repeated" and exit code 0. You've accepted this.
5. **Should `"ports": ["*"]` in disputes.json be refused?** If it's written by hand, `disputes` lists
   it just like a dispute of all ports, but it covers none, and `age` removed the day's sample.
6. **Should `age` clear a killed save's hidden file?** Kill it as it saves a daily summary, and let
   the month come due before the next run. `daily/.2020-03-01.jsonl.….saving~` then stays, unnamed,
   and takes an entry.

### What was tried
- 300 random histories against a separate model, with months that fill up, many ties, 64-bit
  samples, late and repeated files, disputes, changes of policy and kills. About half began under
  the program from before `--percentile`. Totals and each P from 90 to 99 were compared at each step.
- A kill, EIO, ENOSPC and EDQUOT at each file call of an `age`, in 1,548 runs. The tables never
  changed, and the next run left the same tree. A disk that's really out of entries wasn't tried.
- Two runs of `age`, a `bill`, a `report`, disputes and a collector, all at once.
- Summaries that were cut short, linked or from before `bill`, hard links, a tree inside a tree, odd
  names and contents, the years 0, 1969 and 9999, full or closed output, and bad values of P.
- slow/full_size.py, which matched README.md's figures, and a full month at one sample a minute.
