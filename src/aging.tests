// What `age` summarizes, removes and leaves.
import file_details
import server/scenarios {
  CommandResult, main_host, read_file, remove_file, run_command, write_file,
}
import ./test_tree {
  age_tree, deliver, expect_output, expect_refusal, expect_table, files_in, has_folder, set_policy,
  snapshot, with_tree,
}

test "an old day becomes one file, and its folders go" with scenarios {
  with_tree(() => {
    for at in ["2027-02-26/a/0000", "2027-02-26/b/0600", "2027-02-27/a/0000"] { deliver(at, 1, 2) }
    expect_output("age t", ["2027-02-26 -> daily/2027-02-26.jsonl: 2 new, 0 repeated"])
    expect files_in("daily") == ["2027-02-26.jsonl"]
    expect files_in("samples") == ["2027-02-27/a/0000"]
    expect not has_folder("samples/2027-02-26")
    expect_output("age t", [])
  })
}

test "a late file is folded in, a repeat is removed, and a correction is kept" with scenarios {
  with_tree(() => {
    for name in ["0000", "0600"] { deliver("2027-02-10/a/{name}", 1, 2) }
    age_tree()
    deliver("2027-02-10/a/0000", 1, 2)
    deliver("2027-02-10/a/0600", 1, 3)
    deliver("2027-02-10/a/1200", 5, 6)
    expect run_command("age t") == CommandResult {
      exit_code: 1,
      stdout: "2027-02-10 -> daily/2027-02-10.jsonl: 1 new, 1 repeated\n",
      stderr: "rollup: t/samples/2027-02-10/a/0600: "
        + "other numbers were counted for this interval\n",
    }

    expect files_in("samples") == ["2027-02-10/a/0600"]
  })
}

test "a file is kept if the summary has its fingerprint and not its bytes" with scenarios {
  with_tree(() => {
    // A busy day beside it raises the month's peak, but not that of the day's summary.
    if each(false, true) { deliver("2027-02-09/a/0000", 9_000_000_000, 2) }
    deliver("2027-02-10/a/0000", 1, 2)
    age_tree()
    deliver("2027-02-10/a/0000", 7_976_584_768, 2)
    complaint =
      "rollup: t/samples/2027-02-10/a/0000: other numbers were counted for this interval\n"
    expect run_command("age t") == CommandResult { exit_code: 1, stderr: complaint }
    expect run_command("totals t 2027-02").stderr == complaint
    expect files_in("samples") == ["2027-02-10/a/0000"]
  })
}

test "what isn't a sample is named and left, and the rest is aged" with scenarios {
  with_tree(() => {
    strays: List<Text> = [
      "2027-02-10/a/.0600.part",
      "2027-02-10/a/1200",
      "2027-02-10/a/1800/inside",
      "2027-02-10/file",
      "2027-02-10/tab\tbed/0000",
      "2027-02-11",
      "old/a/0000",
    ]

    for at in strays { write_file("t/samples/{at}", "") }
    deliver("2027-02-10/a/0000", 1, 2)
    aged = run_command("age t")
    expect aged.exit_code == 1 and aged.stderr.lines().size == strays.size
    expect files_in("samples") == strays
    expect files_in("daily") == ["2027-02-10.jsonl"]
  })
}

test "a damaged summary isn't replaced, and its day's files stay" with scenarios {
  with_tree(() => {
    write_file("t/daily/2027-02-10.jsonl", "")
    for day in ["10", "11"] { deliver("2027-02-{day}/a/0000", 1, 2) }
    expect run_command("age t").stderr
      == "rollup: 2027-02-10 wasn't finished: t/daily/2027-02-10.jsonl: "
        + "it has no summary's header\n"
    expect files_in("samples") == ["2027-02-10/a/0000"]
    expect read_file("t/daily/2027-02-10.jsonl") == ""
  })
}

test "a file that may not be read is named and kept, and nothing takes its place" with scenarios {
  with_tree(() => {
    deliver("2027-02-10/a/0000", 1, 2)
    age_tree()
    deliver("2027-02-10/a/0600", 4, 8)
    denied = each("t/samples/2027-02-10/a/0600", "t/daily/2027-02-10.jsonl", "t/disputes.json")
    before = snapshot()
    main_host().edit_disk(disk => disk.denied = [denied])
    aged = run_command("age t")
    expect aged.exit_code == 1 and aged.stdout == "" and aged.stderr.contains(denied)
    expect snapshot() == before
  })
}

test "a delivery that's under way under a hidden name is passed over" with scenarios {
  with_tree(() => {
    hidden: List<Text> = ["2027-02-28/.b/0000", "2027-02-28/a/.0600"]
    for at in hidden + ["2027-02-28/a/0000"] { deliver(at, 1, 2) }
    expect_table("report t", ["a 2027-02-28 2027-02-28 samples 1 3 -"])
    set_policy(0, 1)
    expect run_command("age t").stderr.lines().size == 1
    expect files_in("samples") == hidden
  })
}

test "a port's folder that can't be opened stops a table, and not the other ports' aging"
    with scenarios {
  with_tree(() => {
    for port in ["a", "b"] { deliver("2027-02-10/{port}/0000", 1, 2) }
    main_host().run_function(() => file_details.chmod("t/samples/2027-02-10/a", 0))
    reason = "\"t/samples/2027-02-10/a\": access is denied\n"
    expect_refusal("totals t 2027-02", reason)

    // It's named when it can't be read, and again when it can't be synced.
    expect run_command("age t") == CommandResult {
      exit_code: 1,
      stdout: "2027-02-10 -> daily/2027-02-10.jsonl: 1 new, 0 repeated\n",
      stderr: "rollup: {reason}rollup: 2027-02-10 wasn't finished: {reason}",
    }

    expect files_in("samples") == ["2027-02-10/a/0000"]
  })
}

test "an old month takes in its daily summaries and its late files" with scenarios {
  with_tree(() => {
    for day in ["01-31", "02-01", "02-02"] { deliver("2027-{day}/a/0000", 1, 2) }
    set_policy(2, 2)
    age_tree()
    expect files_in("daily").size == 3

    for name in ["0000", "0600"] { deliver("2027-02-01/a/{name}", 1, 2) }
    set_policy(2, 0)
    expect_output("age t", [
      "2027-01-31 -> monthly/2027-01.jsonl: 1 new, 0 repeated",
      "2027-02-01 -> monthly/2027-02.jsonl: 2 new, 1 repeated",
      "2027-02-02 -> monthly/2027-02.jsonl: 1 new, 0 repeated",
    ])

    for name in ["0600", "1200"] { deliver("2027-02-01/a/{name}", 1, 2) }
    set_policy(2, 12)
    expect_output("age t", ["2027-02-01 -> monthly/2027-02.jsonl: 1 new, 1 repeated"])
    expect files_in("daily") == [] and files_in("samples") == []
    expect files_in("monthly") == ["2027-01.jsonl", "2027-02.jsonl"]
  })
}

test "of a restored daily summary, only a port that clashes with the month is kept" with scenarios {
  with_tree(() => {
    for at in ["a/0000", "a/0600", "b/0000"] { deliver("2027-02-10/{at}", 1, 2) }
    age_tree()
    backup = read_file("t/daily/2027-02-10.jsonl") else panic("the day was aged")
    remove_file("t/daily/2027-02-10.jsonl")
    deliver("2027-02-10/a/0000", 1, 2)
    set_policy(2, 0)
    age_tree()

    write_file("t/daily/2027-02-10.jsonl", backup)
    expect run_command("age t") == CommandResult {
      exit_code: 1,
      stdout: "2027-02-10 -> monthly/2027-02.jsonl: 1 new, 0 repeated\n",
      stderr: "rollup: t/daily/2027-02-10.jsonl: "
        + "its samples of a clash with those in the monthly summary\n",
    }

    expect (read_file("t/daily/2027-02-10.jsonl") else "").lines()[1..] == backup.lines()[1..2]

    // The line that clashes is left out, so it can't make the day look finer than its month.
    report = run_command("report t --port a")
    expect report.exit_code == 1 and report.stderr.contains("its samples of a clash")
    expect report.stdout.lines()[1..] == ["a\t2027-02-10\t2027-02-10\tmonthly\t1\t3\t-"]
  })
}

test "a dry run says what a real one does, and changes nothing" with scenarios {
  with_tree(() => {
    deliver("2027-02-10/a/0000", 1, 2)
    age_tree()
    for at in ["10/a/0000", "10/a/0600", "11/a/0000"] { deliver("2027-02-{at}", 1, 2) }
    set_policy(2, 0)
    before = snapshot()
    planned = run_command("age t --dry-run")
    expect snapshot() == before
    expect planned.stdout.lines().size == 2 and run_command("age t") == planned
  })
}
