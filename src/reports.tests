// What `report`, `totals` and `gaps` print.
import server/scenarios { CommandResult, run_command, write_file }
import ./test_tree { age_tree, deliver, expect_table, files_in, move_aside, set_policy, with_tree }

test "a month's totals, peaks and gaps are the same at every level" with scenarios {
  with_tree(() => {
    deliver("2027-02-01/a/0000", 10, 7)
    deliver("2027-02-01/a/1800", 30, 0)
    deliver("2027-02-02/a/0000", 30, 1)
    deliver("2027-02-02/idle/0600", 0, 0)
    for (days, months) in [(99, 99), (27, 99), (0, 99), (0, 0)] {
      set_policy(days, months)
      age_tree()
      expect_table("totals t 2027-02", [
        "a 3 109 70 30 2027-02-01T18:00Z 8 7 2027-02-01T00:00Z",
        "idle 1 111 0 0 2027-02-02T06:00Z 0 0 2027-02-02T06:00Z",
      ])
      expect_table("gaps t 2027-02 --port a", [
        "a 2027-02-01T06:00Z 2027-02-01T18:00Z 2",
        "a 2027-02-02T06:00Z 2027-03-01T00:00Z 107",
      ])
    }

    expect files_in("samples") + files_in("daily") == []
  })
}

test "a silent port has no numbers, and nor has a day that's only in its month" with scenarios {
  with_tree(() => {
    deliver("2027-02-01/a/0000", 10, 7)
    deliver("2027-02-02/b/0000", 1, 1)
    first_day: [Str] = ["a 1 3 10 10 2027-02-01T00:00Z 7 7 2027-02-01T00:00Z", "b 0 4 - - - - - -"]
    expect_table("totals t 2027-02-01", first_day)
    age_tree()
    expect_table("totals t 2027-02-01", first_day)
    expect_table("totals t 2027-02 --port c", ["c 0 112 - - - - - -"])

    set_policy(2, 0)
    age_tree()
    deliver("2027-02-01/a/0600", 1, 1)
    expect_table("totals t 2027-02-01", ["a 2 2 ? ? ? ? ? ?", "b 0 4 - - - - - -"])
    expect_table("gaps t 2027-02-01", [
      "a 2027-02-01T12:00Z 2027-02-02T00:00Z 2",
      "b 2027-02-01T00:00Z 2027-02-02T00:00Z 4",
    ])
  })
}

test "an empty file is a missing sample, and a damaged summary gives no totals" with scenarios {
  with_tree(() => {
    write_file("t/samples/2027-02-01/a/0000", "")
    totals = run_command("totals t 2027-02")
    expect totals.exit_code == 1 and totals.stdout.ends_with("a\t0\t112\t-\t-\t-\t-\t-\t-\n")

    write_file("t/monthly/2027-02.jsonl", "")
    refused = run_command("totals t 2027-02")
    expect refused.exit_code == 2 and refused.stdout == ""
  })
}

test "a month gets no totals while the folder of its summary is gone" with scenarios {
  with_tree(() => {
    deliver("2027-01-10/a/0000", 1, 2)
    age_tree()
    deliver("2027-01-11/a/0000", 4, 8)
    move_aside("monthly")
    expect run_command("totals t 2027-01")
      == CommandResult { exit_code: 2, stderr: "rollup: \"t/monthly\": no such file or folder\n" }
  })
}

test "every table names a folder or a summary that's been moved aside" with scenarios {
  with_tree(() => {
    for day in ["01-10", "02-10", "02-28"] { deliver("2027-{day}/a/0000", 1, 2) }
    age_tree()
    path = each(
      "samples",
      "daily",
      "monthly",
      "samples/2027-02-28",
      "daily/2027-02-10.jsonl",
      "monthly/2027-01.jsonl",
    )

    move_aside(path)
    commands = [
      "report t",
      "totals t 2027-01",
      "totals t 2027-02-10",
      "gaps t 2027-02",
      "bill t 2027-02",
    ]
    for command in commands {
      printed = run_command(command)
      expect printed.stderr.contains("t/{path}")
      expect printed.exit_code == if path.contains("/") { 1 } else { 2 }
    }
  })
}

test "the report has every port's resolution on every day" with scenarios {
  with_tree(() => {
    expect_table("report t", [])
    for day in ["01-30", "01-31", "02-01", "02-02", "02-03", "02-27"] {
      deliver("2027-{day}/a/0000", 1, 2)
    }

    deliver("2027-02-02/b/0000", 1, 2)
    expect run_command("dispute t x --from 2027-02-03 --to 2027-02-04 --port a").exit_code == 0
    age_tree()
    deliver("2027-02-01/a/0600", 1, 2)
    expect_table("report t", [
      "a 2027-01-30 2027-01-31 monthly 2 6 -",
      "a 2027-02-01 2027-02-02 daily 3 5 -",
      "a 2027-02-03 2027-02-03 samples 1 3 x",
      "a 2027-02-04 2027-02-26 missing 0 92 x",
      "a 2027-02-27 2027-02-27 samples 1 3 -",
      "b 2027-01-30 2027-02-01 missing 0 12 -",
      "b 2027-02-02 2027-02-02 daily 1 3 -",
      "b 2027-02-03 2027-02-27 missing 0 100 -",
    ])
    expect_table("report t --from 2027-02-27 --to 2027-02-28", [
      "a 2027-02-27 2027-02-27 samples 1 3 -",
      "a 2027-02-28 2027-02-28 missing 0 4 -",
      "b 2027-02-27 2027-02-28 missing 0 8 -",
    ])
    expect run_command("report t --from 2027-02-02 --to 2027-02-01").exit_code == 2
  })
}

test "the first and last possible days are aged and reported like any others" with scenarios {
  with_tree(() => {
    for at in ["0000-01-01/a/0000", "9999-12-31/a/1800"] { deliver(at, 1, 2) }
    age_tree()
    expect_table("report t", [
      "a 0000-01-01 0000-01-01 monthly 1 3 -",
      "a 0000-01-02 9999-12-30 missing 0 14609692 -",
      "a 9999-12-31 9999-12-31 samples 1 3 -",
    ])
    expect_table("gaps t 9999-12-31 --port b", ["b 9999-12-31T00:00Z 10000-01-01T00:00Z 4"])
  })
}
