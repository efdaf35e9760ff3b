// These tests run the real main on a simulated machine.
import json
import shlex
import server/scenarios { CommandResult, read_file, remove_file, run_command, write_file }
import ./test_tree {
  age_tree, deliver, expect_output, expect_refusal, expect_table, files_in, move_aside,
  on_empty_disk, set_policy, with_tree,
}

test "init sets a tree up once, and leaves its samples alone" with scenarios {
  on_empty_disk(() => {
    write_file("t/samples/2026-10-03/a/0000", "1 2\n")
    expect run_command("init t --minutes 7").exit_code == 2
    expect run_command("init t --keep-sample-days 3") == CommandResult {}
    expect run_command("init t")
      == CommandResult { exit_code: 2, stderr: "rollup: t: it's set up already\n" }
    expect (read_file("t/policy.json") else "").contains(`"keep_sample_days": 3`)
    expect read_file("t/samples/2026-10-03/a/0000") == "1 2\n"
  })
}

test "a folder that wasn't set up isn't touched" with scenarios {
  on_empty_disk(() => {
    deliver("2020-01-01/a/0000", 1, 2)
    expect run_command("age t") == CommandResult {
      exit_code: 2,
      stderr: "rollup: t: it has no policy.json, so run `rollup init`\n",
    }
  })
}

test "a disputed port keeps its samples until the dispute is settled" with scenarios {
  with_tree(() => {
    for at in ["09/a", "10/a", "10/b", "11/a", "12/a"] { deliver("2027-01-{at}/0000", 1, 2) }
    expect run_command("dispute t inv-7 --from 2027-01-10 --to 2027-01-11 --port a").exit_code == 0
    expect_output("disputes t", ["name\tfrom\tto\tport", "inv-7\t2027-01-10\t2027-01-11\ta"])
    age_tree()
    expect files_in("samples") == ["2027-01-10/a/0000", "2027-01-11/a/0000"]

    expect_output("settle t inv-7", [])
    age_tree()
    expect files_in("samples") == []
  })
}

test "a dispute keeps a daily summary and its late files out of the month" with scenarios {
  with_tree(() => {
    for at in ["10/a", "10/b", "11/a"] { deliver("2027-02-{at}/0000", 1, 2) }
    age_tree()
    before = read_file("t/daily/2027-02-10.jsonl") else panic("the day was aged")
    expect run_command("dispute t x --from 2027-02-10 --to 2027-02-10 --port a").exit_code == 0
    deliver("2027-02-10/a/0600", 1, 2)
    set_policy(2, 0)
    age_tree()
    expect files_in("samples") == ["2027-02-10/a/0600"]
    expect files_in("daily") == ["2027-02-10.jsonl"]
    expect (read_file("t/daily/2027-02-10.jsonl") else "").lines()[1..] == before.lines()[1..2]
  })
}

test "nothing is aged while the disputes can't be read" with scenarios {
  with_tree(() => {
    deliver("2027-02-10/a/0000", 1, 2)
    if each(true, false) {
      remove_file("t/disputes.json")
    } else {
      write_file("t/disputes.json", "\{}")
    }

    expect run_command("age t").exit_code == 1
    expect files_in("samples") == ["2027-02-10/a/0000"]
  })
}

test "nothing is aged while the policy can't be read" with scenarios {
  policy = each(
    "",
    `{"minutes":360}`,
    `{"minutes":360,"keep_sample_days":-1,"keep_daily_months":1}`,
    `{"minutes":360,"keep_samples_days":99,"keep_daily_months":1}`,
  )

  with_tree(() => {
    deliver("2020-02-10/a/0000", 1, 2)
    write_file("t/policy.json", policy)
    aged = run_command("age t")
    expect aged.exit_code == 2 and aged.stderr.starts_with("rollup: t/policy.json: ")
    expect files_in("samples") == ["2020-02-10/a/0000"]
  })
}

test "a dispute that makes no sense is refused" with scenarios {
  with_tree(() => {
    expect run_command("dispute t x --from 2027-02-10 --to 2027-02-09").exit_code == 2
    expect run_command("dispute t x,y --from 2027-02-10 --to 2027-02-10").exit_code == 2
    expect run_command("settle t x").stderr
      == "rollup: t/disputes.json: no open dispute has that name\n"
    expect_output("disputes t", ["name\tfrom\tto\tport"])
  })
}

test "a dispute with two ranges is refused, and not cut down to the last" with scenarios {
  with_tree(() => {
    ranges = "--from 2020-03-01 --to 2020-03-01 --from 2020-03-05 --to 2020-03-05"
    expect_refusal("dispute t inv-19 {ranges}", "--from")
    expect_table("disputes t", [])
  })
}

// A command, an option of it that takes one value, and two values that it could have.
const single_options: List<(Text, Text, Text, Text)> = [
  ("init u", "--minutes", "5", "15"),
  ("init u", "--keep-sample-days", "62", "1"),
  ("init u", "--keep-daily-months", "12", "1"),
  ("dispute t x --to 2020-03-05", "--from", "2020-03-01", "2020-03-05"),
  ("dispute t x --from 2020-03-01", "--to", "2020-03-05", "2020-03-01"),
  ("report t", "--from", "2020-03-01", "2020-03-05"),
  ("report t", "--to", "2020-03-05", "2020-03-01"),
  ("bill t 2020-03", "--percentile", "90", "95"),
]

test "an option that takes one value is refused the second time, even if it's the same"
    with scenarios {
  (command, option, first, other) = single_options[each(0..single_options.size)]
  with_tree(() => {
    for second in [" {first}", " {other}", "={other}"] {
      expect_refusal("{command} {option} {first} {option}{second}", "{option} was given twice")
    }

    expect run_command("{command} {option} {first}").exit_code == 0
  })
}

test "--port and --dry-run can be repeated" with scenarios {
  with_tree(() => {
    deliver("2027-02-10/a/0000", 1, 2)
    expect_output("age t --dry-run --dry-run", [
      "2027-02-10 -> daily/2027-02-10.jsonl: 1 new, 0 repeated",
    ])
    expect_table("report t --port a --port a", ["a 2027-02-10 2027-02-10 samples 1 3 -"])
  })
}

test "the * that stands for all ports in a list isn't taken for a port's name" with scenarios {
  with_tree(() => {
    expect run_command("dispute t x --from 2027-02-10 --to 2027-02-10 --port '*'").exit_code == 2
    expect_table("disputes t", [])
  })
}

fn write_dispute(ports: List<Text>) {
  dispute = `"name": "x", "from": "2027-02-10", "to": "2027-02-10", "ports": ` + json.encode(ports)
  write_file("t/disputes.json", "\{\"open\": [\{{dispute}}]}")
}

test "a * that's written in disputes.json stops aging until it's put right" with scenarios {
  with_tree(() => {
    deliver("2027-02-10/a/0000", 1, 2)
    write_dispute(["*"])
    aged = run_command("age t")
    expect aged.exit_code == 1 and aged.stdout == "" and aged.stderr.contains("t/disputes.json")
    write_dispute([])
    expect_output("age t", [])
    expect_table("report t", ["a 2027-02-10 2027-02-10 samples 1 3 x"])
  })
}

const name_parts: List<Text> = ["", "a", "ü", " ", "*", "/", ".", "\t", "\r", "\n", "lost+found"]

test "--port takes just the names that samples can have, and keeps their files" with scenarios {
  port = name_parts[each(0..name_parts.size)] + name_parts[each(0..name_parts.size)]
  option = shlex.join(["--port", port])
  with_tree(() => {
    if not port.contains("/") and port is not "" | "." | ".." {
      deliver("2027-02-10/{port}/0000", 1, 2)
    }

    files = files_in("samples")
    is_port = run_command("report t").stdout.lines().size > 1
    dispute = "dispute t x --from 2027-02-10 --to 2027-02-10"
    for command in [dispute, "report t", "totals t 2027-02", "gaps t 2027-02", "bill t 2027-02"] {
      expect run_command("{command} {option}").exit_code == if is_port { 0 } else { 2 }
    }

    expect not run_command("disputes t").stdout.ends_with("\t*\n")
    expect run_command("age t").stdout == "" and files_in("samples") == files
  })
}

// What each command exits with while the disputes are damaged.
const readers_of_disputes: List<(Text, Int)> = [
  ("age t", 1),
  ("age t --dry-run", 1),
  ("dispute t y --from 2027-02-11 --to 2027-02-11", 2),
  ("settle t x", 2),
  ("disputes t", 2),
  ("report t", 2),
  ("totals t 2027-02", 2),
  ("gaps t 2027-02", 2),
  ("bill t 2027-02", 2),
]

test "a port in disputes.json keeps its files, or else every command finds damage" with scenarios {
  port = name_parts[each(0..name_parts.size)] + name_parts[each(0..name_parts.size)]
  with_tree(() => {
    is_port = run_command(shlex.join(["report", "t", "--port", port])).exit_code == 0
    sample = if is_port { "2027-02-10/{port}/0000" } else { "2027-02-10/c/0000" }
    deliver(sample, 1, 2)
    write_dispute(["b", port])
    for (command, exit_code) in readers_of_disputes {
      ran = run_command(command)
      expect ran.exit_code == if is_port { 0 } else { exit_code }
      if not is_port {
        expect ran.stdout == "" and ran.stderr.contains("t/disputes.json")
      }
    }

    expect files_in("samples") == [sample]
  })
}

test "a month's totals, peaks and gaps are the same at every level" with scenarios {
  with_tree(() => {
    deliver("2027-02-01/a/0000", 10, 7)
    deliver("2027-02-01/a/1800", 30, 0)
    deliver("2027-02-02/a/0000", 30, 1)
    deliver("2027-02-02/idle/0600", 0, 0)
    for (days, months) in [(99, 99), (27, 99), (0, 99), (0, 0)] {
      set_policy(days, months)
      age_tree()
      expect_table("totals t 2027-02", [
        "a 3 109 70 30 2027-02-01T18:00Z 8 7 2027-02-01T00:00Z",
        "idle 1 111 0 0 2027-02-02T06:00Z 0 0 2027-02-02T06:00Z",
      ])
      expect_table("gaps t 2027-02 --port a", [
        "a 2027-02-01T06:00Z 2027-02-01T18:00Z 2",
        "a 2027-02-02T06:00Z 2027-03-01T00:00Z 107",
      ])
    }

    expect files_in("samples") + files_in("daily") == []
  })
}

test "a silent port has no numbers, and nor has a day that's only in its month" with scenarios {
  with_tree(() => {
    deliver("2027-02-01/a/0000", 10, 7)
    deliver("2027-02-02/b/0000", 1, 1)
    first_day: [Str] = ["a 1 3 10 10 2027-02-01T00:00Z 7 7 2027-02-01T00:00Z", "b 0 4 - - - - - -"]
    expect_table("totals t 2027-02-01", first_day)
    age_tree()
    expect_table("totals t 2027-02-01", first_day)
    expect_table("totals t 2027-02 --port c", ["c 0 112 - - - - - -"])

    set_policy(2, 0)
    age_tree()
    deliver("2027-02-01/a/0600", 1, 1)
    expect_table("totals t 2027-02-01", ["a 2 2 ? ? ? ? ? ?", "b 0 4 - - - - - -"])
    expect_table("gaps t 2027-02-01", [
      "a 2027-02-01T12:00Z 2027-02-02T00:00Z 2",
      "b 2027-02-01T00:00Z 2027-02-02T00:00Z 4",
    ])
  })
}

test "an empty file is a missing sample, and a damaged summary gives no totals" with scenarios {
  with_tree(() => {
    write_file("t/samples/2027-02-01/a/0000", "")
    totals = run_command("totals t 2027-02")
    expect totals.exit_code == 1 and totals.stdout.ends_with("a\t0\t112\t-\t-\t-\t-\t-\t-\n")

    write_file("t/monthly/2027-02.jsonl", "")
    refused = run_command("totals t 2027-02")
    expect refused.exit_code == 2 and refused.stdout == ""
  })
}

test "a month gets no totals while the folder of its summary is gone" with scenarios {
  with_tree(() => {
    deliver("2027-01-10/a/0000", 1, 2)
    age_tree()
    deliver("2027-01-11/a/0000", 4, 8)
    move_aside("monthly")
    expect run_command("totals t 2027-01")
      == CommandResult { exit_code: 2, stderr: "rollup: \"t/monthly\": no such file or folder\n" }
  })
}

test "every table names a folder or a summary that's been moved aside" with scenarios {
  with_tree(() => {
    for day in ["01-10", "02-10", "02-28"] { deliver("2027-{day}/a/0000", 1, 2) }
    age_tree()
    path = each(
      "samples",
      "daily",
      "monthly",
      "samples/2027-02-28",
      "daily/2027-02-10.jsonl",
      "monthly/2027-01.jsonl",
    )

    move_aside(path)
    commands = [
      "report t",
      "totals t 2027-01",
      "totals t 2027-02-10",
      "gaps t 2027-02",
      "bill t 2027-02",
    ]
    for command in commands {
      printed = run_command(command)
      expect printed.stderr.contains("t/{path}")
      expect printed.exit_code == if path.contains("/") { 1 } else { 2 }
    }
  })
}

test "the report has every port's resolution on every day" with scenarios {
  with_tree(() => {
    expect_table("report t", [])
    for day in ["01-30", "01-31", "02-01", "02-02", "02-03", "02-27"] {
      deliver("2027-{day}/a/0000", 1, 2)
    }

    deliver("2027-02-02/b/0000", 1, 2)
    expect run_command("dispute t x --from 2027-02-03 --to 2027-02-04 --port a").exit_code == 0
    age_tree()
    deliver("2027-02-01/a/0600", 1, 2)
    expect_table("report t", [
      "a 2027-01-30 2027-01-31 monthly 2 6 -",
      "a 2027-02-01 2027-02-02 daily 3 5 -",
      "a 2027-02-03 2027-02-03 samples 1 3 x",
      "a 2027-02-04 2027-02-26 missing 0 92 x",
      "a 2027-02-27 2027-02-27 samples 1 3 -",
      "b 2027-01-30 2027-02-01 missing 0 12 -",
      "b 2027-02-02 2027-02-02 daily 1 3 -",
      "b 2027-02-03 2027-02-27 missing 0 100 -",
    ])
    expect_table("report t --from 2027-02-27 --to 2027-02-28", [
      "a 2027-02-27 2027-02-27 samples 1 3 -",
      "a 2027-02-28 2027-02-28 missing 0 4 -",
      "b 2027-02-27 2027-02-28 missing 0 8 -",
    ])
    expect run_command("report t --from 2027-02-02 --to 2027-02-01").exit_code == 2
  })
}

test "a new dispute shows what detail is left for it" with scenarios {
  with_tree(() => {
    deliver("2027-01-10/a/0000", 1, 2)
    age_tree()
    expect_table("dispute t x --from 2027-01-10 --to 2027-01-10 --port a --port typo", [
      "a 2027-01-10 2027-01-10 monthly 1 3 x",
      "typo 2027-01-10 2027-01-10 missing 0 4 x",
    ])
  })
}

test "the first and last possible days are aged and reported like any others" with scenarios {
  with_tree(() => {
    for at in ["0000-01-01/a/0000", "9999-12-31/a/1800"] { deliver(at, 1, 2) }
    age_tree()
    expect_table("report t", [
      "a 0000-01-01 0000-01-01 monthly 1 3 -",
      "a 0000-01-02 9999-12-30 missing 0 14609692 -",
      "a 9999-12-31 9999-12-31 samples 1 3 -",
    ])
    expect_table("gaps t 9999-12-31 --port b", ["b 9999-12-31T00:00Z 10000-01-01T00:00Z 4"])
  })
}
