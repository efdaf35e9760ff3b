// Setting a tree up, reading the command line, and the commands one after another.
import server/scenarios { CommandResult, read_file, run_command, write_file }
import ./test_tree {
  deliver, expect_output, expect_refusal, expect_table, files_in, on_empty_disk, output_of,
  snapshot, table_of, text_of, with_tree,
}

test "init sets a tree up once, and leaves its samples alone" with scenarios {
  on_empty_disk(() => {
    write_file("t/samples/2026-10-03/a/0000", "1 2\n")
    expect run_command("init t --minutes 7").exit_code == 2
    expect run_command("init t --keep-sample-days 3") == CommandResult {}
    expect run_command("init t")
      == CommandResult { exit_code: 2, stderr: "rollup: t: it's set up already\n" }
    expect (read_file("t/policy.json") else "").contains(`"keep_sample_days": 3`)
    expect read_file("t/samples/2026-10-03/a/0000") == "1 2\n"
  })
}

test "a folder that wasn't set up isn't touched" with scenarios {
  on_empty_disk(() => {
    deliver("2020-01-01/a/0000", 1, 2)
    expect run_command("age t") == CommandResult {
      exit_code: 2,
      stderr: "rollup: t: it has no policy.json, so run `rollup init`\n",
    }
  })
}

test "nothing is aged while the policy can't be read" with scenarios {
  policy = each(
    "",
    `{"minutes":360}`,
    `{"minutes":360,"keep_sample_days":-1,"keep_daily_months":1}`,
    `{"minutes":360,"keep_samples_days":99,"keep_daily_months":1}`,
  )

  with_tree(() => {
    deliver("2020-02-10/a/0000", 1, 2)
    write_file("t/policy.json", policy)
    aged = run_command("age t")
    expect aged.exit_code == 2 and aged.stderr.starts_with("rollup: t/policy.json: ")
    expect files_in("samples") == ["2020-02-10/a/0000"]
  })
}

test "a dispute with two ranges is refused, and not cut down to the last" with scenarios {
  with_tree(() => {
    ranges = "--from 2020-03-01 --to 2020-03-01 --from 2020-03-05 --to 2020-03-05"
    expect_refusal("dispute t inv-19 {ranges}", "--from")
    expect_table("disputes t", [])
  })
}

// A command, an option of it that takes one value, and two values that it could have.
const single_options: List<(Text, Text, Text, Text)> = [
  ("init u", "--minutes", "5", "15"),
  ("init u", "--keep-sample-days", "62", "1"),
  ("init u", "--keep-daily-months", "12", "1"),
  ("dispute t x --to 2020-03-05", "--from", "2020-03-01", "2020-03-05"),
  ("dispute t x --from 2020-03-01", "--to", "2020-03-05", "2020-03-01"),
  ("report t", "--from", "2020-03-01", "2020-03-05"),
  ("report t", "--to", "2020-03-05", "2020-03-01"),
  ("bill t 2020-03", "--percentile", "90", "95"),
]

test "an option that takes one value is refused the second time, even if it's the same"
    with scenarios {
  (command, option, first, other) = single_options[each(0..single_options.size)]
  with_tree(() => {
    for second in [" {first}", " {other}", "={other}"] {
      expect_refusal("{command} {option} {first} {option}{second}", "{option} was given twice")
    }

    expect run_command("{command} {option} {first}").exit_code == 0
  })
}

test "--port and --dry-run can be repeated" with scenarios {
  with_tree(() => {
    deliver("2027-02-10/a/0000", 1, 2)
    expect_output("age t --dry-run --dry-run", [
      "2027-02-10 -> daily/2027-02-10.jsonl: 1 new, 0 repeated",
    ])
    expect_table("report t --port a --port a", ["a 2027-02-10 2027-02-10 samples 1 3 -"])
  })
}

test "a month goes through a dispute, a fold, a late file and a correction" with scenarios {
  on_empty_disk(() => {
    deliver("2020-03-01/xe-1/0000", 10, 7)
    deliver("2020-03-01/xe-1/1800", 30, 0)
    deliver("2020-03-02/xe-1/0000", 30, 1)
    deliver("2020-03-02/xe-2/0600", 0, 0)
    expect_output("init t --minutes 360", [])
    expect output_of("dispute t inv-21 --from 2020-03-02 --to 2020-03-03 --port xe-2") == table_of([
      "port from to resolution samples missing disputes",
      "xe-2 2020-03-02 2020-03-02 samples 1 3 inv-21",
      "xe-2 2020-03-03 2020-03-03 missing 0 4 inv-21",
    ])
    expect_output("age t", [
      "2020-03-01 -> monthly/2020-03.jsonl: 2 new, 0 repeated",
      "2020-03-02 -> monthly/2020-03.jsonl: 1 new, 0 repeated",
    ])
    expect_table("totals t 2020-03-02", [
      "xe-1 1 3 ? ? ? ? ? ?",
      "xe-2 1 3 0 0 2020-03-02T06:00Z 0 0 2020-03-02T06:00Z",
    ])
    expect_output("settle t inv-21", [])

    deliver("2020-03-01/xe-1/0000", 10, 7)
    deliver("2020-03-01/xe-1/0600", 5, 9)
    deliver("2020-03-01/xe-1/1800", 31, 0)
    stderr =
      "rollup: t/samples/2020-03-01/xe-1/1800: other numbers were counted for this interval\n"
    planned = text_of([
      "2020-03-01 -> monthly/2020-03.jsonl: 1 new, 1 repeated",
      "2020-03-02 -> monthly/2020-03.jsonl: 1 new, 0 repeated",
    ])
    before = snapshot()
    expect run_command("age t --dry-run") == CommandResult { exit_code: 1, stdout: planned, stderr }
    expect snapshot() == before

    totals = table_of([
      "port samples missing in_bytes in_peak in_peak_at out_bytes out_peak out_peak_at",
      "xe-1 4 120 75 30 2020-03-01T18:00Z 17 9 2020-03-01T06:00Z",
      "xe-9 0 124 - - - - - -",
    ])
    expect run_command("totals t 2020-03 --port xe-9 --port xe-1")
      == CommandResult { exit_code: 1, stdout: totals, stderr }

    gaps = table_of([
      "port from until missing",
      "xe-1 2020-03-01T12:00Z 2020-03-01T18:00Z 1",
      "xe-1 2020-03-02T06:00Z 2020-04-01T00:00Z 119",
      "xe-2 2020-03-01T00:00Z 2020-03-02T06:00Z 5",
      "xe-2 2020-03-02T12:00Z 2020-04-01T00:00Z 118",
    ])
    expect run_command("gaps t 2020-03") == CommandResult { exit_code: 1, stdout: gaps, stderr }
  })
}
