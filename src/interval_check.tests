// What happens if `minutes` is changed, or a summary has another interval than the rest.
import server/scenarios { CommandResult, read_file, remove_file, run_command, write_file }
import ./test_tree {
  age_tree, deliver, expect_output, expect_refusal, expect_table, set_policy, snapshot, with_tree,
}

test "a restored summary of another interval is neither used nor replaced" with scenarios {
  with_tree(() => {
    deliver("2027-02-10/a/0000", 1, 2)
    age_tree()
    backup = read_file("t/daily/2027-02-10.jsonl") else panic("the day was aged")
    remove_file("t/daily/2027-02-10.jsonl")
    set_policy(2, 0, minutes: 720)
    deliver("2027-01-10/a/0000", 1, 2)
    age_tree()

    write_file("t/daily/2027-02-10.jsonl", backup)
    deliver("2027-02-10/a/1200", 4, 8)
    before = snapshot()
    reason = "t/daily/2027-02-10.jsonl: it was made for another interval between samples\n"
    expect run_command("age t")
      == CommandResult { exit_code: 1, stderr: "rollup: 2027-02-10 wasn't finished: {reason}" }
    expect run_command("report t") == CommandResult { exit_code: 2, stderr: "rollup: {reason}" }
    expect snapshot() == before
  })
}

test "a new day isn't summarized at another interval than the days before it" with scenarios {
  with_tree(() => {
    deliver("2027-02-10/a/0000", 1, 2)
    age_tree()
    set_policy(2, 1, minutes: 180)
    deliver("2027-02-11/a/0000", 4, 8)
    expect run_command("age t") == CommandResult {
      exit_code: 2,
      stderr: "rollup: t/policy.json: `minutes` isn't what the summaries were made with\n",
    }

    set_policy(2, 1)
    expect_table("totals t 2027-02", ["a 2 110 5 4 2027-02-11T00:00Z 10 8 2027-02-11T00:00Z"])
  })
}

test "a month that's still in files isn't billed at a changed interval" with scenarios {
  with_tree(() => {
    set_policy(62, 12, minutes: 5)
    deliver("2020-03-01/xe-1/0000", 3000, 0)
    age_tree()
    deliver("2020-04-01/xe-1/0000", 3000, 0)
    set_policy(62, 12, minutes: 1)
    expect_refusal("bill t 2020-04", "`minutes`")

    days = "--from 2020-04-01 --to 2020-04-01"
    expect run_command("dispute t inv-20 {days} --port xe-1 --port xe-2") == CommandResult {
      exit_code: 1,
      stderr: "rollup: the dispute is recorded, but its days can't be shown: "
        + "t/policy.json: `minutes` isn't what the summaries were made with\n",
    }

    expect run_command("dispute t other {days}").exit_code == 1
    expect_output("settle t other", [])
    expect_table("disputes t", [
      "inv-20 2020-04-01 2020-04-01 xe-1",
      "inv-20 2020-04-01 2020-04-01 xe-2",
    ])
    set_policy(62, 12, minutes: 5)
    expect_table("bill t 2020-04", [
      "xe-1 1 8639 3000 2020-04-01T00:00Z 0 2020-04-01T00:00Z 80 inv-20",
    ])
  })
}

test "every table refuses `minutes` just when age does, whatever its period" with scenarios {
  with_tree(() => {
    day = each("01-10", "02-10", "02-28")  // It ends up in a month, in a day or in its file.
    deliver("2027-{day}/a/0000", 1, 2)
    age_tree()
    if each(false, true) { write_file("t/daily/2026-01-01.jsonl", "") }
    if each(false, true) { write_file("t/disputes.json", "") }
    minutes = each(360, 60)
    set_policy(2, 1, minutes)
    commands = [
      "age t --dry-run",
      "bill t 2027-01",
      "bill t 2030-01",
      "totals t 2027-02-28",
      "gaps t 2026-01",
      "report t",
      "report t --from 2030-01-01",
    ]
    for command in commands {
      if minutes == 60 and day != "02-28" {
        expect_refusal(command, "`minutes`")
      } else {
        expect not run_command(command).stderr.contains("`minutes`")
      }
    }
  })
}

test "a misnamed summary has no say in `minutes`, and is named once" with scenarios {
  with_tree(() => {
    deliver("2027-02-10/a/0000", 1, 2)
    age_tree()
    stray = each("t/daily/2027-02-10", "t/monthly/2027-02-10.jsonl", "t/daily/2027-02.jsonl")
    write_file(stray, read_file("t/daily/2027-02-10.jsonl") else panic("the day was aged"))
    named = "rollup: {stray}: nothing with such a name belongs here\n"
    expect run_command("report t").stderr == named
    set_policy(2, 1, minutes: 60)
    expect_refusal("age t", "`minutes`")
    remove_file("t/daily/2027-02-10.jsonl")
    expect run_command("report t").stderr == named
  })
}

table DueDay | text: Text {
  jan_31     | "2027-01-31"
  feb_1      | "2027-02-01"
  feb_2      | "2027-02-02"
}

data Night { day: DueDay, is_hourly: Bool, folds_months: Bool }
type Nights = List<Night> where 1 <= it.size <= 4

test "the first summary's interval can always read every sample" (nights: Nights) with scenarios {
  with_tree(() => {
    for night in nights + [nights[0]] {
      set_policy(2, if night.folds_months { 0 } else { 2 }, if night.is_hourly { 60 } else { 360 })
      deliver("{night.day.text}/a/0000", 1, 2)
      expect run_command("age t").exit_code
        == if night.is_hourly == nights[0].is_hourly { 0 } else { 2 }
    }

    report = run_command("report t")
    counts = report.stdout.lines().filter_map(row => (try row.split('\t').get(4)).to_int())
    expect report.exit_code == 0 and counts.sum() == Set.of(nights.map(night => night.day)).size
  })
}
