// These tests run the real main on a simulated machine.
import server/scenarios { CommandResult, run_command, write_file }
import ./test_tree {
  age_tree, deliver, expect_table, files_in, output_of, set_policy, snapshot, strip_rankings,
  table_of, with_tree,
}

fn bill_of(rows: [Str], percent: Int = 95) -> Text {
  figures = "in_p{percent} in_p{percent}_at out_p{percent} out_p{percent}_at"
  table_of(["port samples missing {figures} bits_per_second disputes"]) + table_of(rows)
}

fn expect_bill(arguments: Str, percent: Int, rows: [Str]) {
  expect output_of("bill t {arguments} --percentile {percent}") == bill_of(rows, percent)
}

// Writes one month's samples, which are `minutes` apart.
data Collector { month: Text, minutes: Int }

const hourly = Collector { month: "2020-03", minutes: 60 }

// `slot` is counted from the start of the month.
fn Collector.send(self, port: Str, slot: Int, inbound: Int, outbound: Int) {
  start = slot * @minutes
  (day, hour, minute) = (start / (24 * 60) + 1, start / 60 % 24, start % 60)
  at = "{@month}-{day.zero_pad(2)}/{port}/{hour.zero_pad(2)}{minute.zero_pad(2)}"
  deliver(at, u64(inbound), u64(outbound))
}

fn age_to_days() {
  set_policy(62, 100_000, minutes: 60)
  age_tree()
}

fn age_to_months() {
  set_policy(62, 12, minutes: 60)
  age_tree()
}

test "a bill is the same at every level, and late files move it down" with scenarios {
  with_tree(() => {
    set_policy(62, 100_000, minutes: 60)
    for n in 0..20 {
      hourly.send("xe-1", n / 10 * 24 + n % 10, 9000 * (n + 1), 45000)
    }

    for n in 0..19 { hourly.send("xe-2", 24 + n, 0, 1300 + 1000 * n) }
    dispute = "dispute t inv-17 --from 2020-03-02 --to 2020-03-02 --port xe-2"
    expect run_command(dispute).exit_code == 0
    disputed = "xe-2 19 725 0 2020-03-02T00:00Z 19300 2020-03-02T18:00Z 42 inv-17"
    first = "xe-1 20 724 171000 2020-03-02T08:00Z 45000 2020-03-01T01:00Z 380 -"
    billed = CommandResult { stdout: bill_of([first, disputed]) }
    expect run_command("bill t 2020-03") == billed
    age_to_days()
    expect run_command("bill t 2020-03") == billed
    deliver("2020-03-02/xe-1/0900", 180000, 45000)
    age_to_months()
    deliver("2020-03-02/xe-1/0900", 180000, 45000)
    expect run_command("bill t 2020-03") == billed

    for n in 0..20 { hourly.send("xe-1", 48 + n, 5, 5) }
    deliver("2020-03-01/xe-1/0000", 999999, 999999)
    write_file("t/samples/2020-03-03/xe-2/0000", "")
    lower = "xe-1 40 704 162000 2020-03-02T07:00Z 45000 2020-03-01T02:00Z 360 -"
    before = snapshot()
    expect run_command("bill t 2020-03") == CommandResult {
      exit_code: 1,
      stdout: bill_of([lower, disputed]),
      stderr: run_command("totals t 2020-03").stderr,
    }

    expect snapshot() == before
  })
}

test "a month that fills up after it's folded is billed on the last sample kept" with scenarios {
  with_tree(() => {
    for hour in 0..48 { hourly.send("a", hour, 9000 - hour, 9000 + hour) }
    age_to_days()
    age_to_months()
    expect_table("bill t 2020-03", ["a 48 696 8998 2020-03-01T02:00Z 9045 2020-03-02T21:00Z 20 -"])

    for hour in 48..744 { hourly.send("a", hour, 0, 0) }
    full = "a 744 0 8963 2020-03-02T13:00Z 9010 2020-03-01T10:00Z 20 -"
    lowest = "a 744 0 0 2020-03-04T02:00Z 0 2020-03-04T02:00Z 0 -"
    expect_table("bill t 2020-03", [full])
    expect_bill("2020-03", 90, [lowest])
    age_to_months()
    expect_table("bill t 2020-03", [full])
    expect_bill("2020-03", 90, [lowest])
  })
}

test "whatever fails during a fold, a figure below the peak stays as it was" with scenarios {
  with_tree(() => {
    for hour in 14..33 { hourly.send("a", hour, 1000 + hour, 1000 - hour) }
    age_to_days()
    for hour in 32..34 { hourly.send("a", hour, 1000 + hour, 1000 - hour) }
    set_policy(62, 12, minutes: 60)
    row = "a 20 724 1032 2020-03-02T08:00Z 985 2020-03-01T15:00Z 2 -"
    _ = simulate(() => run_command("age t"))
    expect_table("bill t 2020-03", [row])
    age_to_months()
    expect_table("bill t 2020-03", [row])
  })
}

const earlier_summary = `{"period":"2020-03","minutes":60,"crc32":1457484161}`
  + "\n"
  + `{"port":"xe-1","inbound":{"total":"6800","peak":5600,"peak_at":"2020-03-01T01:00:00.000Z"},`
  + `"outbound":{"total":"11200","peak":7800,"peak_at":"2020-03-01T01:00:00.000Z"},`
  + `"missing":[{"from":"2020-03-01T02:00:00.000Z","samples":742}],"fingerprints":"uT6NUFRntrY="}`
  + "\n"

test "a port has ? if it's in an earlier summary, and - if it has no samples" with scenarios {
  with_tree(() => {
    set_policy(62, 12, minutes: 60)
    write_file("t/monthly/2020-03.jsonl", earlier_summary)
    deliver("2020-03-05/xe-1/0000", 900, 900)
    deliver("2020-03-05/xe-2/0000", 0, 0)
    deliver("2020-03-05/xe-3/0000", 1, 1)
    if each(false, true) { age_to_months() }
    expect_table("bill t 2020-03 --port xe-9 --port xe-2 --port xe-1", [
      "xe-1 3 741 ? ? ? ? ? -",
      "xe-2 1 743 0 2020-03-05T00:00Z 0 2020-03-05T00:00Z 0 -",
      "xe-9 0 744 - - - - - -",
    ])
  })
}

test "an earlier daily summary's ? lasts, and touches no other port or month" with scenarios {
  with_tree(() => {
    deliver("2020-03-02/a/0000", 900, 900)
    age_to_days()
    strip_rankings()
    for step in 0..4 {
      for at in ["03-01/a/0000", "03-02/a/0000", "03-02/a/0100", "03-02/b/0000", "04-01/a/0000"] {
        deliver("2020-{at}", 900, 900)
      }

      if step == 1 { age_to_days() }
      if step == 2 { age_to_months() }
      expect_table("bill t 2020-03", [
        "a 3 741 ? ? ? ? ? -",
        "b 1 743 900 2020-03-02T00:00Z 900 2020-03-02T00:00Z 2 -",
      ])
      expect_table("bill t 2020-04", ["a 1 719 900 2020-04-01T00:00Z 900 2020-04-01T00:00Z 2 -"])
    }

    expect files_in("daily") == []
  })
}

test "the largest sample in the shortest interval has an exact rate" with scenarios {
  with_tree(() => {
    set_policy(62, 12, minutes: 1)
    deliver("2020-02-29/xe-1/2359", 1, u64.max_value())
    deliver("2020-03-01/xe-1/0000", 7, 7)
    if each(false, true) { age_tree() }
    expect_table("bill t 2020-02", [
      "xe-1 1 41759 1 2020-02-29T23:59Z 18446744073709551615 2020-02-29T23:59Z "
        + "2459565876494606882 -",
    ])
  })
}

test "only a month can be billed" with scenarios {
  with_tree(() => {
    refused = run_command("bill t {each("2020-02-29", "2020", "2020-13", "2020-2", "May", "''")}")
    stderr = "rollup: MONTH must be a year and month, such as 2026-01 (see --help)\n"
    expect refused == CommandResult { exit_code: 2, stderr }
  })
}

test "a bill is on the percentile that's asked for, at every level" with scenarios {
  with_tree(() => {
    set_policy(62, each(100_000, 12), minutes: 5)
    collector = Collector { month: "2020-03", minutes: 5 }
    for n in 0..100 {
      slot = n / 50 * 288 + n % 50  // Each of two days has 50 samples.
      collector.send("xe-1", slot, 3000 * (n + 1), 280000)
      if n < 99 { collector.send("xe-2", slot, 0, 1000 * (99 - n)) }
    }

    dispute = "dispute t inv-18 --from 2020-03-02 --to 2020-03-02 --port xe-2"
    expect run_command(dispute).exit_code == 0
    if each(false, true) { age_tree() }
    expect_bill("2020-03", 90, [
      "xe-1 100 8828 270000 2020-03-02T03:15Z 280000 2020-03-01T00:50Z 7466 -",
      "xe-2 99 8829 0 2020-03-01T00:45Z 90000 2020-03-01T00:45Z 2400 inv-18",
    ])
    expect_bill("2020-03", 97, [
      "xe-1 100 8828 291000 2020-03-02T03:50Z 280000 2020-03-01T00:15Z 7760 -",
      "xe-2 99 8829 0 2020-03-01T00:10Z 97000 2020-03-01T00:10Z 2586 inv-18",
    ])
    expect_bill("2020-03", 95, [
      "xe-1 100 8828 285000 2020-03-02T03:40Z 280000 2020-03-01T00:25Z 7600 -",
      "xe-2 99 8829 0 2020-03-01T00:20Z 95000 2020-03-01T00:20Z 2533 inv-18",
    ])
    expect_bill("2020-03 --port xe-9 --port xe-2 --port xe-1", 99, [
      "xe-1 100 8828 297000 2020-03-02T04:00Z 280000 2020-03-01T00:05Z 7920 -",
      "xe-2 99 8829 0 2020-03-01T00:00Z 99000 2020-03-01T00:00Z 2640 inv-18",
      "xe-9 0 8928 - - - - - -",
    ])
    expect run_command("bill t 2020-03") == run_command("bill t 2020-03 --percentile 95")
  })
}

test "a percentile is a whole number from 90 to 99" with scenarios {
  with_tree(() => {
    value = each("89", "100", "99.5", "95.0", "-95", "high", "''", "18446744073709551711")
    stderr = "rollup: --percentile must be a whole number from 90 to 99 (see --help)\n"
    expect run_command("bill t 2020-03 --percentile {value}")
      == CommandResult { exit_code: 2, stderr }
  })
}

test "only bill takes a percentile, and its help says so" with scenarios {
  with_tree(() => {
    expect run_command("bill --help").stdout.contains("--percentile P")
    command = each(
      "init u",
      "age t",
      "dispute t x --from 2020-03-01 --to 2020-03-01",
      "settle t x",
      "disputes t",
      "report t",
      "totals t 2020-03",
      "gaps t 2020-03",
    )

    stderr = "rollup: unknown option --percentile (see --help)\n"
    expect run_command("{command} --percentile 95") == CommandResult { exit_code: 2, stderr }
  })
}

test "low files that come after a fold move the 90th down to the last sample kept" with scenarios {
  with_tree(() => {
    for hour in 0..96 { hourly.send("a", hour, 9000 - hour, 9000 + hour) }
    age_to_days()
    age_to_months()
    expect_bill("2020-03", 90, ["a 96 648 8991 2020-03-01T09:00Z 9086 2020-03-04T14:00Z 20 -"])
    for hour in 96..744 { hourly.send("a", hour, 0, 0) }
    expect_bill("2020-03", 90, ["a 744 0 8926 2020-03-04T02:00Z 9021 2020-03-01T21:00Z 20 -"])
  })
}

// The program from before --percentile wrote this. It kept 7 of the month's first 10 samples in
// each direction. Sample n, from 0, had 27,000 × (n + 1) bytes in and 2,700 × (10 − n) out.
const summary_for_95th = `{"period":"2021-02","minutes":360,"crc32":4084500662}`
  + "\n"
  + `{"port":"a","inbound":{"total":"1485000","peak":270000,"peak_at":"2021-02-03T06:00:00.000Z"},`
  + `"outbound":{"total":"148500","peak":27000,"peak_at":"2021-02-01T00:00:00.000Z"},`
  + `"missing":[{"from":"2021-02-03T12:00:00.000Z","samples":102}],`
  + `"fingerprints":"nLYZFWQSLaDB3cW1svIJsq0XREbq/tGNK9eHGlKtx0k0ws45uCQHUQ==","highest":{"inbound":"`
  + `sB4EAAAAAAAJADi1AwAAAAAACADASwMAAAAAAAcA`
  + `SOICAAAAAAAGANB4AgAAAAAABQBYDwIAAAAAAAQA4KUBAAAAAAADAA==","outbound":"`
  + `eGkAAAAAAAAAAOxeAAAAAAAAAQBgVAAAAAAAAAIA`
  + `1EkAAAAAAAADAEg/AAAAAAAABAC8NAAAAAAAAAUAMCoAAAAAAAAGAA=="}}`
  + "\n"

test "a month that was folded for the 95th has ? just below what it kept" with scenarios {
  with_tree(() => {
    collector = Collector { month: "2021-02", minutes: 360 }
    is_aged = each(false, true)
    write_file("t/monthly/2021-02.jsonl", summary_for_95th)
    last_kept = "108000 2021-02-01T18:00Z 10800 2021-02-02T12:00Z 40 -"
    for slot in 10..69 { collector.send("a", slot, 0, 0) }
    if is_aged { age_tree() }
    expect_bill("2021-02", 90, ["a 69 43 {last_kept}"])

    // The eighth in each direction comes again, but nothing shows that it's the eighth.
    collector.send("a", 69, 0, 0)
    collector.send("a", 2, 81000, 21600)
    collector.send("a", 7, 216000, 8100)
    if is_aged { age_tree() }
    expect_bill("2021-02", 90, ["a 70 42 ? ? ? ? ? -"])
    expect_bill("2021-02", 91, ["a 70 42 {last_kept}"])
    expect_bill("2021-02", 95, ["a 70 42 189000 2021-02-02T12:00Z 18900 2021-02-01T18:00Z 70 -"])

    // High ones push the last that was kept down to the eighth place, a direction at a time.
    high = each(0, 999999)
    collector.send("a", 70, high, 999999 - high)
    if is_aged { age_tree() }
    expect_bill("2021-02", 90, ["a 71 41 ? ? ? ? ? -"])
    collector.send("a", 71, 999999 - high, high)
    if is_aged { age_tree() }
    expect_bill("2021-02", 90, ["a 72 40 {last_kept}"])
  })
}
