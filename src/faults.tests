// Kills, power cuts, failing disks, and other programs that act in the middle of a run.
import sim
import tasks
import server/scenarios {
  CommandResult, check_all_or_nothing, check_concurrent, kill, main_host, power_loss, read_file,
  run_command, start_command, wait, write_file,
}
import ./test_tree { age_tree, deliver, expect_table, files_in, has_folder, set_policy, with_tree }

// A tree in which one run does every kind of work. It folds a daily summary into a month, but for a
// disputed port, along with a repeat and a late file, and it makes a new daily summary.
fn with_busy_tree(scene: fn()) {
  with_tree(() => {
    set_policy(2, 2)
    deliver("2027-01-10/a/0000", 1, 10)
    deliver("2027-01-10/held/0000", 2, 20)
    age_tree()
    expect run_command("dispute t x --from 2027-01-10 --to 2027-01-10 --port held").exit_code == 0
    set_policy(2, 1)
    deliver_more()
    scene()
  })
}

fn deliver_more() {
  deliver("2027-01-10/a/0000", 1, 10)
  deliver("2027-01-10/a/0600", 4, 40)
  deliver("2027-02-10/a/0000", 8, 80)
  deliver("2027-02-10/a/0600", 16, 160)
}

fn expect_every_sample_once() {
  expect_table("totals t 2027-01", [
    "a 2 122 5 4 2027-01-10T06:00Z 50 40 2027-01-10T06:00Z",
    "held 1 123 2 2 2027-01-10T00:00Z 20 20 2027-01-10T00:00Z",
  ])
  expect_table("totals t 2027-02", ["a 2 110 24 16 2027-02-10T06:00Z 240 160 2027-02-10T06:00Z"])
  expect_table("bill t 2027-01", [
    "a 2 122 4 2027-01-10T06:00Z 40 2027-01-10T06:00Z 0 -",
    "held 1 123 2 2027-01-10T00:00Z 20 2027-01-10T00:00Z 0 x",
  ])
}

fn expect_fully_aged() {
  expect_every_sample_once()
  expect files_in("samples") == []
  expect not has_folder("samples/2027-01-10") and not has_folder("samples/2027-02-10")
  expect files_in("daily") == ["2027-01-10.jsonl", "2027-02-10.jsonl"]
  expect files_in("monthly") == ["2027-01.jsonl"]
}

test "whatever fails, each sample is counted once, and the next run finishes" with scenarios {
  with_busy_tree(() => {
    _ = simulate(() => run_command("age t"))
    expect_every_sample_once()
    age_tree()
    expect_fully_aged()
    power_loss()
    expect_every_sample_once()
  })
}

test "the totals survive a second fault during the recovery" with scenarios {
  with_busy_tree(() => {
    check_all_or_nothing("age t", reads: ["totals t 2027-01", "totals t 2027-02"])
  })
}

// More than the file operations of one run in the busy tree.
const most_operations = 260

// Calls `meanwhile` while a run is paused before one of its file operations, for each in turn.
fn during_aging(meanwhile: concurrent fn()) {
  operation = each(1..=most_operations)
  (_, paused) =
    sim.pause_at_file_operation(operation, 1m, () => run_command("age t"), _ => meanwhile())
  if operation == most_operations { expect paused is none }
  if paused is none { meanwhile() }
}

test "after a kill, everything can come again, along with a late file" with scenarios {
  with_busy_tree(() => {
    during_aging(() => kill())
    deliver_more()
    deliver("2027-01-10/a/1200", 32, 1)
    set_policy(2, 12)
    age_tree()
    expect_table("totals t 2027-01 --port a", [
      "a 3 121 37 32 2027-01-10T12:00Z 51 40 2027-01-10T06:00Z",
    ])
    set_policy(2, 1)
    age_tree()
    expect_table("totals t 2027-01 --port a", [
      "a 3 121 37 32 2027-01-10T12:00Z 51 40 2027-01-10T06:00Z",
    ])
  })
}

test "a file that arrives during a run isn't lost" with scenarios {
  with_busy_tree(() => {
    during_aging(() => deliver("2027-02-10/a/1200", 32, 1))
    age_tree()
    expect_table("totals t 2027-02", ["a 3 109 56 32 2027-02-10T12:00Z 241 160 2027-02-10T06:00Z"])
  })
}

test "totals that are read during a run are right" with scenarios {
  with_busy_tree(() => during_aging(() => expect_every_sample_once()))
}

test "a dispute that's recorded during a run keeps the detail that it was shown" with scenarios {
  with_busy_tree(() => {
    operation = each(1..=most_operations)
    (_, disputed) = sim.pause_at_file_operation(
      operation,
      1m,
      () => run_command("age t"),
      _ => run_command("dispute t y --from 2027-02-10 --to 2027-02-10"),
    )

    if disputed is some(shown) {
      expect shown.exit_code == 0
      expect run_command("report t --from 2027-02-10 --to 2027-02-10") == shown
    }
  })
}

test "a table refuses `minutes` if the first summary is made while it waits" with scenarios {
  with_tree(() => {
    for day in ["01-10", "02-28"] { deliver("2027-{day}/a/0000", 1, 2) }
    expect main_host().edit_disk(disk => disk.stall("t/samples/2027-01-10/a/0000"))
    aging = start_command("age t")
    wait(1s)
    set_policy(2, 1, minutes: 60)
    reading = start_command(each("bill t 2027-02", "report t --from 2027-02-01"))
    wait(1s)
    _ = main_host().edit_disk(disk => disk.stall(none))
    expect aging.wait_for_exit(1m) == 0 and reading.wait_for_exit(1m) == 2
    expect reading.stdout() == "" and reading.stderr().contains("`minutes`")
  })
}

// Holds a run up on its first day while other commands start, and then disputes its later days.
fn expect_dispute_comes_next(others: [Text], held_for: Duration) {
  with_tree(() => {
    later: List<Text> = ["2027-02-11/a/0000", "2027-02-12/a/0000"]
    for at in later + ["2027-02-10/a/0000"] { deliver(at, 1, 2) }
    expect main_host().edit_disk(disk => disk.stall("t/samples/2027-02-10/a/0000"))
    commands = ["age t"] + others + ["dispute t x --from 2027-02-11 --to 2027-02-12"]
    runs = commands.map(command => {
      wait(100ms)
      start_command(command)
    })

    wait(held_for)
    expect files_in("daily") == []
    _ = main_host().edit_disk(disk => disk.stall(none))
    for run in runs { expect run.wait_for_exit(1m) == 0 }
    expect files_in("samples") == later
  })
}

test "a dispute that waits beside a report is recorded before the next day goes" with scenarios {
  expect_dispute_comes_next(["report t"], 10s)
}

const waiters: List<Text> = [
  "report t",
  "totals t 2027-02",
  "age t --dry-run",
  "age t",
  "dispute t y --from 2027-01-01 --to 2027-01-01",
]

// Those who have waited longer try a lock less often, so the time decides who gets it first.
test "no run starts another day while a dispute waits, whoever else is waiting" with scenarios {
  set_time_limit(120s)
  others = [waiters[each(0..waiters.size)], waiters[each(0..waiters.size)]]
  expect_dispute_comes_next(others, each(100ms, 3s, 10s, 30s))
}

// A kill can leave a day's detail beside the summary that has it, and the next run would remove it.
test "a dispute that's recorded after a kill keeps all that was left" with scenarios {
  run_as_written()
  with_busy_tree(() => {
    during_aging(() => kill())
    shown = run_command("dispute t y --from 2027-01-10 --to 2027-02-10")
    (samples, daily) = (files_in("samples"), read_file("t/daily/2027-01-10.jsonl"))
    expect run_command("age t") == CommandResult {}
    expect files_in("samples") == samples and read_file("t/daily/2027-01-10.jsonl") == daily
    expect shown.exit_code == 0
    expect run_command("report t --from 2027-01-10 --to 2027-02-10") == shown
  })
}

// Putting the daily summary back leaves the tree as a kill just before its removal would.
test "after a kill, a disputed port stays in a daily summary that another leaves" with scenarios {
  with_tree(() => {
    for port in ["a", "b"] { deliver("2027-02-10/{port}/0000", 1, 2) }
    age_tree()
    daily = read_file("t/daily/2027-02-10.jsonl") else panic("the day was aged")
    set_policy(2, 0)
    age_tree()
    write_file("t/daily/2027-02-10.jsonl", daily)

    expect run_command("dispute t y --from 2027-02-10 --to 2027-02-10 --port a").exit_code == 0
    age_tree()
    expect_table("report t", [
      "a 2027-02-10 2027-02-10 daily 1 3 y",
      "b 2027-02-10 2027-02-10 monthly 1 3 -",
    ])
  })
}

test "two runs and a reader can work at once" with scenarios {
  with_busy_tree(() => {
    simulate(only: [], () => {
      _ = tasks.map_index(3, i => {
        if i < 2 { age_tree() } else { expect_every_sample_once() }
      })
    })

    expect_fully_aged()
  })
}

test "disputes that are changed at once are all kept, and survive a fault" with scenarios {
  set_time_limit(120s)
  record = "dispute t y --from 2027-02-10 --to 2027-02-10"
  with_busy_tree(() => {
    if each(true, false) {
      check_concurrent(record, "settle t x", reads: ["disputes t"])
    } else {
      check_all_or_nothing(record, reads: ["disputes t"])
    }
  })
}

test "an emptied folder that can't be removed doesn't keep the others" with scenarios {
  with_tree(() => {
    for port in ["a", "b"] { deliver("2027-02-10/{port}/0000", 1, 2) }
    change = each(0..=30)
    main_host().edit_disk(disk => disk.failing_changes = [change])
    aged = run_command("age t")
    if change == 30 { expect aged.exit_code == 0 }  // So no change was left out.
    for port in ["a", "b"] {
      path = "samples/2027-02-10/{port}"
      if has_folder(path) and read_file("t/{path}/0000") is none {
        expect aged.exit_code == 1 and aged.stderr.contains(path)
      }
    }
  })
}
