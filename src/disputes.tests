import server/scenarios { read_file, remove_file, run_command, write_file }
import ./test_tree {
  age_tree, deliver, expect_output, expect_table, files_in, set_policy, with_tree,
}

fn march(day: Int) -> Date { Date.of(2026, 3, day) else panic("the tests name real days") }

test "a day stays covered until every dispute about it is settled" {
  var disputes = Disputes()
  disputes.record(Dispute { name: "one", from: march(2), to: march(4), ports: ["a"] })
  disputes.record(Dispute { name: "all", from: march(4), to: march(4), ports: [] })
  expect [1, 2, 3, 4, 5].filter(day => disputes.cover("a", march(day))) == [2, 3, 4]
  expect [1, 2, 3, 4, 5].filter(day => disputes.cover("b", march(day))) == [4]

  disputes.settle("one")
  expect [1, 2, 3, 4, 5].filter(day => disputes.cover("a", march(day))) == [4]
  expect disputes.settle("one") fails :not_open
}

test "a dispute can be recorded again, but not narrowed by reusing its name" {
  var disputes = Disputes()
  dispute = Dispute { name: "one", from: march(2), to: march(4), ports: [] }
  for _ in 0..2 { disputes.record(dispute) }
  expect disputes.record(Dispute { ..dispute, to: march(3) }) fails :name_taken
  expect disputes.open == [dispute]
}

test "a disputed port keeps its samples until the dispute is settled" with scenarios {
  with_tree(() => {
    for at in ["09/a", "10/a", "10/b", "11/a", "12/a"] { deliver("2027-01-{at}/0000", 1, 2) }
    expect run_command("dispute t inv-7 --from 2027-01-10 --to 2027-01-11 --port a").exit_code == 0
    expect_output("disputes t", ["name\tfrom\tto\tport", "inv-7\t2027-01-10\t2027-01-11\ta"])
    age_tree()
    expect files_in("samples") == ["2027-01-10/a/0000", "2027-01-11/a/0000"]

    expect_output("settle t inv-7", [])
    age_tree()
    expect files_in("samples") == []
  })
}

test "a dispute keeps a daily summary and its late files out of the month" with scenarios {
  with_tree(() => {
    for at in ["10/a", "10/b", "11/a"] { deliver("2027-02-{at}/0000", 1, 2) }
    age_tree()
    before = read_file("t/daily/2027-02-10.jsonl") else panic("the day was aged")
    expect run_command("dispute t x --from 2027-02-10 --to 2027-02-10 --port a").exit_code == 0
    deliver("2027-02-10/a/0600", 1, 2)
    set_policy(2, 0)
    age_tree()
    expect files_in("samples") == ["2027-02-10/a/0600"]
    expect files_in("daily") == ["2027-02-10.jsonl"]
    expect (read_file("t/daily/2027-02-10.jsonl") else "").lines()[1..] == before.lines()[1..2]
  })
}

test "a new dispute shows what detail is left for it" with scenarios {
  with_tree(() => {
    deliver("2027-01-10/a/0000", 1, 2)
    age_tree()
    expect_table("dispute t x --from 2027-01-10 --to 2027-01-10 --port a --port typo", [
      "a 2027-01-10 2027-01-10 monthly 1 3 x",
      "typo 2027-01-10 2027-01-10 missing 0 4 x",
    ])
  })
}

test "nothing is aged while the disputes can't be read" with scenarios {
  with_tree(() => {
    deliver("2027-02-10/a/0000", 1, 2)
    if each(true, false) {
      remove_file("t/disputes.json")
    } else {
      write_file("t/disputes.json", "\{}")
    }

    expect run_command("age t").exit_code == 1
    expect files_in("samples") == ["2027-02-10/a/0000"]
  })
}

test "a dispute that makes no sense is refused" with scenarios {
  with_tree(() => {
    expect run_command("dispute t x --from 2027-02-10 --to 2027-02-09").exit_code == 2
    expect run_command("dispute t x,y --from 2027-02-10 --to 2027-02-10").exit_code == 2
    expect run_command("settle t x").stderr
      == "rollup: t/disputes.json: no open dispute has that name\n"
    expect_output("disputes t", ["name\tfrom\tto\tport"])
  })
}
