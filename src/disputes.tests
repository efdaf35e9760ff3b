fn march(day: Int) -> Date { Date.of(2026, 3, day) else panic("the tests name real days") }

test "a day stays covered until every dispute about it is settled" {
  var disputes = Disputes()
  disputes.record(Dispute { name: "one", from: march(2), to: march(4), ports: ["a"] })
  disputes.record(Dispute { name: "all", from: march(4), to: march(4), ports: [] })
  expect [1, 2, 3, 4, 5].filter(day => disputes.cover("a", march(day))) == [2, 3, 4]
  expect [1, 2, 3, 4, 5].filter(day => disputes.cover("b", march(day))) == [4]

  disputes.settle("one")
  expect [1, 2, 3, 4, 5].filter(day => disputes.cover("a", march(day))) == [4]
  expect disputes.settle("one") fails :not_open
}

test "a dispute can be recorded again, but not narrowed by reusing its name" {
  var disputes = Disputes()
  dispute = Dispute { name: "one", from: march(2), to: march(4), ports: [] }
  for _ in 0..2 { disputes.record(dispute) }
  expect disputes.record(Dispute { ..dispute, to: march(3) }) fails :name_taken
  expect disputes.open == [dispute]
}
