const ten_slots = Span { first: 100, end: 110 }

fn tally_of(span: Span, samples: [Sample]) -> Tally {
  var tally = Tally(span)
  for sample in samples { _ = tally.add(sample) }
  tally
}

test "a sample is counted once, and a correction isn't taken for a repeat" {
  var tally = Tally(ten_slots)
  sample = Sample { slot: 103, inbound: 7, outbound: 9 }
  expect tally.add(sample) == :counted
  expect tally.add(sample) == :repeat
  expect tally.add(Sample { ..sample, inbound: 8 }) == :conflict
  expect tally.add(Sample { ..sample, inbound: 9, outbound: 7 }) == :conflict
  expect tally.traffic?.inbound == Flow { total: 7, peak: 7, peak_slot: 103 }
  expect tally.count(ten_slots) == 1
}

test "a sample of zero bytes isn't missing, and a missing one isn't zero" {
  expect Tally(ten_slots).traffic is none
  expect Tally(ten_slots).gaps(ten_slots) == [ten_slots]

  tally = tally_of(ten_slots, [Sample { slot: 103, inbound: 0, outbound: 0 }])
  expect tally.traffic?.outbound == Flow { total: 0, peak: 0, peak_slot: 103 }
  expect tally.gaps(ten_slots) == [Span { first: 100, end: 103 }, Span { first: 104, end: 110 }]
}

test "totals go past 64 bits, and the earliest of equal peaks is kept" {
  most = u64.max_value()
  slots: [Slot] = [105, 101, 109]
  tally = tally_of(ten_slots, slots.map(slot => Sample { slot, inbound: most, outbound: 0 }))
  expect tally.traffic?.inbound == Flow { total: 3 * i128(most), peak: most, peak_slot: 101 }
}
