const ten_slots = Span { first: 100, end: 110 }
const capacity = 60

fn tally_of(span: Span, samples: [Sample]) -> Tally {
  var tally = Tally(span, capacity)
  for sample in samples { _ = tally.add(sample) }
  tally
}

test "a sample is counted once, and a correction isn't taken for a repeat" {
  var tally = Tally(ten_slots, capacity)
  sample = Sample { slot: 103, inbound: 7, outbound: 9 }
  expect tally.add(sample) == :counted
  expect tally.add(sample) == :repeat
  expect tally.add(Sample { ..sample, inbound: 8 }) == :conflict
  expect tally.add(Sample { ..sample, inbound: 9, outbound: 7 }) == :conflict
  expect tally.traffic?.inbound == Flow { total: 7, peak: 7, peak_slot: 103 }
  expect tally.count(ten_slots) == 1
}

test "a sample of zero bytes isn't missing, and a missing one isn't zero" {
  expect Tally(ten_slots, capacity).traffic is none
  expect Tally(ten_slots, capacity).gaps(ten_slots) == [ten_slots]

  tally = tally_of(ten_slots, [Sample { slot: 103, inbound: 0, outbound: 0 }])
  expect tally.traffic?.outbound == Flow { total: 0, peak: 0, peak_slot: 103 }
  expect tally.gaps(ten_slots) == [Span { first: 100, end: 103 }, Span { first: 104, end: 110 }]
}

test "totals go past 64 bits, and the earliest of equal peaks is kept" {
  most = u64.max_value()
  slots: [Slot] = [105, 101, 109]
  tally = tally_of(ten_slots, slots.map(slot => Sample { slot, inbound: most, outbound: 0 }))
  expect tally.traffic?.inbound == Flow { total: 3 * i128(most), peak: most, peak_slot: 101 }
}

// Flipping these bits of a number leaves its CRC-32 as it was.
const unseen_bits: u64 = 0x1_db71_0641

test "higher numbers aren't taken for a repeat, even with the same fingerprint" {
  first = Sample { slot: 103, inbound: 1, outbound: 2 }
  higher = each(
    Sample { ..first, inbound: 1 ^ unseen_bits },
    Sample { ..first, outbound: 2 ^ unseen_bits },
  )
  expect higher.fingerprint() == first.fingerprint()

  var tally = tally_of(ten_slots, [first])
  expect tally.add(higher) == :conflict
  expect tally.absorb(tally_of(ten_slots, [higher])) == :conflict
}

const first_half = Span { first: 100, end: 105 }
const second_half = Span { first: 105, end: 110 }

test "a part is absorbed once, and not at all if only some of it was counted" {
  early = Sample { slot: 101, inbound: 5, outbound: 1 }
  later = Sample { slot: 102, inbound: 6, outbound: 1 }
  var whole = Tally(ten_slots, capacity)
  expect whole.absorb(tally_of(first_half, [early])) == :counted
  expect whole.absorb(tally_of(first_half, [early])) == :repeat
  expect whole.absorb(tally_of(first_half, [early, later])) == :conflict
  expect whole.absorb(tally_of(first_half, [Sample { ..early, inbound: 4 }])) == :conflict
  expect whole == tally_of(ten_slots, [early])
}

test "a part isn't a repeat if any of its totals or peaks is above the whole's" {
  whole = tally_of(ten_slots, [101, 102].map(slot => Sample { slot, inbound: 5, outbound: 5 }))
  same = Flow { total: 10, peak: 5, peak_slot: 101 }
  changed = each(Flow { ..same, total: 9 }, Flow { ..same, peak: 6 })
  traffic =
    each(Traffic { inbound: changed, outbound: same }, Traffic { inbound: same, outbound: changed })
  other =
    Tally.restore(ten_slots, whole.marks, traffic, none) else panic("two samples can give these")

  expect whole.includes(other) == (changed.peak == 5)
  expect other.includes(whole) == (changed.total == 10)
}

test "a sample that has no ranking leaves its tally without one for good" {
  early = Sample { slot: 101, inbound: 5, outbound: 1 }
  ranked = tally_of(first_half, [early])
  traffic = ranked.traffic else panic("it has a sample")
  unranked = Tally.restore(first_half, ranked.marks, traffic, none) else panic("its parts fit")

  var whole = tally_of(ten_slots, [Sample { ..early, slot: 105 }])
  expect whole.rankings is not none
  expect whole.absorb(unranked) == :counted
  expect whole.add(early) == :repeat
  expect whole.absorb(ranked) == :repeat
  expect whole.add(Sample { ..early, slot: 106 }) == :counted
  expect whole.absorb(tally_of(second_half, [Sample { ..early, slot: 107 }])) == :counted
  expect whole.rankings is none
}

type Offset = Int where 0 <= it < 10

test "going through parts gives the same tally as counting directly" (
  readings: List<(Offset, u64, u64)>,
) {
  samples = readings.map(((at, inbound, outbound)) => Sample { slot: 100 + at, inbound, outbound })
  var whole = Tally(ten_slots, capacity)
  for half in [second_half, first_half] {
    part = tally_of(half, samples.filter(sample => half.has(sample.slot)))
    expect whole.absorb(part) != :conflict
  }

  expect whole == tally_of(ten_slots, samples)
}
