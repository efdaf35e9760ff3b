// What's kept of one port's samples: their totals, peaks and rankings, and which ones there were.
import crc
import ./ranking { Ranking, Reading }

// A sampling interval, counted from the start of 1970. The range covers the years 0 to 9999 at one
// sample a minute.
pub type Slot = Int where -2_000_000_000 <= it <= 5_000_000_000

// The slots from `first` up to `end`, which isn't one of them.
pub data Span { first: Slot, end: Slot } where first <= end

pub fn Span.size(self) -> Int { @end - @first }
pub fn Span.has(self, slot: Int) -> Bool { @first <= slot < @end }

// The bytes that a port carried during one slot.
pub data Sample { slot: Slot, inbound: u64, outbound: u64 }

// Stands for a sample's numbers, so that a repeat can be told from a correction.
pub type Fingerprint = u32

pub fn Sample.fingerprint(self) -> Fingerprint {
  crc.crc32(crc.crc32(0, @inbound.le_bytes()), @outbound.le_bytes())
}

// The traffic in one direction. If several samples share the peak, `peak_slot` is the earliest, so
// that it doesn't depend on the order in which they arrived.
pub data Flow { total: i128, peak: u64, peak_slot: Slot }

fn Flow.plus(self, other: Flow) -> Flow {
  is_higher = @peak > other.peak or (@peak == other.peak and @peak_slot < other.peak_slot)
  Flow { ..if is_higher { self } else { other }, total: @total + other.total }
}

pub data Traffic { inbound: Flow, outbound: Flow }

fn Sample.traffic(self) -> Traffic {
  Traffic {
    inbound: Flow { total: @inbound, peak: @inbound, peak_slot: @slot },
    outbound: Flow { total: @outbound, peak: @outbound, peak_slot: @slot },
  }
}

// Whether `whole` is enough to have `part` in it: no total or peak of the part is higher.
fn is_at_least(whole: Traffic?, part: Traffic?) -> Bool {
  small = part else return true
  large = whole else return false
  small.inbound.total <= large.inbound.total
    and small.inbound.peak <= large.inbound.peak
    and small.outbound.total <= large.outbound.total
    and small.outbound.peak <= large.outbound.peak
}

fn combine(had: Traffic?, more: Traffic) -> Traffic {
  earlier = had else return more
  Traffic {
    inbound: earlier.inbound.plus(more.inbound),
    outbound: earlier.outbound.plus(more.outbound),
  }
}

pub data Rankings { inbound: Ranking, outbound: Ranking }

fn Rankings.add(edit self, sample: Sample) {
  claim every samples: [Sample] {
    if (old self).rank(samples) and (every other in samples { other.slot != sample.slot }) {
      @rank(samples + [sample])
    }
  }

  @inbound.add(Reading { bytes: sample.inbound, slot: sample.slot })
  @outbound.add(Reading { bytes: sample.outbound, slot: sample.slot })
}

fn Rankings.absorb(edit self, part: Rankings) {
  claim every ours: [Sample] {
    every theirs: [Sample] {
      if (old self).rank(ours) and part.rank(theirs) and share_no_slot(ours, theirs) {
        @rank(ours + theirs)
      }
    }
  }

  @inbound.absorb(part.inbound)
  @outbound.absorb(part.outbound)
}

// `marks` has an item for each slot of `span`, which is none if that sample is missing. `traffic`
// is none until there's a sample. `rankings` is none for good once a sample has been counted from a
// summary that has none: one from before there were bills, or one that was read `without_rankings`.
pub type Tally {
  pub readonly span: Span,
  pub readonly marks: List<Fingerprint?>,
  pub readonly traffic: Traffic?,
  pub readonly rankings: Rankings?,
}
  claim @marks.size == @span.end - @span.first
  claim if @traffic is some(known) {
    can_be(known.inbound, @span, @marks) and can_be(known.outbound, @span, @marks)
  } else {
    every mark in @marks { mark is none }
  }

// A flow's peak is one of its samples.
fn can_be(flow: Flow, span: Span, marks: [Fingerprint?]) -> Bool {
  flow.total >= flow.peak and marks.get(flow.peak_slot - span.first) is some(some(_))
}

// What came of offering something to a tally. Only `counted` changes it.
pub type Outcome =
  | counted
  | repeat    // It was counted before.
  | conflict  // Something else was counted in its place.

// `capacity` is the most samples that it may be billed with, so a day's is that of its whole month.
pub fn Tally.new(span: Span, capacity: Size) -> Tally {
  claim result.span == span and result.summarizes([]) and result.rankings is not none

  rankings = Rankings { inbound: Ranking(capacity), outbound: Ranking(capacity) }
  Tally { span, marks: List<Fingerprint?>.filled(span.size(), none), traffic: none, rankings }
}

// Rebuilds a tally that was saved. Returns none if no samples could have given these parts.
pub fn Tally.restore(
  span: Span,
  take marks: List<Fingerprint?>,
  traffic: Traffic,
  take rankings: Rankings?,
) -> Tally? {
  claim if result is some(tally) { tally.span == span }

  if marks.size != span.size() { return none }
  count = marks.count(mark => mark is not none)
  for flow in [traffic.inbound, traffic.outbound] {
    if not can_be(flow, span, marks) or flow.total > i128(flow.peak) * count { return none }
  }

  if rankings is some(both) {
    if both.inbound.count != count or both.outbound.count != count { return none }
    if not can_rank(both.inbound, traffic.inbound, span, marks) { return none }
    if not can_rank(both.outbound, traffic.outbound, span, marks) { return none }
  }

  Tally { span, marks, traffic, rankings }
}

// A ranking starts with the peak, and has no sample that's missing.
fn can_rank(ranked: Ranking, flow: Flow, span: Span, marks: [Fingerprint?]) -> Bool {
  ranked.highest.first() == Reading { bytes: flow.peak, slot: flow.peak_slot }
    and ranked.highest.all(reading => marks.get(reading.slot - span.first) is some(some(_)))
}

pub fn Tally.mark_at(self, slot: Slot) -> Fingerprint? {
  if @span.has(slot) { @marks[slot - @span.first] } else { none }
}

// Two samples can share a fingerprint, so this also asks whether the totals can have this one.
pub fn Tally.holds(self, sample: Sample) -> Bool {
  claim result
    == (@mark_at(sample.slot) == sample.fingerprint()
      and @traffic is some(known)
      and sample.inbound <= known.inbound.peak <= known.inbound.total
      and sample.outbound <= known.outbound.peak <= known.outbound.total)

  @mark_at(sample.slot) == sample.fingerprint() and is_at_least(@traffic, sample.traffic())
}

pub fn Tally.add(edit self, sample: Sample) -> Outcome {
  require @span.has(sample.slot)

  // A sample is counted if and only if its slot was empty.
  claim (result is :counted) == ((old self).mark_at(sample.slot) is none)
  claim (result is :conflict) == not @holds(sample)
  claim if result is not :counted { self == old self }
  claim @span == old @span
  claim @includes(old self)
  claim every slot: Slot {
    slot == sample.slot or @mark_at(slot) == (old self).mark_at(slot)
  }

  claim every samples: [Sample] {
    if result is :counted and (old self).summarizes(samples) { @summarizes(samples + [sample]) }
  }

  claim (@rankings is none) == (old @rankings is none)

  if @holds(sample) { return :repeat }
  if @mark_at(sample.slot) is not none { return :conflict }
  @marks[sample.slot - @span.first] = sample.fingerprint()
  @traffic = combine(@traffic, sample.traffic())
  if edit @rankings is some(rankings) { rankings.add(sample) }
  :counted
}

// Whether every sample of `part` is counted here too, and none of its totals or peaks is higher.
pub fn Tally.includes(self, part: Tally) -> Bool {
  claim result
    == (is_at_least(@traffic, part.traffic) and every slot: Slot {
      if part.mark_at(slot) is not none { @mark_at(slot) == part.mark_at(slot) }
    })

  @has_marks_of(part, part.span) and is_at_least(@traffic, part.traffic)
}

// Whether this has every sample that `other` has in `within`.
pub fn Tally.has_marks_of(self, other: Tally, within: Span) -> Bool {
  claim result == every slot in within.first..within.end {
    if other.mark_at(slot) is not none { @mark_at(slot) == other.mark_at(slot) }
  }

  for slot in within.first..within.end {
    if other.mark_at(slot) is some(mark) and @mark_at(slot) != mark { return false }
  }

  true
}

fn Tally.overlaps(self, part: Tally) -> Bool {
  claim result == any slot: Slot {
    @mark_at(slot) is not none and part.mark_at(slot) is not none
  }

  for slot in part.span.first..part.span.end {
    if part.mark_at(slot) is not none and @mark_at(slot) is not none { return true }
  }

  false
}

// Counts all the samples of a shorter period, or none of them. If only some were counted before,
// it's a conflict, since the rest can't be told apart in `part`'s totals.
pub fn Tally.absorb(edit self, part: Tally) -> Outcome {
  require @span.first <= part.span.first and part.span.end <= @span.end

  claim (result is :repeat) == (old self).includes(part)
  claim (result is :conflict) == not @includes(part)
  claim if not (old self).overlaps(part) { result is not :conflict }
  claim if result is not :counted { self == old self }
  claim @span == old @span
  claim @includes(old self)
  claim every slot: Slot {
    part.mark_at(slot) is not none or @mark_at(slot) == (old self).mark_at(slot)
  }

  claim every ours: [Sample] {
    every theirs: [Sample] {
      if result is :counted and (old self).summarizes(ours) and part.summarizes(theirs) {
        @summarizes(ours + theirs)
      }
    }
  }

  claim (@rankings is none)
    == (old @rankings is none or (result is :counted and part.rankings is none))

  if @includes(part) { return :repeat }
  if @overlaps(part) { return :conflict }

  for slot in part.span.first..part.span.end {
    if part.mark_at(slot) is some(mark) { @marks[slot - @span.first] = mark }
  }

  if part.traffic is some(more) { @traffic = combine(@traffic, more) }
  if part.rankings is some(theirs) {
    if edit @rankings is some(ours) { ours.absorb(theirs) }
  } else {
    @rankings = none
  }

  :counted
}

// Returns the number of samples that were counted in `within`.
pub fn Tally.count(self, within: Span) -> Int {
  require @span.first <= within.first and within.end <= @span.end

  claim result == range_list(within.first, within.end)
    .count(slot => Slot.of(slot) is some(at) and @mark_at(at) is not none)
  claim (result == 0) == every slot in within.first..within.end { @mark_at(slot) is none }

  @marks[within.first - @span.first..within.end - @span.first].count(mark => mark is not none)
}

// Returns the runs of missing samples in `within`, in order.
pub fn Tally.gaps(self, within: Span) -> List<Span> {
  claim every slot: Slot {
    result.any(gap => gap.has(slot)) == (within.has(slot) and @mark_at(slot) is none)
  }

  var gaps = List<Span>()
  for slot in within.first..within.end {
    if @mark_at(slot) is not none { continue }
    if edit gaps.last() is some(gap) and gap.end == slot {
      gap.end = slot + 1
    } else {
      gaps.push(Span { first: slot, end: slot + 1 })
    }
  }

  gaps
}

// Whether this is the exact summary of `samples`, with each of them counted once.
pub spec fn Tally.summarizes(self, samples: [Sample]) -> Bool {
  has_one_for_each_slot(samples)
    and (every sample in samples { @holds(sample) })
    and (every slot: Slot {
      if @mark_at(slot) is not none {
        any sample in samples { sample.slot == slot }
      }
    })
    and is_traffic_of(@traffic, samples)
    and if @rankings is some(both) { both.rank(samples) }
}

// The totals, peaks and gaps depend only on which samples there are, and not on the order in which
// they came or the summaries that they went through.
pub proof fn same_samples_give_same_tally(a: Tally, b: Tally, samples: [Sample], others: [Sample]) {
  require a.summarizes(samples), b.summarizes(others), is_permutation(samples, others)

  claim a.traffic == b.traffic
  claim every slot: Slot { a.mark_at(slot) == b.mark_at(slot) }
}

pub proof fn samples_fit_in_span(tally: Tally, samples: [Sample]) {
  require tally.summarizes(samples)

  claim samples.size <= tally.span.size()

  pigeonhole_in_range(samples, sample => sample.slot, tally.span.first, tally.span.end)
}

spec fn has_one_for_each_slot(samples: [Sample]) -> Bool {
  every i in 0..samples.size {
    every j in 0..i { samples[i].slot != samples[j].slot }
  }
}

spec fn share_no_slot(ours: [Sample], theirs: [Sample]) -> Bool {
  every sample in ours {
    every other in theirs { other.slot != sample.slot }
  }
}

pub spec fn Rankings.rank(self, samples: [Sample]) -> Bool {
  opaque

  @inbound.ranks(inbound_of(samples)) and @outbound.ranks(outbound_of(samples))
}

pub spec fn inbound_of(samples: [Sample]) -> [Reading] {
  samples.map(sample => Reading { bytes: sample.inbound, slot: sample.slot })
}

pub spec fn outbound_of(samples: [Sample]) -> [Reading] {
  samples.map(sample => Reading { bytes: sample.outbound, slot: sample.slot })
}

spec fn is_traffic_of(traffic: Traffic?, samples: [Sample]) -> Bool {
  known = traffic else return samples.size == 0
  is_flow_of(known.inbound, samples, :inbound) and is_flow_of(known.outbound, samples, :outbound)
}

spec type Direction = inbound | outbound

spec fn bytes_of(sample: Sample, direction: Direction) -> Int {
  match direction {
    :inbound => sample.inbound
    :outbound => sample.outbound
  }
}

spec fn is_flow_of(flow: Flow, samples: [Sample], direction: Direction) -> Bool {
  flow.total == samples.sum(sample => bytes_of(sample, direction))
    and (any sample in samples {
      bytes_of(sample, direction) == flow.peak and sample.slot == flow.peak_slot
    })
    and (every sample in samples {
      bytes_of(sample, direction) < flow.peak
        or (bytes_of(sample, direction) == flow.peak and sample.slot >= flow.peak_slot)
    })
}
