// A day or a month, with a tally for each port that has samples in it.
import ./calendar { Interval, Period }
import ./tally { Fingerprint, Outcome, Sample, Slot, Span, Tally }

part proofs/summary

pub type Summary {
  pub readonly period: Period,
  pub readonly interval: Interval,
  pub readonly ports: Map<Text, Tally> = Map(),
}
  claim every _, counted in @ports { counted.span == @period.span(@interval) }

pub Summary is Equal

pub fn Summary.new(period: Period, interval: Interval) -> Summary {
  claim result.period == period and result.interval == interval and result.ports.is_empty()

  Summary { period, interval }
}

pub fn Summary.span(self) -> Span { @period.span(@interval) }

// Even a day's rankings have room for its whole month's bill, since they're folded into that.
pub fn empty_tally(period: Period, interval: Interval) -> Tally {
  Tally(period.span(interval), period.slots_in_month(interval))
}

pub fn Summary.holds(self, port: Str, sample: Sample) -> Bool {
  @ports.get(port) is some(tally) and tally.holds(sample)
}

pub fn Summary.includes(self, port: Str, part: Tally) -> Bool {
  @ports.get(port) is some(tally) and tally.includes(part)
}

// Whether this has every sample of a port that `whole` has in this summary's period.
pub fn Summary.accounts_for(self, port: Str, whole: Tally) -> Bool {
  @ports.get(port) is some(tally) and tally.has_marks_of(whole, @span())
}

pub fn Summary.add(edit self, port: Str, sample: Sample) -> Outcome {
  claim (result is :conflict) == not @holds(port, sample)
  claim (result is :counted) == ((old self).mark_at(port, sample.slot) is none)
  claim @span().has(sample.slot)
  claim every slot: Slot {
    is_new = result is :counted and slot == sample.slot
    @mark_at(port, slot)
      == if is_new { some(sample.fingerprint()) } else { (old self).mark_at(port, slot) }
  }

  claim @differs_only_in(port, old self) and @keeps(old self)
  claim every delivered: [Delivery] {
    if (old self).is_exact(delivered) and delivered.has(Delivery { port, sample }) {
      @is_exact(delivered)
    }
  }

  (period, interval) = (@period, @interval)
  edit counted = @ports.get_or_insert_by(port, () => empty_tally(period, interval))
  spec was = counted
  outcome = counted.add(sample)
  prove every delivered: [Delivery] {
    if (old self).is_exact(delivered) and delivered.has(Delivery { port, sample }) {
      is_exact_tally(port, counted, delivered)
    }
  } by {
    if outcome is :counted { exact_after_sample(port, was, counted, sample, delivered) }
  }

  outcome
}

pub fn Summary.absorb(edit self, port: Str, part: Tally) -> Outcome {
  claim (result is :conflict) == not @includes(port, part)
  claim @span().first <= part.span.first and part.span.end <= @span().end
  claim every slot: Slot {
    is_new = result is :counted and part.mark_at(slot) is not none
    @mark_at(port, slot) == if is_new { part.mark_at(slot) } else { (old self).mark_at(port, slot) }
  }

  claim @differs_only_in(port, old self) and @keeps(old self)
  claim every delivered: [Delivery] {
    if (old self).is_exact(delivered) and is_exact_tally(port, part, delivered) {
      @is_exact(delivered)
    }
  }

  (period, interval) = (@period, @interval)
  edit counted = @ports.get_or_insert_by(port, () => empty_tally(period, interval))
  spec was = counted
  outcome = counted.absorb(part)
  prove every delivered: [Delivery] {
    if (old self).is_exact(delivered) and is_exact_tally(port, part, delivered) {
      is_exact_tally(port, counted, delivered)
    }
  } by {
    if outcome is :counted { exact_after_part(port, was, counted, part, delivered) }
  }

  outcome
}

// Returns a copy that has only the ports that `is_kept` chooses.
pub fn Summary.only(self, is_kept: fn(Str, Tally) -> Bool) -> Summary {
  var kept = self
  kept.ports.retain((port, tally) => is_kept(port, tally))
  kept
}

pub spec fn Summary.mark_at(self, port: Str, slot: Slot) -> Fingerprint? {
  (try @ports.get(port)).mark_at(slot)
}

pub spec fn Summary.differs_only_in(self, port: Str, earlier: Summary) -> Bool {
  @period == earlier.period and @interval == earlier.interval and every other: Text {
    other == port or @ports.get(other) == earlier.ports.get(other)
  }
}

// Whether this has every port and sample of an earlier summary, and no lower total or peak.
pub spec fn Summary.keeps(self, earlier: Summary) -> Bool {
  @period == earlier.period and every port, tally in earlier.ports { @includes(port, tally) }
}

// A sample that the collector wrote for a port, at any time.
pub spec data Delivery { port: Text, sample: Sample }

// Whether each port's totals and peaks are exactly those of the samples whose fingerprints it has,
// all of which were delivered for that port.
pub spec fn Summary.is_exact(self, delivered: [Delivery]) -> Bool {
  every port, tally in @ports { is_exact_tally(port, tally, delivered) }
}

pub spec fn is_exact_tally(port: Str, counted: Tally, delivered: [Delivery]) -> Bool {
  opaque

  any samples: [Sample] { is_made_of(samples, port, counted, delivered) }
}

spec fn is_made_of(samples: [Sample], port: Str, counted: Tally, delivered: [Delivery]) -> Bool {
  counted.summarizes(samples)
    and every sample in samples { delivered.has(Delivery { port, sample }) }
}

// If an exact summary holds a sample, that sample's own bytes are in its totals, unless another
// delivery for the same port and slot had the same fingerprint.
pub proof fn held_sample_is_counted(summary: Summary, held: Delivery, delivered: [Delivery]) {
  require summary.is_exact(delivered), summary.holds(held.port, held.sample)
  require every other in delivered {
    other == held
      or other.port != held.port
      or other.sample.slot != held.sample.slot
      or other.sample.fingerprint() != held.sample.fingerprint()
  }

  claim summary.ports.get(held.port) is some(counted)
    and any samples: [Sample] { counted.summarizes(samples) and samples.has(held.sample) }
}
