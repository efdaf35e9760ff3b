// What a port is billed on for a month.
import ./calendar { Interval }
import ./percentile { Percentile }
import ./ranking { Reading }
import ./tally { Sample, Tally }

pub type Figure =
  | no_samples
  | unknown  // It was summarized before rankings were kept, or before they went this far down.
  | exact(inbound: Reading, outbound: Reading, bits_per_second: i128)

pub fn figure_of(month: Tally, interval: Interval, percentile: Percentile) -> Figure {
  claim result.is_that_of(month, interval, percentile)
  claim if percentile.percent >= 95 and month.rankings is not none { result is not :unknown }

  if month.traffic is none { return :no_samples }
  rankings = month.rankings else return :unknown
  inbound = rankings.inbound.reading_at(percentile) else return :unknown
  outbound = rankings.outbound.reading_at(percentile) else return :unknown
  :exact(inbound, outbound, i128(max(inbound.bytes, outbound.bytes)) * 8 / (interval * 60))
}

pub spec fn Figure.is_that_of(
  self,
  month: Tally,
  interval: Interval,
  percentile: Percentile,
) -> Bool {
  is_kept = month.rankings is some(both)
    and both.inbound.reaches(percentile)
    and both.outbound.reaches(percentile)
  (self is :unknown) == (month.traffic is not none and not is_kept) and every samples: [Sample] {
    if month.summarizes(samples) { @is_right_for(samples, interval, percentile) }
  }
}

spec fn Figure.is_right_for(
  self,
  samples: [Sample],
  interval: Interval,
  percentile: Percentile,
) -> Bool {
  match self {
    :no_samples => samples.size == 0
    :unknown => samples.size > 0
    :exact(inbound, outbound, rate) => {
      (bits, seconds) = (max(Int(inbound.bytes), Int(outbound.bytes)) * 8, interval * 60)
      ranking.is_percentile(inbound, tally.inbound_of(samples), percentile)
        and ranking.is_percentile(outbound, tally.outbound_of(samples), percentile)
        and rate * seconds <= bits < (rate + 1) * seconds
    }
  }
}

// A bill depends only on which samples there are, and not on the order in which they came or the
// summaries that they went through.
pub proof fn same_samples_give_same_figure(
  a: Figure,
  b: Figure,
  samples: [Sample],
  others: [Sample],
  interval: Interval,
  percentile: Percentile,
) {
  require a.is_right_for(samples, interval, percentile),
    b.is_right_for(others, interval, percentile)
  require is_permutation(samples, others)

  claim a == b or a is :unknown or b is :unknown

  if a is :exact(a_in, a_out, _) and b is :exact(b_in, b_out, _) {
    ranking.percentile_is_unique(
      a_in,
      b_in,
      tally.inbound_of(samples),
      tally.inbound_of(others),
      percentile,
    )
    ranking.percentile_is_unique(
      a_out,
      b_out,
      tally.outbound_of(samples),
      tally.outbound_of(others),
      percentile,
    )
  }
}

pub proof fn higher_percentile_is_never_lower(
  a: Figure,
  b: Figure,
  samples: [Sample],
  interval: Interval,
  lower: Percentile,
  higher: Percentile,
) {
  require a.is_right_for(samples, interval, lower), b.is_right_for(samples, interval, higher)
  require lower.percent <= higher.percent

  claim if a is :exact(a_in, a_out, a_rate) and b is :exact(b_in, b_out, b_rate) {
    a_in.bytes <= b_in.bytes and a_out.bytes <= b_out.bytes and a_rate <= b_rate
  }
}
