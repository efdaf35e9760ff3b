// What a port is billed on for a month.
import ./calendar { Interval }
import ./ranking { Reading }
import ./tally { Tally }

pub type Figure =
  | no_samples
  | unknown  // Some of its samples were summarized before rankings were kept.
  | exact(inbound: Reading, outbound: Reading, bits_per_second: i128)

pub fn figure_of(month: Tally, interval: Interval) -> Figure {
  if month.traffic is none { return :no_samples }
  rankings = month.rankings else return :unknown
  (inbound, outbound) = (rankings.inbound.percentile(), rankings.outbound.percentile())
  :exact(inbound, outbound, i128(max(inbound.bytes, outbound.bytes)) * 8 / (interval * 60))
}
