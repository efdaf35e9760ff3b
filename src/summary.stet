// A day or a month, with a tally for each port that has samples in it.
import ./calendar { Interval, Period }
import ./tally { Outcome, Sample, Span, Tally }

pub type Summary {
  pub readonly period: Period,
  pub readonly interval: Interval,
  pub readonly ports: Map<Text, Tally> = Map(),
}

pub Summary is Equal

pub fn Summary.new(period: Period, interval: Interval) -> Summary { Summary { period, interval } }

pub fn Summary.span(self) -> Span { @period.span(@interval) }

pub fn Summary.holds(self, port: Str, sample: Sample) -> Bool {
  @ports.get(port) is some(tally) and tally.holds(sample)
}

pub fn Summary.includes(self, port: Str, part: Tally) -> Bool {
  @ports.get(port) is some(tally) and tally.includes(part)
}

pub fn Summary.add(edit self, port: Str, sample: Sample) -> Outcome {
  span = @span()
  @ports.get_or_insert_by(port, () => Tally(span)).add(sample)
}

pub fn Summary.absorb(edit self, port: Str, part: Tally) -> Outcome {
  span = @span()
  @ports.get_or_insert_by(port, () => Tally(span)).absorb(part)
}

// Returns a copy that has only the ports that `is_kept` chooses.
pub fn Summary.only(self, is_kept: fn(Str, Tally) -> Bool) -> Summary {
  var kept = self
  kept.ports.retain((port, tally) => is_kept(port, tally))
  kept
}
