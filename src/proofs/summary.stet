// Lemmas about summaries. Most of them name the samples of an exact tally.
part of summary

proof fn exact_by(samples: [Sample], port: Str, counted: Tally, delivered: [Delivery]) {
  require is_made_of(samples, port, counted, delivered)

  claim is_exact_tally(port, counted, delivered)

  tally.samples_fit_in_span(counted, samples)
}

proof fn exact_after_sample(
  port: Str,
  was: Tally,
  now: Tally,
  sample: Sample,
  delivered: [Delivery],
) {
  require is_exact_tally(port, was, delivered), delivered.has(Delivery { port, sample })
  require every samples: [Sample] {
    if was.summarizes(samples) { now.summarizes(samples + [sample]) }
  }

  claim is_exact_tally(port, now, delivered)

  prove every samples: [Sample] {
    if is_made_of(samples, port, was, delivered) { is_exact_tally(port, now, delivered) }
  } by {
    exact_by(samples + [sample], port, now, delivered)
  }
}

proof fn exact_after_part(port: Str, was: Tally, now: Tally, part: Tally, delivered: [Delivery]) {
  require is_exact_tally(port, was, delivered), is_exact_tally(port, part, delivered)
  require every ours: [Sample] {
    every theirs: [Sample] {
      if was.summarizes(ours) and part.summarizes(theirs) { now.summarizes(ours + theirs) }
    }
  }

  claim is_exact_tally(port, now, delivered)

  prove every ours: [Sample] {
    if is_made_of(ours, port, was, delivered) { is_exact_tally(port, now, delivered) }
  } by {
    prove every theirs: [Sample] {
      if is_made_of(theirs, port, part, delivered) { is_exact_tally(port, now, delivered) }
    } by {
      exact_by(ours + theirs, port, now, delivered)
    }
  }
}

proof fn keeps_is_transitive(first: Summary, second: Summary, third: Summary) {
  about second.keeps(first), third.keeps(second)

  claim if second.keeps(first) and third.keeps(second) { third.keeps(first) }
}
