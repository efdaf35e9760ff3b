// The highest of a port's samples in one direction, which are all that a bill needs.
import ./percentile { Percentile }
import ./tally { Slot }

part proofs/ranking

// One direction of a sample.
pub data Reading { bytes: u64, slot: Slot }

// A bill orders samples from most bytes to fewest, and the earlier first among equals.
fn Reading.outranks(self, other: Reading) -> Bool {
  @bytes > other.bytes or (@bytes == other.bytes and @slot < other.slot)
}

// `count` readings were added, and `highest` has the first of them, in order. Late ones move the
// percentile down, so it keeps as many as the 90th would need if the count rose to `capacity`. One
// that was saved when bills only had the 95th may have just enough for that.
pub type Ranking {
  pub readonly capacity: Size,
  pub readonly count: Size = 0,
  pub readonly highest: List<Reading> = [],
}
  claim min(@count, fewest_kept(@capacity)) <= @highest.size <= min(@count, most_kept(@capacity))

// Bills had only this one at first. Saved summaries depend on it, even if the default changes.
const original_percentile = Percentile { percent: 95 }

fn most_kept(capacity: Size) -> Int { percentile.lowest.passed_over(capacity) + 1 }
fn fewest_kept(capacity: Size) -> Int { original_percentile.passed_over(capacity) + 1 }

fn Ranking.has_all(self) -> Bool { @highest.size == @count }

pub fn Ranking.new(capacity: Size) -> Ranking {
  claim result.capacity == capacity and result.ranks([]) and result.has_full_depth()

  Ranking { capacity }
}

// Rebuilds a ranking that was saved. Returns none if no readings could have given these parts.
pub fn Ranking.restore(capacity: Size, count: Size, take highest: List<Reading>) -> Ranking? {
  if highest.size < min(count, fewest_kept(capacity)) { return none }
  if highest.size > min(count, most_kept(capacity)) { return none }
  for at in 1..highest.size {
    if not highest[at - 1].outranks(highest[at]) { return none }
  }

  Ranking { capacity, count, highest }
}

pub fn Ranking.add(edit self, reading: Reading) {
  claim every readings: [Reading] {
    if (old self).ranks(readings) and not readings.has(reading) { @ranks(readings + [reading]) }
  }

  claim if (old self).has_full_depth() { @has_full_depth() }

  // Below the last reading that was kept, those that weren't may come first.
  at = @highest.partition_point(kept => kept.outranks(reading))
  if at < @highest.size or @has_all() { @highest.insert(at, reading) }
  @highest.truncate(most_kept(@capacity))
  @count += 1
}

// Adds all the readings of another ranking, which has none of this one's.
pub fn Ranking.absorb(edit self, part: Ranking) {
  require part.capacity == @capacity

  claim every ours: [Reading] {
    every theirs: [Reading] {
      if (old self).ranks(ours) and part.ranks(theirs) and are_apart(ours, theirs) {
        @ranks(ours + theirs)
      }
    }
  }

  claim if (old self).has_full_depth() and part.has_full_depth() { @has_full_depth() }

  known = min(@known_places(part), part.known_places(self))
  @highest = merge(@highest, part.highest, min(known, most_kept(@capacity)))
  @count += part.count
}

// Returns how many of two rankings' readings are sure to come before any that this one left out.
fn Ranking.known_places(self, other: Ranking) -> Int {
  claim every left_out: Reading {
    if not @has_all() and count_before(left_out, @highest) == @highest.size {
      result <= @highest.size + count_before(left_out, other.highest)
    }
  }

  if @has_all() { return @highest.size + other.highest.size }
  last = @highest[@highest.size - 1]
  @highest.size + other.highest.count(reading => reading.outranks(last))
}

// Returns the first `limit` readings of two lists that are each in order.
fn merge(ours: [Reading], theirs: [Reading], limit: Size) -> List<Reading> {
  claim result.size == min(ours.size + theirs.size, limit)
  claim if is_in_order(ours) and is_in_order(theirs) and are_apart(ours, theirs) {
    is_top_of(result, ours + theirs, limit)
  }

  size = min(ours.size + theirs.size, limit)
  var merged = List<Reading>(), i = 0, j = 0
  merged.reserve(size)
  while i + j < size {
    invariant every kept in merged { ours.has(kept) or theirs.has(kept) }
    invariant every other: Reading {
      count_before(other, merged)
        == count_before(other, ours[..i]) + count_before(other, theirs[..j])
    }

    invariant if is_in_order(ours) and is_in_order(theirs) and are_apart(ours, theirs) {
      is_in_order(merged) and every kept in merged {
        (every at in i..ours.size { kept.outranks(ours[at]) })
          and every at in j..theirs.size { kept.outranks(theirs[at]) }
      }
    }

    if j == theirs.size or (i < ours.size and ours[i].outranks(theirs[j])) {
      merged.push(ours[i])
      i += 1
    } else {
      merged.push(theirs[j])
      j += 1
    }
  }

  merged
}

// Returns none if that reading wasn't kept.
pub fn Ranking.reading_at(self, percentile: Percentile) -> Reading? {
  require 0 < @count <= @capacity

  claim every readings: [Reading] {
    if @ranks(readings) and result is some(billed) { is_percentile(billed, readings, percentile) }
  }

  claim (result is not none) == @reaches(percentile)
  claim if percentile.percent >= 95 or @has_full_depth() { result is not none }

  passed_over = percentile.passed_over(@count)
  billed = try @highest.get(passed_over)
  prove if is_in_order(@highest) { count_before(billed, @highest) == passed_over }

  billed
}

// How many of the readings have more bytes than this one, or as many and are earlier.
spec fn count_before(reading: Reading, readings: [Reading]) -> Int {
  readings.count(other => {
    other.bytes > reading.bytes or (other.bytes == reading.bytes and other.slot < reading.slot)
  })
}

// Whether this is the reading that comes next once the share above the percentile is passed over.
pub spec fn is_percentile(reading: Reading, readings: [Reading], percentile: Percentile) -> Bool {
  readings.has(reading)
    and count_before(reading, readings) == readings.size * (100 - percentile.percent) / 100
}

// Whether it kept more than the share of its readings that's above the percentile.
pub spec fn Ranking.reaches(self, percentile: Percentile) -> Bool {
  @highest.size * 100 > @count * (100 - percentile.percent)
}

// Whether it has as many readings as any percentile could need.
pub spec fn Ranking.has_full_depth(self) -> Bool {
  @highest.size == min(@count, most_kept(@capacity))
}

// Whether this is the ranking of just these readings, each counted once.
pub spec fn Ranking.ranks(self, readings: [Reading]) -> Bool {
  opaque

  @count == readings.size and is_top_of(@highest, readings, @highest.size)
}
