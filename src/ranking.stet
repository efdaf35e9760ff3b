// The highest of a port's samples in one direction, which are all that a 95th percentile needs.
import ./tally { Slot }

// One direction of a sample.
pub data Reading { bytes: u64, slot: Slot }

// A bill orders samples from most bytes to fewest, and the earlier first among equals.
fn Reading.outranks(self, other: Reading) -> Bool {
  @bytes > other.bytes or (@bytes == other.bytes and @slot < other.slot)
}

// The 95th percentile comes after one in this many readings.
const one_in = 20

// `count` readings were added, and `highest` has the first of them, in order. Late ones move the
// percentile down, so it keeps as many as would be needed if the count rose to `capacity`.
pub type Ranking {
  pub readonly capacity: Size,
  pub readonly count: Size = 0,
  pub readonly highest: List<Reading> = [],
}

fn most_kept(capacity: Size) -> Int { capacity / one_in + 1 }

pub fn Ranking.new(capacity: Size) -> Ranking { Ranking { capacity } }

// Rebuilds a ranking that was saved. Returns none if no readings could have given these parts.
pub fn Ranking.restore(capacity: Size, count: Size, take highest: List<Reading>) -> Ranking? {
  if highest.size != min(count, most_kept(capacity)) { return none }
  for at in 1..highest.size {
    if not highest[at - 1].outranks(highest[at]) { return none }
  }

  Ranking { capacity, count, highest }
}

pub fn Ranking.add(edit self, reading: Reading) {
  @highest.insert(@highest.partition_point(kept => kept.outranks(reading)), reading)
  @highest.truncate(most_kept(@capacity))
  @count += 1
}

// Adds all the readings of another ranking, which has none of this one's.
pub fn Ranking.absorb(edit self, part: Ranking) {
  require part.capacity == @capacity

  @highest = merge(@highest, part.highest, most_kept(@capacity))
  @count += part.count
}

// Returns the first `limit` readings of two lists that are each in order.
fn merge(ours: [Reading], theirs: [Reading], limit: Size) -> List<Reading> {
  size = min(ours.size + theirs.size, limit)
  var merged = List<Reading>(), i = 0, j = 0
  merged.reserve(size)
  while i + j < size {
    if j == theirs.size or (i < ours.size and ours[i].outranks(theirs[j])) {
      merged.push(ours[i])
      i += 1
    } else {
      merged.push(theirs[j])
      j += 1
    }
  }

  merged
}

pub fn Ranking.percentile(self) -> Reading {
  require 0 < @count <= @capacity

  @highest[@count / one_in]
}
