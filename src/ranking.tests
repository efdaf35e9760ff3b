import ./percentile { usual }

fn ranking_of(capacity: Size, readings: [Reading]) -> Ranking {
  var ranking = Ranking(capacity)
  for reading in readings { ranking.add(reading) }
  ranking
}

fn in_order(readings: [Reading]) -> List<Reading> {
  readings.sorted_by(reading => (u64.max_value() - reading.bytes, reading.slot))
}

// Each has one byte more than the one before it.
fn rising(count: Size) -> List<Reading> {
  List.filled_by(count, slot => Reading { bytes: u64(slot + 1), slot })
}

expect ranking_of(40, rising(1)).reading_at(usual)?.bytes == 1
expect ranking_of(40, rising(19)).reading_at(usual)?.bytes == 19
expect ranking_of(40, rising(20)).reading_at(usual)?.bytes == 19
expect ranking_of(40, rising(40)).reading_at(usual)?.bytes == 38
expect ranking_of(8928, rising(8928)).reading_at(usual)?.bytes == 8928 - 446
expect ranking_of(8928, rising(8928)).highest.size == 893
expect ranking_of(8928, rising(8928)).reading_at(Percentile { percent: 90 })?.bytes == 8928 - 892

test "the earlier of equal readings comes first, whichever was added first" {
  zeros = List.filled_by(20, slot => Reading { bytes: 0, slot })
  expect ranking_of(40, each(zeros, zeros.reversed())).reading_at(usual) == zeros[1]
}

test "low readings that come late move the percentile down" {
  var ranking = ranking_of(60, rising(4))
  for slot in 4..60 {
    ranking.add(Reading { bytes: 0, slot })
    expect ranking.reading_at(usual)?.bytes == 4 - (slot + 1) / 20
  }
}

type Part = Int where 0 <= it < 3

test "any mix of parts gives what sorting all the readings does" (
  first: (u64, Part),
  rest: List<(u64, Part)>,
) {
  // Repeating the pattern makes ties, and enough readings for most of them to be dropped.
  pattern = [first] + rest
  count = each(1, 19, 20, 99, 100)
  readings = List.filled_by(count, at => {
    Reading { bytes: pattern[at % pattern.size].0, slot: at * 37 % 100 }
  })

  var parts = List.filled(3, Ranking(100)), whole = Ranking(100)
  for at, reading in readings { parts[pattern[at % pattern.size].1].add(reading) }
  for part in parts { whole.absorb(part) }

  sorted = in_order(readings)
  expect whole.reading_at(usual) == sorted[count / 20]
  for percent in 90..=99 {
    expect whole.reading_at(Percentile { percent }) == sorted[count * (100 - percent) / 100]
  }

  expect whole == ranking_of(100, readings)
  expect Ranking.restore(100, count, whole.highest) == whole
}

test "one that was saved for the 95th gains just the readings whose places are sure" (
  first: (u64, Part),
  rest: List<(u64, Part)>,
) {
  pattern = [first] + rest
  readings = List.filled_by(each(50, 100), at => {
    Reading { bytes: pattern[at % pattern.size].0, slot: at * 37 % 100 }
  })

  saved_count = each(6, 7, 45)
  kept = in_order(readings[..saved_count])[..6]
  saved = Ranking.restore(100, saved_count, kept) else panic("the 95th of 100 needs six")
  var parts = [Ranking(100), saved, Ranking(100)], one_by_one = saved, whole = Ranking(100)
  for at in saved_count..readings.size {
    parts[pattern[at % pattern.size].1].add(readings[at])
    one_by_one.add(readings[at])
  }

  for part in parts { whole.absorb(part) }

  sure = in_order(readings).filter(reading => saved_count == 6 or not kept[5].outranks(reading))
  expect whole.highest == sure.first_items(11)
  expect whole == one_by_one
  expect Ranking.restore(100, readings.size, whole.highest) == whole
}

test "a saved ranking has to be in order, and neither short nor long" {
  [least, low, middle, high] = rising(4) else panic("there are four")
  expect Ranking.restore(20, 3, [high, middle]) is not none
  expect Ranking.restore(20, 3, [high]) is none
  expect Ranking.restore(20, 3, [high, middle, low]) is not none
  expect Ranking.restore(20, 2, [high, middle, low]) is none
  expect Ranking.restore(20, 4, [high, middle, low, least]) is none
  expect Ranking.restore(20, 3, [middle, high]) is none
  expect Ranking.restore(20, 3, [high, high]) is none
}
