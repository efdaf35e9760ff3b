import time { Date, YearMonth }
import ./tally { Sample }

const day = Period.day(Date { year: 2026, month: 10, day: 3 })
const six_hours = 360

fn decode_all(contents: [u8], period: Period, interval: Interval) -> Summary {
  decode(contents, period, interval, :with_rankings)
}

fn small_summary() -> Summary {
  var summary = Summary(day, six_hours)
  first = summary.span().first
  _ = summary.add("xe-1", Sample { slot: first, inbound: 10, outbound: 0 })
  _ = summary.add("xe-1", Sample { slot: first + 3, inbound: 30, outbound: 0 })
  summary
}

// This is how it was written before there were bills.
const unranked_row = `{"port":"xe-1",`
  + `"inbound":{"total":"40","peak":30,"peak_at":"2026-10-03T18:00:00.000Z"},`
  + `"outbound":{"total":"0","peak":0,"peak_at":"2026-10-03T00:00:00.000Z"},`
  + `"missing":[{"from":"2026-10-03T06:00:00.000Z","samples":2}],`
  + `"fingerprints":"efEIGGCDHio="}`

const small_inbound = "HgAAAAAAAAADAAoAAAAAAAAAAAA="

const small_row = unranked_row.trim_suffix("}")
  + `,"highest":{"inbound":"`
  + small_inbound
  + `","outbound":"AAAAAAAAAAAAAAAAAAAAAAAAAwA="}}`

fn file_with(rows: Str) -> Text {
  `{"period":"2026-10-03","minutes":360,"crc32":` + "{crc.crc32(0, "{rows}\n")}}\n{rows}\n"
}

// The base64 here was worked out with Python. Old summaries depend on its never changing.
expect encode(small_summary()) == file_with(small_row)

test "a summary that has no rankings opens, and is written back as it was" {
  earlier = decode_all(file_with(unranked_row), day, six_hours)
  expect earlier.ports["xe-1"].rankings is none
  expect earlier.ports["xe-1"].traffic == small_summary().ports["xe-1"].traffic
  expect encode(earlier) == file_with(unranked_row)
  expect decode(file_with(small_row), day, six_hours, :without_rankings) == earlier
}

test "the last minute of the longest month reads back" {
  month = Period.month(YearMonth { year: 2026, month: 10 })
  var summary = Summary(month, 1)
  _ = summary.add("a", Sample { slot: summary.span().end - 1, inbound: 1, outbound: 2 })
  expect decode_all(encode(summary), month, 1) == summary
}

test "rankings make a full month's line less than half as long again" {
  (year, month) = each((2027, 1), (2027, 2), (2028, 2), (2027, 4))
  bytes = each(0, u64.max_value())
  var summary = Summary(:month(YearMonth { year, month }), 5)
  span = summary.span()
  for slot in span.first..span.end {
    _ = summary.add("a", Sample { slot, inbound: bytes, outbound: bytes })
  }

  written = encode(summary)
  expect written.size * 2 < written.cut_text(`,"highest"`).0.size * 3
}

type Offset = Int where 0 <= it < 28 * 4

test "a summary reads back as it was written" (
  month: YearMonth,
  readings: List<(Text, List<(Offset, u64, u64)>)>,
) {
  var summary = Summary(:month(month), six_hours)
  for (port, samples) in readings {
    for (at, inbound, outbound) in samples {
      _ = summary.add(port, Sample { slot: summary.span().first + at, inbound, outbound })
    }
  }

  expect decode_all(encode(summary), :month(month), six_hours) == summary
}

test "a file that's cut short or has a wrong bit is refused" {
  whole = encode(small_summary()).into_bytes()
  for at in 0..whole.size {
    expect decode_all(whole[..at], day, six_hours) fails _
    var damaged = copy whole
    damaged[at] ^= 1
    expect decode_all(damaged, day, six_hours) fails _
  }
}

test "a summary isn't taken for that of another period or interval" {
  contents = encode(small_summary())
  expect decode_all(contents, :day(Date { year: 2026, month: 10, day: 4 }), 360) fails :other_period
  expect decode_all(contents, day, 5) fails :other_interval
}

test "a line that no samples could give is refused, even with the right checksum" {
  rows = each(
    small_row.replace(`"40"`, `"61"`),
    small_row.replace(`"40"`, `"29"`),
    small_row.replace("T18", "T12"),
    small_row.replace(`"samples":2`, `"samples":1`),
    small_row.replace(`"samples":2`, `"samples":3`),
    small_row.replace(`"samples":2`, `"samples":4`),
    small_row.replace("03T06", "02T06"),
    "{small_row}\n{small_row}",
  )

  expect decode_all(file_with(rows), day, six_hours) fails :bad_row
}

test "a ranking that its line's samples couldn't give is refused" {
  inbound = each(
    "",
    "HgAAAAAAAAADAA==",              // One is left out.
    "HgAAAAAAAAADAAoAAAAAAAAA",      // One is cut short.
    "HgAAAAAAAAADAB8AAAAAAAAAAAA=",  // They're out of order.
    "HQAAAAAAAAADAAoAAAAAAAAAAAA=",  // The first isn't the peak.
    "HgAAAAAAAAADAAoAAAAAAAAAAQA=",  // The second is of a missing sample.
    "HgAAAAAAAAADAAoAAAAAAAAABAA=",  // It's of the next day.
  )

  rows = small_row.replace(small_inbound, inbound)
  expect decode_all(file_with(rows), day, six_hours) fails :bad_row
}
