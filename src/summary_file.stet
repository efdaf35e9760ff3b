// A summary's file has a line of JSON for its header, and then one for each port. It's the only
// record left once the samples are gone, so it can be read without this program.
import crc
import json { Json }
import ./calendar { Interval, Period }
import ./ranking { Ranking, Reading }
import ./summary { Summary }
import ./tally { Fingerprint, Flow, Rankings, Slot, Span, Tally, Traffic }

// `crc32` covers all the lines after the header.
data Header { period: Period, minutes: Interval, crc32: u32 }

data Row {
  port: Text,
  inbound: SavedFlow,
  outbound: SavedFlow,
  missing: List<Gap>,
  fingerprints: List<u8>,  // four bytes for each sample that isn't missing, in order
  highest: Highest?,       // none if any of its samples was summarized before these were kept
}

data SavedFlow { total: i128, peak: u64, peak_at: Moment }
data Gap { from: Moment, samples: Size }

// A reading is its bytes in 64 bits, and then in 16 how many slots into the period it is. A month
// has at most 44,640.
data Highest { inbound: List<u8>, outbound: List<u8> }

const reading_size = 10

Header is Json { is_saved = true }
Row is Json { is_saved = true }

pub table Damage | message: Str {
  bad_header     | "it has no summary's header"
  bad_checksum   | "its checksum is wrong"
  bad_row        | "a port's line makes no sense"
  other_period   | "it's the summary of another period"
  other_interval | "it was made for another interval between samples"
}

pub fn encode(summary: Summary) -> Text {
  var rows = ""
  for port in summary.ports.keys().sorted() {
    rows.add(json.encode(row_of(port, summary.ports[port], summary.interval)))
    rows.push('\n')
  }

  header = Header { period: summary.period, minutes: summary.interval, crc32: crc.crc32(0, rows) }
  "{json.encode(header)}\n{rows}"
}

fn row_of(port: Str, tally: Tally, interval: Interval) -> Row {
  traffic = tally.traffic else panic("a port is only in a summary once it has a sample")
  var fingerprints = List<u8>()
  for mark in tally.marks {
    if mark is some(fingerprint) { fingerprints.put_le32(fingerprint) }
  }

  missing = tally.gaps(tally.span).map(gap => {
    Gap { from: calendar.start_of(gap.first, interval), samples: gap.size() }
  })

  Row {
    port,
    inbound: saved_flow(traffic.inbound, interval),
    outbound: saved_flow(traffic.outbound, interval),
    missing,
    fingerprints,
    highest: tally.rankings.map(both => {
      Highest { inbound: pack(both.inbound, tally.span), outbound: pack(both.outbound, tally.span) }
    }),
  }
}

fn pack(ranked: Ranking, span: Span) -> List<u8> {
  var packed = List<u8>()
  packed.reserve(ranked.highest.size * reading_size)
  for reading in ranked.highest {
    packed.put_le64(reading.bytes)
    packed.put_le16(u16(reading.slot - span.first))
  }

  packed
}

fn saved_flow(flow: Flow, interval: Interval) -> SavedFlow {
  peak_at = calendar.start_of(flow.peak_slot, interval)
  SavedFlow { total: flow.total, peak: flow.peak, peak_at }
}

// Reads the header at the start of a file, and checks nothing else.
pub fn interval_of(start: [u8]) -> Interval? {
  header = json.decode_saved<Header>(start.cut('\n').0) catch _ { return none }
  header.minutes
}

// Rankings are most of a daily summary, so it's much quicker to read one without them. They're then
// not checked either. A summary needs them if it's to be billed or saved again.
pub type Decoding = with_rankings | without_rankings

pub fn decode(contents: [u8], period: Period, interval: Interval, decoding: Decoding) -> Summary {
  claim if succeeds { result.period == period }

  (first_line, some(rows)) = contents.cut('\n') else fail Damage.bad_header
  header = json.decode_saved<Header>(first_line) catch _ { fail Damage.bad_header }
  if header.crc32 != crc.crc32(0, rows) { fail Damage.bad_checksum }
  if header.period != period { fail Damage.other_period }
  if header.minutes != interval { fail Damage.other_interval }

  var summary = Summary(period, interval)
  for line in rows.split('\n') {
    if line.is_empty() { continue }
    var row = json.decode_saved<Row>(line) catch _ { fail Damage.bad_row }
    if decoding is :without_rankings { row.highest = none }
    tally = tally_of(row, period, interval) else fail Damage.bad_row
    if summary.ports.has(row.port) { fail Damage.bad_row }
    _ = summary.absorb(row.port, tally)
  }

  summary
}

fn tally_of(row: Row, period: Period, interval: Interval) -> Tally? {
  traffic = Traffic {
    inbound: try flow_of(row.inbound, interval),
    outbound: try flow_of(row.outbound, interval),
  }

  (span, capacity) = (period.span(interval), period.slots_in_month(interval))
  marks = try marks_of(row, span, interval)
  highest = row.highest else return Tally.restore(span, marks, traffic, none)
  count = row.fingerprints.size / 4
  rankings = Rankings {
    inbound: try unpack(highest.inbound, count, span, capacity),
    outbound: try unpack(highest.outbound, count, span, capacity),
  }

  Tally.restore(span, marks, traffic, rankings)
}

fn unpack(packed: [u8], count: Size, span: Span, capacity: Size) -> Ranking? {
  var highest = List<Reading>()
  highest.reserve(packed.size / reading_size)
  for reading in packed.chunks(reading_size) {
    slot = try Slot.of(span.first + try reading.le16(8))
    highest.push(Reading { bytes: try reading.le64(0), slot })
  }

  Ranking.restore(capacity, count, highest)
}

fn flow_of(saved: SavedFlow, interval: Interval) -> Flow? {
  peak_slot = try calendar.slot_starting(saved.peak_at, interval)
  Flow { total: saved.total, peak: saved.peak, peak_slot }
}

fn marks_of(row: Row, span: Span, interval: Interval) -> List<Fingerprint?>? {
  var marks = List<Fingerprint?>.filled(span.size(), some(0))
  for gap in row.missing {
    first = try calendar.slot_starting(gap.from, interval)
    if not span.has(first) or gap.samples > span.end - first { return none }
    for slot in first..first + gap.samples { marks[slot - span.first] = none }
  }

  var at = 0
  for edit mark in marks {
    if mark is none { continue }
    mark = try row.fingerprints.le32(at)
    at += 4
  }

  if at == row.fingerprints.size { marks } else { none }
}
