// The tables that the commands print. Cells are separated by tabs, and "-" is no value.
import io
import time { Date, YearMonth }
import ./bill { Figure }
import ./calendar { Days, Interval, Period }
import ./disputes { Disputes, Name }
import ./disputes_file
import ./interval_check
import ./listing
import ./outbox { Outbox }
import ./percentile { Percentile }
import ./ranking { Reading }
import ./summary_file { Decoding }
import ./survey { Month, PortDay, Query }
import ./tally { Flow, Slot, Span, Traffic }
import ./timeline { Run, Timeline }
import ./tree { Tree }

pub fn print_disputes(disputes: Disputes) {
  Console.print("name\tfrom\tto\tport")
  for dispute in disputes.open {
    cells = "{dispute.name}\t{dispute.from}\t{dispute.to}"
    if dispute.ports.is_empty() { Console.print("{cells}\t*") }
    for port in dispute.ports { Console.print("{cells}\t{port}") }
  }
}

// Every table does its reading inside this. `minutes` is checked again afterwards, since the first
// summary may have been made meanwhile.
fn with_interval_checked<T: Owned, E>(archive: Tree, read: fn() -> T fails E) -> T {
  interval_check.run(archive)
  answer = read()
  interval_check.run(archive)
  answer
}

// Takes a turn to read a month, and then prints what was held back.
fn read_month(archive: Tree, month: YearMonth, query: Query, edit outbox: Outbox) -> Month {
  surveyed = survey.read_month(archive, month, query, edit outbox)
  outbox.print_held()
  surveyed
}

fn read_period(
  archive: Tree,
  period: Period,
  ports: [Text],
  decoding: Decoding,
  edit outbox: Outbox,
) -> Month {
  claim if succeeds and period is :month(_) { result.whole.period == period }
  claim if succeeds {
    any survey.read_month(_, _, query, _) returned surveyed {
      identical(surveyed, result) and query.decoding == decoding
    }
  }

  query = Query { days: period.days(), ports, decoding }
  with_interval_checked(archive, () => {
    // This fails if a level's folder is gone, and names any stray, which may belong to the period.
    _ = listing.months(archive, edit outbox)
    read_month(archive, period.year_month(), query, edit outbox)
  })
}

pub fn print_totals(archive: Tree, period: Period, only_ports: [Text], edit outbox: Outbox) {
  // Each slot is counted as a sample or as missing, and any numbers are the survey's.
  claim before print_total(port, count, missing, traffic, _) {
    span = period.span(archive.policy.minutes)
    any survey.read_month(_, _, _, _) returned surveyed {
      count == samples_in(surveyed, port, span)
        and missing == span.size() - count
        and match period {
          :month(_) =>
            surveyed.whole.period == period and traffic == surveyed.whole.ports.get(port)?.traffic
          :day(day) => traffic is none or any known in surveyed.port_days {
            known.port == port and known.day == day and known.traffic == traffic
          }
        }
    }
  }

  surveyed = read_period(archive, period, only_ports, :without_rankings, edit outbox)
  prove if period is :month(_) { surveyed.whole.period == period }
  prove if period is :day(day) {
    every known in surveyed.port_days { known.day == day }
  }

  interval = archive.policy.minutes
  span = period.span(interval)
  Console.print(
    "port\tsamples\tmissing\tin_bytes\tin_peak\tin_peak_at\tout_bytes\tout_peak\tout_peak_at"
  )

  for port in surveyed.ports.keys().sorted() {
    tally = surveyed.tally_of(port)
    count = tally.count(span)
    traffic = match period {
      :month(_) => tally.traffic
      :day(_) => surveyed.port_days.first_where(other => other.port == port)?.traffic
    }

    print_total(port, count, span.size() - count, traffic, interval)
  }
}

spec fn samples_in(surveyed: Month, port: Str, span: Span) -> Int {
  range_list(span.first, span.end)
    .count(at => Slot.of(at) is some(slot) and surveyed.whole.mark_at(port, slot) is not none)
}

fn print_total(port: Str, count: Int, missing: Int, traffic: Traffic?, interval: Interval) {
  // Where there's nothing to add up, no number is printed, not even a zero.
  claim if count == 0 {
    io.printed() == "{port}\t{count}\t{missing}\t-\t-\t-\t-\t-\t-\n".bytes
  }

  claim if count != 0 and traffic is none {
    io.printed() == "{port}\t{count}\t{missing}\t?\t?\t?\t?\t?\t?\n".bytes
  }

  Console.print("{port}\t{count}\t{missing}\t{traffic_cells(traffic, count, interval)}")
}

// "?" is traffic that was counted, but is only known for the whole month.
fn traffic_cells(traffic: Traffic?, count: Int, interval: Interval) -> Text {
  if count == 0 { return "-\t-\t-\t-\t-\t-" }
  known = traffic else return "?\t?\t?\t?\t?\t?"
  "{flow_cells(known.inbound, interval)}\t{flow_cells(known.outbound, interval)}"
}

fn flow_cells(flow: Flow, interval: Interval) -> Text {
  "{flow.total}\t{flow.peak}\t{calendar.format(flow.peak_slot, interval)}"
}

pub fn print_gaps(archive: Tree, period: Period, only_ports: [Text], edit outbox: Outbox) {
  // A port's gaps are exactly its slots that have no sample.
  claim before print_gaps_of(port, gaps, _) {
    any survey.read_month(_, _, _, _) returned surveyed {
      every slot: Slot {
        gaps.any(gap => gap.has(slot))
          == (period.span(archive.policy.minutes).has(slot)
            and surveyed.whole.mark_at(port, slot) is none)
      }
    }
  }

  surveyed = read_period(archive, period, only_ports, :without_rankings, edit outbox)
  interval = archive.policy.minutes
  Console.print("port\tfrom\tuntil\tmissing")
  for port in surveyed.ports.keys().sorted() {
    print_gaps_of(port, surveyed.tally_of(port).gaps(period.span(interval)), interval)
  }
}

fn print_gaps_of(port: Str, gaps: [Span], interval: Interval) {
  for gap in gaps {
    (from, until) = (calendar.format(gap.first, interval), calendar.format(gap.end, interval))
    Console.print("{port}\t{from}\t{until}\t{gap.size()}")
  }
}

pub fn print_bills(
  archive: Tree,
  month: YearMonth,
  percentile: Percentile,
  only_ports: [Text],
  edit outbox: Outbox,
) {
  // It counts as `print_totals` does, and each figure is that of the survey's samples.
  claim before print_bill(port, count, missing, figure, _, interval) {
    span = Period.month(month).span(interval)
    interval == archive.policy.minutes and any survey.read_month(_, _, query, _) returned surveyed {
      query.decoding is :with_rankings
        and surveyed.whole.period == :month(month)
        and count == samples_in(surveyed, port, span)
        and missing == span.size() - count
        and match surveyed.whole.ports.get(port) {
          some(counted) => figure.is_that_of(counted, interval, percentile)
          none => figure is :no_samples
        }
    }
  }

  period = Period.month(month)
  surveyed = read_period(archive, period, only_ports, :with_rankings, edit outbox)
  open = disputes_file.read(archive.folder)
  interval = archive.policy.minutes
  span = period.span(interval)
  figure_names = "in_p{percentile}\tin_p{percentile}_at\tout_p{percentile}\tout_p{percentile}_at"
  Console.print("port\tsamples\tmissing\t{figure_names}\tbits_per_second\tdisputes")

  for port in surveyed.ports.keys().sorted() {
    tally = surveyed.tally_of(port)
    count = tally.count(span)
    names = open.names_during(port, period.days())
    figure = bill.figure_of(tally, interval, percentile)
    print_bill(port, count, span.size() - count, figure, names, interval)
  }
}

fn print_bill(
  port: Str,
  count: Int,
  missing: Int,
  figure: Figure,
  names: [Name],
  interval: Interval,
) {
  cells = figure_cells(figure, interval)
  Console.print("{port}\t{count}\t{missing}\t{cells}\t{names_cell(names)}")
}

fn figure_cells(figure: Figure, interval: Interval) -> Text {
  match figure {
    :no_samples => "-\t-\t-\t-\t-"
    :unknown => "?\t?\t?\t?\t?"
    :exact(inbound, outbound, bits_per_second) => {
      "{reading_cells(inbound, interval)}\t{reading_cells(outbound, interval)}\t{bits_per_second}"
    }
  }
}

fn reading_cells(reading: Reading, interval: Interval) -> Text {
  "{reading.bytes}\t{calendar.format(reading.slot, interval)}"
}

fn names_cell(names: [Name]) -> Text {
  if names.is_empty() { "-" } else { names.join(",") }
}

const earliest = Date { year: 0, month: 1, day: 1 }
const latest = Date { year: 9999, month: 12, day: 31 }

// Without `from` or `to`, it starts at the first sample or ends at the last.
pub fn print_resolutions(
  archive: Tree,
  from: Date?,
  to: Date?,
  only_ports: [Text],
  edit outbox: Outbox,
) {
  // A row only gives a day the resolution that the files were seen to back.
  claim before print_run(port, run, _) {
    run.resolution is :missing or every day: Date {
      if run.days.first <= day <= run.days.last {
        any survey.read_month(_, _, _, _) returned surveyed {
          any port_day in surveyed.port_days {
            port_day.port == port and port_day.day == day and port_day.resolution == run.resolution
          }
        }
      }
    }
  }

  query = Query {
    days: Days { first: from else earliest, last: to else latest },
    ports: only_ports,
    decoding: :without_rankings,
  }

  (timeline, ports) =
    with_interval_checked(archive, () => read_timeline(archive, query, edit outbox))
  Console.print("port\tfrom\tto\tresolution\tsamples\tmissing\tdisputes")
  extent = timeline.extent()
  first = from else extent?.first else to else return
  days = Days { first, last: to else extent?.last else first }
  for port in ports.keys().sorted() {
    for run in timeline.runs_of(port, days) { print_run(port, run, archive.policy.minutes) }
  }
}

// Returns the query's days, and the ports to show.
fn read_timeline(archive: Tree, query: Query, edit outbox: Outbox) -> (Timeline, Set<Text>) {
  var timeline = Timeline(disputes_file.read(archive.folder)), ports = Set.of(query.ports)
  months = listing.months(archive, edit outbox)
  outbox.print_held()  // Strays are named above the table, even if no month is read.
  for month in months {
    invariant every added in timeline.added { was_surveyed(added) }

    if month.last_day() < query.days.first or query.days.last < month.first_day() { continue }
    surveyed = read_month(archive, month, query, edit outbox)
    ports.add_all(surveyed.ports)
    for port_day in surveyed.port_days { timeline.add(port_day) }
  }

  (timeline, ports)
}

fn print_run(port: Str, run: Run, interval: Interval) {
  missing = run.days.span(interval).size() - run.count
  names = names_cell(run.disputes)
  dates = "{run.days.first}\t{run.days.last}"
  Console.print("{port}\t{dates}\t{run.resolution.name}\t{run.count}\t{missing}\t{names}")
}

spec fn was_surveyed(port_day: PortDay) -> Bool {
  any survey.read_month(_, _, _, _) returned surveyed { surveyed.port_days.has(port_day) }
}
