// The tables that the commands print. Cells are separated by tabs, and "-" is no value.
import time { Date }
import ./calendar { Days, Interval, Period }
import ./disputes { Disputes }
import ./problems { Problems }
import ./survey { Month, PortDay, Query }
import ./tally { Flow, Tally, Traffic }
import ./timeline { Run, Timeline }
import ./tree { Tree }

pub fn print_disputes(disputes: Disputes) {
  Console.print("name\tfrom\tto\tport")
  for dispute in disputes.open {
    ports: List<Text> = if dispute.ports.is_empty() { ["*"] } else { dispute.ports }
    for port in ports {
      Console.print("{dispute.name}\t{dispute.from}\t{dispute.to}\t{port}")
    }
  }
}

fn read_period(archive: Tree, period: Period, ports: [Text], edit problems: Problems) -> Month {
  days = period.days()
  survey.read_month(archive, days.first.year_month(), Query { days, ports }, edit problems)
}

pub fn print_totals(archive: Tree, period: Period, only_ports: [Text], edit problems: Problems) {
  found = read_period(archive, period, only_ports, edit problems)
  interval = archive.policy.minutes
  span = period.span(interval)
  Console.print(
    "port\tsamples\tmissing\tin_bytes\tin_peak\tin_peak_at\tout_bytes\tout_peak\tout_peak_at"
  )

  for port in found.ports.keys().sorted() {
    tally = found.tally_of(port)
    count = tally.count(span)
    traffic = match period {
      :month(_) => tally.traffic
      :day(_) => found.port_days.first_where(other => other.port == port)?.traffic
    }

    Console.print(
      "{port}\t{count}\t{span.size() - count}\t{traffic_cells(traffic, count, interval)}"
    )
  }
}

// "?" is traffic that was counted, but is only known for the whole month.
fn traffic_cells(traffic: Traffic?, count: Int, interval: Interval) -> Text {
  known = traffic else return List<Str>.filled(6, if count == 0 { "-" } else { "?" }).join("\t")
  "{flow_cells(known.inbound, interval)}\t{flow_cells(known.outbound, interval)}"
}

fn flow_cells(flow: Flow, interval: Interval) -> Text {
  "{flow.total}\t{flow.peak}\t{calendar.format(flow.peak_slot, interval)}"
}

pub fn print_gaps(archive: Tree, period: Period, only_ports: [Text], edit problems: Problems) {
  found = read_period(archive, period, only_ports, edit problems)
  interval = archive.policy.minutes
  Console.print("port\tfrom\tuntil\tmissing")
  for port in found.ports.keys().sorted() {
    for gap in found.tally_of(port).gaps(period.span(interval)) {
      (from, until) = (calendar.format(gap.first, interval), calendar.format(gap.end, interval))
      Console.print("{port}\t{from}\t{until}\t{gap.size()}")
    }
  }
}

const earliest = Date { year: 0, month: 1, day: 1 }
const latest = Date { year: 9999, month: 12, day: 31 }

// Without `from` or `to`, it starts at the first sample or ends at the last.
pub fn print_resolutions(
  archive: Tree,
  from: Date?,
  to: Date?,
  only_ports: [Text],
  edit problems: Problems,
) {
  // A row only gives a day the resolution that the files were seen to back.
  claim before print_run(port, run, _) {
    run.resolution is :missing or every day: Date {
      if run.days.first <= day <= run.days.last {
        any survey.read_month(_, _, _, _) returned month {
          any found in month.port_days {
            found.port == port and found.day == day and found.resolution == run.resolution
          }
        }
      }
    }
  }

  query = Query {
    days: Days { first: from else earliest, last: to else latest },
    ports: only_ports,
  }

  var timeline = Timeline(archive.disputes()), ports = Set.of(only_ports)
  for month in archive.months(edit problems) {
    invariant every added in timeline.added { was_surveyed(added) }

    if month.last_day() < query.days.first or query.days.last < month.first_day() { continue }
    found = survey.read_month(archive, month, query, edit problems)
    ports.add_all(found.ports)
    for port_day in found.port_days {
      invariant every added in timeline.added { was_surveyed(added) }

      timeline.add(port_day)
    }
  }

  Console.print("port\tfrom\tto\tresolution\tsamples\tmissing\tdisputes")
  extent = timeline.extent()
  first = from else extent?.first else to else return
  days = Days { first, last: to else extent?.last else first }
  for port in ports.keys().sorted() {
    for run in timeline.runs_of(port, days) { print_run(port, run, archive.policy.minutes) }
  }
}

fn print_run(port: Str, run: Run, interval: Interval) {
  missing = run.days.span(interval).size() - run.count
  names = if run.disputes.is_empty() { "-" } else { run.disputes.join(",") }
  dates = "{run.days.first}\t{run.days.last}"
  Console.print("{port}\t{dates}\t{run.resolution.name}\t{run.count}\t{missing}\t{names}")
}

spec fn was_surveyed(found: PortDay) -> Bool {
  any survey.read_month(_, _, _, _) returned month { month.port_days.has(found) }
}
