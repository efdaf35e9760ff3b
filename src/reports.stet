// The tables that the commands print. Cells are separated by tabs, and "-" is no value.
import ./calendar { Interval, Period }
import ./disputes { Disputes }
import ./problems { Problems }
import ./survey { Month, Query }
import ./tally { Flow, Tally, Traffic }
import ./tree { Tree }

pub fn print_disputes(disputes: Disputes) {
  Console.print("name\tfrom\tto\tport")
  for dispute in disputes.open {
    ports: List<Text> = if dispute.ports.is_empty() { ["*"] } else { dispute.ports }
    for port in ports {
      Console.print("{dispute.name}\t{dispute.from}\t{dispute.to}\t{port}")
    }
  }
}

fn read_period(archive: Tree, period: Period, port: Text?, edit problems: Problems) -> Month {
  days = period.days()
  survey.read_month(archive, days.first.year_month(), Query { days, port }, edit problems)
}

pub fn print_totals(archive: Tree, period: Period, only_port: Text?, edit problems: Problems) {
  found = read_period(archive, period, only_port, edit problems)
  interval = archive.policy.minutes
  span = period.span(interval)
  Console.print(
    "port\tsamples\tmissing\tin_bytes\tin_peak\tin_peak_at\tout_bytes\tout_peak\tout_peak_at"
  )

  for port in found.ports.keys().sorted() {
    tally = found.tally_of(port)
    count = tally.count(span)
    traffic = match period {
      :month(_) => tally.traffic
      :day(_) => found.port_days.first_where(other => other.port == port)?.traffic
    }

    Console.print(
      "{port}\t{count}\t{span.size() - count}\t{traffic_cells(traffic, count, interval)}"
    )
  }
}

// "?" is traffic that was counted, but is only known for the whole month.
fn traffic_cells(traffic: Traffic?, count: Int, interval: Interval) -> Text {
  known = traffic else return List<Str>.filled(6, if count == 0 { "-" } else { "?" }).join("\t")
  "{flow_cells(known.inbound, interval)}\t{flow_cells(known.outbound, interval)}"
}

fn flow_cells(flow: Flow, interval: Interval) -> Text {
  "{flow.total}\t{flow.peak}\t{calendar.format(flow.peak_slot, interval)}"
}

pub fn print_gaps(archive: Tree, period: Period, only_port: Text?, edit problems: Problems) {
  found = read_period(archive, period, only_port, edit problems)
  interval = archive.policy.minutes
  Console.print("port\tfrom\tuntil\tmissing")
  for port in found.ports.keys().sorted() {
    for gap in found.tally_of(port).gaps(period.span(interval)) {
      (from, until) = (calendar.format(gap.first, interval), calendar.format(gap.end, interval))
      Console.print("{port}\t{from}\t{until}\t{gap.size()}")
    }
  }
}
