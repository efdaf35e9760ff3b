// Reads what a tree holds, at whichever levels it's in. It counts as aging would, so a sample
// that's at two levels after a killed run is counted once.
import time { Date, YearMonth }
import ./calendar { Days }
import ./problems { Problems }
import ./summary { Summary }
import ./tally { Tally, Traffic }
import ./tree { Tree }

// The finest level that has all the samples of a port's day.
pub type Resolution = samples | daily | monthly | missing

// `traffic` is none if the day's is only known as part of the month's.
pub data PortDay { port: Text, day: Date, resolution: Resolution, count: Int, traffic: Traffic? }

// With no ports, it's about all of them.
pub data Query { days: Days, ports: List<Text> }

fn Query.wants(self, port: Str) -> Bool { @ports.is_empty() or @ports.any(named => named == port) }

// - `whole` has every sample that the query is about, and may have others of the month.
// - `ports` has those that are silent on the query's days too, so that they can be shown as
//   missing.
// - `port_days` has the query's days that have samples, oldest first.
pub type Month {
  pub readonly whole: Summary,
  pub readonly ports: Set<Text>,
  pub readonly port_days: List<PortDay> = [],
}

pub fn Month.tally_of(self, port: Str) -> Tally { @whole.ports.get(port) else Tally(@whole.span()) }

pub fn read_month(archive: Tree, month: YearMonth, query: Query, edit problems: Problems) -> Month {
  _turn = archive.take_turn(shared: true)
  var whole = archive.load_or_start(:month(month))
  var ports = Set.of(whole.ports.keys()), port_days = List<PortDay>()
  for day in month.first_day().through(month.last_day()) {
    daily = archive.load_or_start(:day(day))
    sampled = archive.sample_ports(day, edit problems)
    ports.extend(daily.ports.keys() + sampled)
    if not query.days.has(day) { continue }

    port_days.append(read_day(archive, day, daily, sampled, query, edit whole, edit problems))
  }

  Month {
    whole,
    ports: if query.ports.is_empty() { ports } else { Set.of(query.ports) },
    port_days,
  }
}

// Counts a day's summary and files into `whole`.
fn read_day(
  archive: Tree,
  day: Date,
  daily: Summary,
  sampled: [Text],
  query: Query,
  edit whole: Summary,
  edit problems: Problems,
) -> List<PortDay> {
  empty = Summary(:day(day), whole.interval)
  var detail = Detail { day, known: empty, files: empty }
  detail.count_daily(archive, daily.only((port, _) => query.wants(port)), edit whole, edit problems)
  for port in sampled.filter(port => query.wants(port)) {
    detail.count_samples(archive, port, edit whole, edit problems)
  }

  detail.port_days(whole).filter(found => query.wants(found.port))
}

// What's known of one day below the monthly level, and how much of that is in its files.
type Detail { day: Date, known: Summary, files: Summary }

fn Detail.count_daily(
  edit self,
  archive: Tree,
  daily: Summary,
  edit whole: Summary,
  edit problems: Problems,
) {
  for port, tally in daily.ports {
    if whole.absorb(port, tally) is :conflict {
      problems.report("{archive.daily_conflict(@day, port)}")
    } else {
      _ = @known.absorb(port, tally)
    }
  }
}

fn Detail.count_samples(
  edit self,
  archive: Tree,
  port: Str,
  edit whole: Summary,
  edit problems: Problems,
) {
  samples = archive.sample_folder(@day, port)

  // A hidden file is taken to be a delivery that's under way.
  for name in samples.names().filter(name => not name.starts_with(".")) {
    sample = samples.read(name) catch e {
      problems.report("{e}")
      continue
    }

    if whole.add(port, sample) is :conflict or @known.add(port, sample) is :conflict {
      problems.report("{samples.conflict(name)}")
    } else {
      _ = @files.add(port, sample)
    }
  }
}

fn Detail.port_days(self, whole: Summary) -> List<PortDay> {
  span = @known.span()
  var found = List<PortDay>()
  for port, tally in whole.ports {
    count = tally.count(span)
    if count == 0 { continue }
    if @known.has_all_of(port, tally) {
      resolution: Resolution = if @files.has_all_of(port, tally) { :samples } else { :daily }
      traffic = @known.ports[port].traffic
      found.push(PortDay { port, day: @day, resolution, count, traffic })
    } else {
      found.push(PortDay { port, day: @day, resolution: :monthly, count, traffic: none })
    }
  }

  found
}
