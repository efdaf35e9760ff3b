// Reads what a tree holds, at whichever levels it's in. It counts as aging would, so a sample
// that's at two levels after a killed run is counted once.
import io
import time { Date, YearMonth }
import ./calendar { Days, Period }
import ./listing
import ./outbox { Outbox }
import ./provenance { reads_came_from }
import ./sample_folder { SampleFolder }
import ./summary { Delivery, Summary }
import ./summary_file { Decoding }
import ./tally { Fingerprint, Slot, Tally, Traffic }
import ./tree { Tree }
import ./turns

part proofs/survey

// The finest level that has all the samples of a port's day.
pub type Resolution = samples | daily | monthly | missing

// `traffic` is none if the day's is only known as part of the month's.
pub data PortDay { port: Text, day: Date, resolution: Resolution, count: Int, traffic: Traffic? }

// With no ports, it's about all of them.
pub data Query { days: Days, ports: List<Text>, decoding: Decoding }

fn Query.wants(self, port: Str) -> Bool { @ports.is_empty() or @ports.any(named => named == port) }

// - `whole` has every sample that the query is about, and may have others of the month.
// - `ports` has those that are silent on the query's days too, so that they can be shown as
//   missing.
// - `port_days` has the query's days that have samples, oldest first.
pub type Month {
  pub readonly whole: Summary,
  pub readonly ports: Set<Text>,
  pub readonly port_days: List<PortDay> = [],
}

pub fn Month.tally_of(self, port: Str) -> Tally {
  claim every slot: Slot { result.mark_at(slot) == @whole.mark_at(port, slot) }
  claim result.traffic == @whole.ports.get(port)?.traffic
  claim if @whole.ports.get(port) is some(counted) { result == counted }

  @whole.ports.get(port) else summary.empty_tally(@whole.period, @whole.interval)
}

pub fn read_month(archive: Tree, month: YearMonth, query: Query, edit outbox: Outbox) -> Month {
  claim never uses Stdout
  claim never uses Log except [io.Folder.lock]

  // No day is given a finer resolution than the files that were read can back.
  claim if succeeds {
    every port_day in result.port_days {
      query.days.has(port_day.day) and is_backed(port_day, result.whole)
    }
  }

  // If the summaries that it read were exact, so are the month's numbers and each day's.
  claim if succeeds {
    every delivered: [Delivery] {
      if reads_came_from(delivered) {
        result.whole.is_exact(delivered) and every port_day in result.port_days {
          has_exact_traffic(port_day, result.whole, delivered)
        }
      }
    }
  }

  claim if succeeds {
    result.whole.period == :month(month)
      and any Tree.load(_, period) returned saved {
        period == :month(month) and if saved is some(monthly) { result.whole.keeps(monthly) }
      }
  }

  _turn = turns.take_turn(archive, shared: true)
  var whole = archive.load_or_start(:month(month), query.decoding)
  var ports = Set.of(whole.ports.keys()), port_days = List<PortDay>()
  days = month.first_day().through(month.last_day())
  for at, day in days {
    invariant every delivered: [Delivery] {
      if reads_came_from(delivered) {
        whole.is_exact(delivered)
          and every port_day in port_days { has_exact_traffic(port_day, whole, delivered) }
      }
    }

    invariant every port_day in port_days {
      query.days.has(port_day.day) and is_backed(port_day, whole)
    }

    invariant every port_day in port_days {
      port_day.day.day_number() < month.first_day().day_number() + at
    }

    daily = archive.load_or_start(:day(day), query.decoding)
    sampled = listing.sample_ports(archive, day, edit outbox)
    ports.extend(daily.ports.keys() + sampled)
    if not query.days.has(day) { continue }

    prove every port_day in port_days {
      Period.day(port_day.day).span(whole.interval).end
        <= Period.day(day).span(whole.interval).first
    } by {
      calendar.days_do_not_overlap(port_day.day, day, whole.interval)
    }

    port_days.append(read_day(archive, day, daily, sampled, query, edit whole, edit outbox))
  }

  Month {
    whole,
    ports: if query.ports.is_empty() { ports } else { Set.of(query.ports) },
    port_days,
  }
}

// Whether each sample that's counted on this port's day was seen at its resolution or a finer one.
pub spec fn is_backed(port_day: PortDay, whole: Summary) -> Bool {
  every slot: Slot {
    if Period.day(port_day.day).span(whole.interval).has(slot)
        and whole.mark_at(port_day.port, slot) is some(mark) {
      match port_day.resolution {
        :samples => was_in_file(port_day.port, slot, mark)
        :daily => was_in_file(port_day.port, slot, mark)
          or was_in_daily(port_day.day, port_day.port, slot, mark)
        :monthly => true
        :missing => false
      }
    }
  }
}

// Whether a day's traffic, if it's known, is that of an exact tally with all the day's samples.
pub spec fn has_exact_traffic(port_day: PortDay, whole: Summary, delivered: [Delivery]) -> Bool {
  port_day.traffic is none or any known: Tally {
    known.traffic == port_day.traffic
      and known.span == Period.day(port_day.day).span(whole.interval)
      and summary.is_exact_tally(port_day.port, known, delivered)
      and every slot: Slot {
        if known.span.has(slot) and whole.mark_at(port_day.port, slot) is some(mark) {
          known.mark_at(slot) == mark
        }
      }
  }
}

spec fn was_in_file(port: Str, slot: Slot, mark: Fingerprint) -> Bool {
  any SampleFolder.read(samples, _) returned sample {
    samples.port == port and sample.slot == slot and sample.fingerprint() == mark
  }
}

spec fn was_in_daily(day: Date, port: Str, slot: Slot, mark: Fingerprint) -> Bool {
  any Tree.load(_, period) returned saved {
    period == :day(day) and saved is some(daily) and daily.mark_at(port, slot) == mark
  }
}

// Counts a day's summary and files into `whole`.
fn read_day(
  archive: Tree,
  day: Date,
  daily: Summary,
  sampled: [Text],
  query: Query,
  edit whole: Summary,
  edit outbox: Outbox,
) -> List<PortDay> {
  claim if succeeds {
    differs_only_on(day, whole, old whole) and whole.keeps(old whole)
  }

  claim if succeeds {
    every delivered: [Delivery] {
      if (old whole).is_exact(delivered)
          and daily.is_exact(delivered)
          and reads_came_from(delivered) {
        whole.is_exact(delivered)
          and every port_day in result { has_exact_traffic(port_day, whole, delivered) }
      }
    }
  }

  claim if succeeds {
    every port_day in result {
      port_day.day == day and port_day.resolution is not :missing and every slot: Slot {
        if Period.day(day).span(whole.interval).has(slot)
            and whole.mark_at(port_day.port, slot) is some(mark)
            and port_day.resolution is not :monthly {
          was_in_file(port_day.port, slot, mark)
            or (port_day.resolution is :daily and daily.mark_at(port_day.port, slot) == mark)
        }
      }
    }
  }

  empty = Summary(:day(day), whole.interval)
  var detail = Detail { day, known: empty, files: empty }
  detail.survey_daily(archive, daily.only((port, _) => query.wants(port)), edit whole, edit outbox)
  spec start = detail
  prove every port: Text {
    every slot: Slot {
      if start.known.mark_at(port, slot) is some(mark) { daily.mark_at(port, slot) == mark }
    }
  }

  for port in sampled.filter(port => query.wants(port)) {
    invariant every delivered: [Delivery] {
      if (old whole).is_exact(delivered)
          and daily.is_exact(delivered)
          and reads_came_from(delivered) {
        whole.is_exact(delivered) and detail.known.is_exact(delivered)
      }
    }

    detail.survey_files(archive, port, edit whole, edit outbox)
  }

  prove detail.known.span() == Period.day(day).span(whole.interval)
    and detail.files.span() == detail.known.span()
  prove every port: Text {
    every slot: Slot {
      if detail.files.mark_at(port, slot) is some(mark) { was_in_file(port, slot, mark) }
    }
  }

  prove every port: Text {
    every slot: Slot {
      if detail.known.mark_at(port, slot) is some(mark) {
        was_in_file(port, slot, mark) or daily.mark_at(port, slot) == mark
      }
    }
  }

  port_days = detail.port_days(whole)
  prove every delivered: [Delivery] {
    if detail.known.is_exact(delivered) {
      every port_day in port_days { has_exact_traffic(port_day, whole, delivered) }
    }
  } by {
    prove every port_day in port_days { has_exact_traffic(port_day, whole, delivered) } by {
      if port_day.traffic is not none { exact_traffic_by(detail.known, port_day, whole, delivered) }
    }
  }

  port_days.filter(port_day => query.wants(port_day.port))
}

// What's known of one day below the monthly level, and how much of that is in its files.
type Detail { day: Date, known: Summary, files: Summary }
  claim @known.period == :day(@day) and @files.period == :day(@day)
  claim @known.interval == @files.interval

// A port that clashes with the month is named and left out. One that repeats it still shows the
// day.
fn Detail.survey_daily(
  edit self,
  archive: Tree,
  daily: Summary,
  edit whole: Summary,
  edit outbox: Outbox,
) {
  proved require @known.interval == whole.interval

  claim @day == old @day and identical(@files, old @files)
  claim only_gained_from(daily, @known, old @known)
  claim differs_only_on(@day, whole, old whole) and whole.keeps(old whole)
  claim every delivered: [Delivery] {
    if (old whole).is_exact(delivered)
        and (old @known).is_exact(delivered)
        and daily.is_exact(delivered) {
      whole.is_exact(delivered) and @known.is_exact(delivered)
    }
  }

  for port, tally in daily.ports {
    invariant only_gained_from(daily, @known, old @known)

    if whole.absorb(port, tally) is :conflict {
      outbox.add_problem("{archive.daily_conflict(@day, port)}")
    } else {
      _ = @known.absorb(port, tally)
    }
  }
}

// Unlike `age`, this fails if the folder can't be opened, or a table would show all of the port's
// day as missing. It also passes over hidden files, which may be deliveries that are under way.
fn Detail.survey_files(
  edit self,
  archive: Tree,
  port: Str,
  edit whole: Summary,
  edit outbox: Outbox,
) {
  proved require @known.interval == whole.interval

  claim @day == old @day and @known.interval == whole.interval
  claim differs_only_on(@day, whole, old whole) and whole.keeps(old whole)
  claim only_gained_files(@known, old @known) and only_gained_files(@files, old @files)
  claim every delivered: [Delivery] {
    if (old whole).is_exact(delivered)
        and (old @known).is_exact(delivered)
        and reads_came_from(delivered) {
      whole.is_exact(delivered) and @known.is_exact(delivered)
    }
  }

  samples = SampleFolder.open(archive, @day, port)
  for name in samples.visible_names() {
    invariant whole.keeps(old whole)
    invariant @day == old @day and @known.interval == whole.interval
    invariant differs_only_on(@day, whole, old whole)

    spec earlier = whole
    sample = samples.read_or_report(name, edit outbox) else continue
    if whole.add(port, sample) is :conflict or @known.add(port, sample) is :conflict {
      outbox.add_problem("{samples.conflict(name)}")
    } else {
      _ = @files.add(port, sample)
    }

    prove differs_only_on(@day, whole, earlier)
  }
}

fn Detail.port_days(self, whole: Summary) -> List<PortDay> {
  claim every port_day in result {
    port_day.day == @day and match port_day.resolution {
      :samples => lacks_no_sample(@files, whole, port_day.port)
      :daily => lacks_no_sample(@known, whole, port_day.port)
      :monthly => true
      :missing => false
    }
  }

  claim every port_day in result {
    if port_day.traffic is not none {
      lacks_no_sample(@known, whole, port_day.port)
        and @known.ports.get(port_day.port)?.traffic == port_day.traffic
    }
  }

  span = @known.span()
  var port_days = List<PortDay>()
  for port, tally in whole.ports {
    count = tally.count(span)
    if count == 0 { continue }
    if @known.accounts_for(port, tally) {
      resolution: Resolution = if @files.accounts_for(port, tally) { :samples } else { :daily }
      traffic = @known.ports[port].traffic
      port_days.push(PortDay { port, day: @day, resolution, count, traffic })
    } else {
      port_days.push(PortDay { port, day: @day, resolution: :monthly, count, traffic: none })
    }
  }

  port_days
}
