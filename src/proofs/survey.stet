// Terms and lemmas for the claims on the survey's helpers.
part of survey

// Whether `whole` has the samples that `earlier` has, and no others, on every other day.
spec fn differs_only_on(day: Date, whole: Summary, earlier: Summary) -> Bool {
  whole.interval == earlier.interval and every port: Text {
    every slot: Slot {
      Period.day(day).span(whole.interval).has(slot)
        or whole.mark_at(port, slot) == earlier.mark_at(port, slot)
    }
  }
}

// Whether each sample that `earlier` didn't have was read from a file.
spec fn only_gained_files(now: Summary, earlier: Summary) -> Bool {
  every port: Text {
    every slot: Slot {
      if now.mark_at(port, slot) is some(mark) {
        earlier.mark_at(port, slot) == mark or was_in_file(port, slot, mark)
      }
    }
  }
}

// Whether each sample that `earlier` didn't have is in `daily`.
spec fn only_gained_from(daily: Summary, now: Summary, earlier: Summary) -> Bool {
  every port: Text {
    every slot: Slot {
      if now.mark_at(port, slot) is some(mark) {
        earlier.mark_at(port, slot) == mark or daily.mark_at(port, slot) == mark
      }
    }
  }
}

// Whether `level` has all of the port's samples that `whole` has in that period.
spec fn lacks_no_sample(level: Summary, whole: Summary, port: Str) -> Bool {
  every slot: Slot {
    if level.span().has(slot) and whole.mark_at(port, slot) is some(mark) {
      level.mark_at(port, slot) == mark
    }
  }
}

proof fn exact_traffic_by(
  known: Summary,
  port_day: PortDay,
  whole: Summary,
  delivered: [Delivery],
) {
  require known.period == :day(port_day.day), known.interval == whole.interval
  require known.is_exact(delivered), lacks_no_sample(known, whole, port_day.port)
  require known.ports.get(port_day.port)?.traffic == port_day.traffic

  claim has_exact_traffic(port_day, whole, delivered)
}
