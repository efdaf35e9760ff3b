// Each port's days, as runs that have the same resolution and the same disputes.
import time { Date }
import ./calendar { Days }
import ./disputes { Disputes, Name }
import ./survey { PortDay, Resolution }

// `count` is its number of samples.
pub data Run { days: Days, resolution: Resolution, count: Int, disputes: List<Name> }

// `runs` only has the days with samples, so a folder that's dated centuries away costs nothing.
pub type Timeline {
  disputes: Disputes,
  runs: Map<Text, List<Run>> = Map(),
  pub readonly added: ProofOnly<List<PortDay>> = proof_only([]),
}
  claim every port, runs in @runs {
    every run in runs { run.is_from(port, @added) }
  }

pub fn Timeline.new(take disputes: Disputes) -> Timeline { Timeline { disputes } }

// Whether each of its days was given just this resolution.
pub spec fn Run.is_from(self, port: Str, added: [PortDay]) -> Bool {
  every day: Date {
    if @days.first <= day <= @days.last {
      any port_day in added {
        port_day.port == port and port_day.day == day and port_day.resolution == @resolution
      }
    }
  }
}

// A port's days have to be added in order.
pub fn Timeline.add(edit self, port_day: PortDay) {
  claim @added == old @added + [port_day]

  run = @run_of(
    port_day.port,
    Days { first: port_day.day, last: port_day.day },
    port_day.resolution,
    port_day.count,
  )
  @added = proof_only(@added + [port_day])
  edit runs = @runs.get_or_insert(port_day.port, [])
  if edit runs.last() is some(last) and run.continues(last) {
    last.days.last = port_day.day
    last.count += port_day.count
  } else {
    runs.push(run)
  }
}

fn Timeline.run_of(self, port: Str, days: Days, resolution: Resolution, count: Int) -> Run {
  Run { days, resolution, count, disputes: @disputes.names_during(port, days) }
}

fn Run.continues(self, earlier: Run) -> Bool {
  time.days_between(earlier.days.last, @days.first) == 1
    and @resolution == earlier.resolution
    and @disputes == earlier.disputes
}

// Returns the days from the first sample of any port to the last, or none if there's no sample.
pub fn Timeline.extent(self) -> Days? {
  all = @runs.values().flat_map(runs => runs.map(run => run.days))
  Days {
    first: (try all.min_by(days => days.first)).first,
    last: (try all.max_by(days => days.last)).last,
  }
}

// Returns runs that cover all of `days`, which has to include every day that was added.
pub fn Timeline.runs_of(self, port: Str, days: Days) -> List<Run> {
  claim every run in result {
    (run.resolution is :missing and run.count == 0) or run.is_from(port, @added)
  }

  var all = List<Run>(), next: Date? = days.first
  for run in @runs.get(port) else [] {
    if next is some(first) and run.days.first.plus_days(-1) is some(last) and first <= last {
      all.push(@run_of(port, Days { first, last }, :missing, 0))
    }

    all.push(run)
    next = run.days.last.plus_days(1)
  }

  if next is some(first) and first <= days.last {
    all.push(@run_of(port, Days { first, last: days.last }, :missing, 0))
  }

  all
}
