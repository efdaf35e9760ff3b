// The only code that removes detail. It takes a Stored summary to do so, and only `store` makes
// one.
import io
import time { Date }
import ./layout
import ./outbox { Outbox }
import ./sample_folder { SampleFolder }
import ./spares
import ./summary { Summary }
import ./summary_file
import ./tree { Tree }
import ./turns { Turn }
import ./unusable { Unusable }

// A summary as it was read back from its file, once that had been synced.
pub type Stored { pub readonly summary: Summary }

// Call this even if the summary hasn't changed. The run that wrote its file may have been killed
// before the sync, and then a power cut could still take it away.
pub fn store(archive: Tree, summary: Summary, purpose: spares.Purpose) -> Stored {
  claim if succeeds { result.summary == summary }
  claim if succeeds { io.Folder.save(durable: true) returned _ }
  claim before io.Folder.save(_, path, contents, _, _) {
    path == layout.summary_path(summary.period) and contents == summary_file.encode(summary).bytes
  }

  // The file's format is only tested, so this check has to stay.
  claim before Tree.load(_, period, _) { period == summary.period and io.Folder.save returned _ }
  claim if succeeds {
    last Tree.load(_, summary.period) returned some(saved) and saved == summary
  }

  path = layout.summary_path(summary.period)
  spares.save(archive.folder, path, summary_file.encode(summary), purpose)
  if archive.load(summary.period, :with_rankings) is some(saved) and saved == summary {
    return Stored { summary: saved }
  }

  fail Unusable { path: archive.folder.name_of(path), reason: "it doesn't read back as written" }
}

// Reads the file again, since it may have been delivered anew after it was counted.
pub fn Stored.remove_sample(self, turn: Turn, samples: SampleFolder, name: Str) {
  // Every caller has to prove this, and it's tested as well, since a removal can't be undone.
  require not turn.disputes.cover(samples.port, samples.day)
  proved require not turn.disputes.cover(samples.port, samples.day)

  claim before SampleFolder.read(from, _) { identical(from, samples) }
  claim before io.Folder.remove(folder, removed, _) {
    identical(folder, samples.folder)
      and last SampleFolder.read(_, removed) returned sample
      and @summary.holds(samples.port, sample)
  }

  sample = samples.read(name)
  if not @summary.holds(samples.port, sample) { fail samples.conflict(name) }
  samples.folder.remove(name, durable: false)
}

// Takes the ports that this monthly summary includes out of a daily one, unless they're disputed,
// and removes its file if that leaves none.
pub fn Stored.remove_daily(self, archive: Tree, turn: Turn, daily: Summary) {
  require @summary.period is :month(_)

  claim before io.Folder.remove(_, removed, _) {
    if not spares.is_spare(removed) {
      removed == layout.summary_path(daily.period)
        and every port, _ in daily.ports { @can_replace(turn, daily, port) }
    }
  }

  claim before store(_, saved) {
    every port, tally in daily.ports {
      @can_replace(turn, daily, port) or saved.ports.get(port) == tally
    }
  }

  :day(day) = daily.period else panic("only a day is folded into a month")
  kept = daily.only((port, tally) => {
    turn.disputes.cover(port, day) or not @summary.includes(port, tally)
  })

  if kept.ports.is_empty() {
    archive.folder.remove(layout.summary_path(daily.period))
  } else if kept.ports.size < daily.ports.size {
    prove kept.period == daily.period and every port, tally in daily.ports {
      kept.ports.get(port) == tally or @summary.includes(port, tally)
    }

    _ = store(archive, kept, :replacement)
  }
}

spec fn Stored.can_replace(self, turn: Turn, daily: Summary, port: Text) -> Bool {
  daily.period is :day(day)
    and not turn.disputes.cover(port, day)
    and daily.ports.get(port) is some(tally)
    and @summary.includes(port, tally)
}

// Removes those of the ports' folders that are empty, and then the day's if that is. The kernel
// refuses to remove one that a late file has just arrived in. This also makes the removal of the
// day's samples durable.
pub fn remove_empty_folders(archive: Tree, day: Date, ports: [Text], edit outbox: Outbox) {
  claim every port in ports {
    io.Folder.remove_folder_if_empty(_, layout.port_path(day, port), _) called
  }

  var remaining = List<Text>()
  for path in ports.map(port => layout.port_path(day, port)) + [layout.day_path(day)] {
    {
      if archive.folder.remove_folder_if_empty(path, durable: false) { continue }
      if archive.folder.stat(path)?.kind != :folder { continue }
    } catch e {
      outbox.add_problem("{e}")
    }

    remaining.push(path)
  }

  archive.folder.sync_all(remaining + [layout.samples_folder])
}
