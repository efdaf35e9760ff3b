// An open tree, with its policy and its summaries. Other programs write in it, so it's only reached
// through an open folder, which follows no link.
import io
import json
import time { Date }
import ./calendar { Period }
import ./disputes { Disputes }
import ./disputes_file
import ./json_file
import ./layout { policy_file, summary_path }
import ./policy { Policy }
import ./spares
import ./summary { Summary }
import ./summary_file { Decoding }
import ./unusable { Unusable }

pub type Tree { pub readonly folder: io.Folder, pub readonly policy: Policy }

// Sets up a folder, which may already have samples. The policy is saved last, so that a tree that
// has one is complete.
pub fn create(path: Path, policy: Policy) {
  claim never uses Stdout
  claim never uses Log except [io.Folder.lock]

  folder = io.Folder.open_or_create(path)
  _lock = folder.lock()
  if folder.exists(policy_file) {
    fail Unusable { path: folder.name, reason: "it's set up already" }
  }

  for name in [layout.samples_folder, layout.daily_folder, layout.monthly_folder] {
    folder.make_folders(name)
  }

  if not folder.exists(layout.disputes_file) { disputes_file.save(folder, Disputes()) }
  spares.restore(folder)
  json_file.save(folder, policy_file, policy)
}

pub fn Tree.open_to_edit(path: Path) -> Tree { Tree.of(io.Folder.open_to_edit(path)) }

pub fn Tree.open_to_read(path: Path) -> Tree { Tree.of(io.Folder.open_to_read(path)) }

fn Tree.of(take folder: io.Folder) -> Tree {
  claim if succeeds {
    last io.Folder.read(_, policy_file, _) returned contents
      and json.decode_saved<Policy>(contents) returns saved
      and saved == result.policy
  }

  policy = json_file.read<Policy>(folder, policy_file) catch io.Error { reason: :missing, .. } {
    fail Unusable { path: folder.name, reason: "it has no {policy_file}, so run `rollup init`" }
  }

  Tree { folder, policy }
}

// Returns none if the period has no summary.
pub fn Tree.load(self, period: Period, decoding: Decoding) -> Summary? {
  claim if succeeds and result is some(loaded) {
    loaded.period == period and any io.Folder.read(_, path, _) returned contents {
      path == summary_path(period)
        and summary_file.decode(contents, period, @policy.minutes, decoding) returns decoded
        and decoded == loaded
    }
  }

  // A file that can't be read is never taken for one that isn't there, and so replaced.
  claim if succeeds and result is none {
    any io.Folder.read(_, path, _) failed error {
      path == summary_path(period) and error.reason is :missing
    }
  }

  path = summary_path(period)
  contents = @folder.read(path) catch io.Error { reason: :missing, .. } { return none }
  summary_file.decode(contents, period, @policy.minutes, decoding) catch damage {
    fail Unusable { path: @folder.name_of(path), reason: damage.message }
  }
}

pub fn Tree.load_or_start(self, period: Period, decoding: Decoding) -> Summary {
  @load(period, decoding) else Summary(period, @policy.minutes)
}

pub fn Tree.has_summary(self, period: Period) -> Bool {
  claim if succeeds { io.Folder.exists(_, summary_path(period)) returned result }

  @folder.exists(summary_path(period))
}

pub fn Tree.daily_conflict(self, day: Date, port: Str) -> Unusable {
  path = @folder.name_of(summary_path(:day(day)))
  Unusable { path, reason: "its samples of {port} clash with those in the monthly summary" }
}
