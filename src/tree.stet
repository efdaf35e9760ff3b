// The tree on disk:
//
//     policy.json
//     samples/2026-10-03/PORT/1405
//     daily/2026-10-03.jsonl
//     monthly/2026-10.jsonl
//
// Other programs write in it, so it's only reached through an open folder, which follows no link.
import io
import json
import ./policy { Policy }

const policy_file = "policy.json"
const samples_folder = "samples"
const daily_folder = "daily"
const monthly_folder = "monthly"

// Something in the tree that can't be used as it is.
pub data Unusable { path: Text, reason: Text }

pub Unusable is Shown {
  fn text(self) -> Text { "{@path}: {@reason}" }
}

pub type Tree { folder: io.Folder, pub readonly policy: Policy }

// Sets up a folder, which may already have samples. The policy is saved last, so that a tree that
// has one is complete.
pub fn create(path: Path, policy: Policy) {
  folder = io.Folder.open_or_create(path)
  _lock = folder.lock()
  if folder.exists(policy_file) {
    fail Unusable { path: folder.name, reason: "it's set up already" }
  }

  for name in [samples_folder, daily_folder, monthly_folder] { folder.make_folders(name) }
  folder.save_new(policy_file, "{json.pretty(json.encode(policy))}\n")
}

pub fn Tree.open_to_edit(path: Path) -> Tree { Tree.of(io.Folder.open_to_edit(path)) }

fn Tree.of(take folder: io.Folder) -> Tree {
  contents = folder.read(policy_file) catch io.Error { reason: :missing, .. } {
    fail Unusable { path: folder.name, reason: "it has no {policy_file}, so run `rollup init`" }
  }

  policy = json.decode_saved<Policy>(contents) catch e {
    fail Unusable { path: folder.name_of(policy_file), reason: "{e}" }
  }

  Tree { folder, policy }
}
