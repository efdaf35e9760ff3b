// Runs take turns by locking three of the tree's folders, always in this order:
//
// 1. daily/ gives the disputes right of way. `dispute` and `settle` share it until they're done,
//    and `age` waits for it to be free before each day.
// 2. The top folder is the head of the queue. A run holds it while it waits for its turn, so one
//    that ends a turn can't take the next before that. Those behind aren't in any order.
// 3. samples/ is the turn itself.
//
// `init` only locks the top folder, since it has yet to make the others.
import io
import ./disputes { Disputes }
import ./disputes_file
import ./layout
import ./tree { Tree }
import ./unusable { Unusable }

type Lock = right_of_way | queue | turn

// While a turn lasts, no other run changes the tree, so `disputes` is up to date. Runs that only
// read can share one.
pub type Turn { lock: io.Lock, pub readonly disputes: Disputes }

pub fn take_turn(archive: Tree, shared: Bool = false) -> Turn {
  // The disputes are only read once both locks have been taken.
  claim before disputes_file.read(_) {
    wait_for_lock.calls.size == 2 and wait_for_lock never failed
  }

  claim before io.Folder.lock(_, _, is_shared) { is_shared == shared }
  claim if succeeds {
    last disputes_file.read returned open and identical(result.disputes, open)
  }

  _queue = acquire(archive, :queue, shared)
  lock = acquire(archive, :turn, shared)
  Turn { lock, disputes: disputes_file.read(archive.folder) }
}

// Waits until no run is waiting to change the disputes.
pub fn let_disputes_go_first(archive: Tree) {
  _nobody_waiting = acquire(archive, :right_of_way, shared: false)
}

pub fn change_disputes(archive: Tree, change: fn(edit Disputes) fails disputes.Refusal) {
  claim never uses Stdout
  claim never uses Log except [io.Folder.lock]

  _waiting = acquire(archive, :right_of_way, shared: true)
  turn = take_turn(archive)
  var changed = turn.disputes
  change(edit changed) catch refusal {
    fail Unusable { path: archive.folder.name_of(layout.disputes_file), reason: refusal.message }
  }

  disputes_file.save(archive.folder, changed)
}

fn acquire(archive: Tree, lock: Lock, shared: Bool) -> io.Lock {
  match lock {
    :right_of_way => wait_for_lock(archive.folder.subfolder(layout.daily_folder), shared)
    :queue => wait_for_lock(archive.folder, shared)
    :turn => wait_for_lock(archive.folder.subfolder(layout.samples_folder), shared)
  }
}

// One endless wait would soon log advice to end the other run, though a busy day takes that long.
fn wait_for_lock(folder: io.Folder, shared: Bool) -> io.Lock {
  claim if succeeds { io.Folder.lock returned _ }

  loop {
    return folder.lock(1h, shared) catch io.Error { reason: :busy, .. } { continue }
  }
}
