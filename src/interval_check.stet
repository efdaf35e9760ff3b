// Notices that `minutes` has been changed since the summaries were made. A month that had summaries
// of two intervals could never be added up.
import ./calendar { Interval, Period }
import ./layout
import ./listing
import ./summary_file
import ./tree { Tree }
import ./unusable { Unusable }

// The longest header that this program writes has 58 bytes, which leaves room for another's spaces.
// One that still doesn't fit isn't refused: it only means that whole summaries are read.
const header_bytes = 256

// Fails if a summary has another interval than the policy, and no good one has the policy's.
//
// One good summary is enough. `age` checks before it makes any, so all of its summaries have the
// same interval. One that differs is then a stray, as after a restore, and is treated as damaged.
pub fn run(archive: Tree) {
  minutes = archive.policy.minutes

  // The headers usually settle it, and one whole summary can take as long to read as a table does.
  periods = listing.summarized_periods(archive)
  if periods.all(period => header_interval(archive, period) == minutes) { return }

  // No lock is held, so they're listed again in case one has been folded meanwhile.
  var is_changed = false
  for period in listing.summarized_periods(archive) {
    // One that's unreadable or damaged only stops the days that need it, and is named then.
    contents = archive.folder.read(layout.summary_path(period)) catch _ { continue }
    _ = summary_file.decode(contents, period, minutes, :with_rankings) catch damage {
      if damage is :other_interval { is_changed = true }
      continue
    }

    return
  }

  if is_changed {
    path = archive.folder.name_of(layout.policy_file)
    fail Unusable { path, reason: "`minutes` isn't what the summaries were made with" }
  }
}

// Returns none if the start of the summary's file doesn't say.
fn header_interval(archive: Tree, period: Period) -> Interval? {
  path = layout.summary_path(period)
  var start: [u8; header_bytes] = [0; header_bytes]
  size = archive.folder.open(path).read_at(0, edit start) catch _ { return none }
  summary_file.interval_of(start[..size])
}
