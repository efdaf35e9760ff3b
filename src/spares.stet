// A summary needs a new entry before any sample can go, so a disk that has run out of entries could
// never be aged. A tree keeps a few empty files to give up when that happens.
import io

// A day can need two, and the collector may take one that's been given up.
const names: List<Text> = [".spare-1", ".spare-2", ".spare-3", ".spare-4"]

// What a save is for decides how many spares it has to leave. One is only given up for work that
// frees an entry again.
pub table Purpose  | spares_to_keep: Size {
  settings         | 0  // policy.json or disputes.json, which may always have the last one
  replacement      | 0  // The old file's entry is free as soon as the save is done.
  removal          | 0  // The new summary lets files be removed.
  doubtful_removal | 1  // They may not go, and `dispute` and `settle` would then need a spare.
  no_removal       | names.size  // Nothing would give the entry back.
}

// Once one of a run's removals has failed, the next may too.
pub table purpose_of_summary(is_new: Bool, frees_entry: Bool, has_removal_failed: Bool) -> Purpose {
  false | _     | _     => :replacement
  true  | false | _     => :no_removal
  true  | true  | false => :removal
  true  | true  | true  => :doubtful_removal
}

pub fn is_spare(path: Str) -> Bool {
  claim if result { path.starts_with(".spare-") }

  names.any(name => name == path)
}

// Makes the spares that are missing, as far as there's room.
pub fn restore(folder: io.Folder) {
  for name in names {
    _ = folder.create_new(name, none) catch io.Error { reason: :exists | :full, .. } { continue }
  }
}

// Saves a file durably, and gives up spares while the disk is full. It takes back at once any entry
// that's then free, such as that of the file that was replaced, before the collector can.
// It fails rather than leave fewer spares than its purpose has to.
pub fn save(folder: io.Folder, path: Str, contents: [u8], purpose: Purpose) {
  claim if succeeds { io.Folder.save(_, path, contents, _, true) returned _ }
  claim before io.Folder.save(_, saved, _, _, _) { saved == path }
  claim before io.Folder.remove(_, removed, _) { is_spare(removed) }
  claim after io.Folder.remove(_, _, _) returned _ { restore called }

  // A spare that's missing has first call on a free entry. If this fails, `age` says so after the
  // day, when it tries again.
  if purpose.spares_to_keep > 0 {
    restore(folder) catch _ {}
  }

  folder.save(path, contents) catch io.Error { reason: :full, .. } {
    make_room_and_save(folder, path, contents, purpose.spares_to_keep) catch e {
      restore(folder)
      fail e
    }

    restore(folder)
  }
}

fn make_room_and_save(folder: io.Folder, path: Str, contents: [u8], to_keep: Size) {
  present = names.filter(name => folder.exists(name))
  for at, name in present {
    if present.size - at <= to_keep { break }
    folder.remove(name)
    folder.save(path, contents) catch io.Error { reason: :full, .. } { continue }
    return
  }

  fail folder.error(path, :full)
}
