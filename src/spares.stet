// A summary needs a new entry before any sample can go, so a disk that has run out of entries could
// never be aged. A tree keeps a few empty files to give up when that happens.
import io

// A day can need two, and the collector may take one that's been given up.
const names: List<Text> = [".spare-1", ".spare-2", ".spare-3", ".spare-4"]
pub const count: Size = names.size

pub fn is_spare(path: Str) -> Bool {
  claim if result { path.starts_with(".spare-") }

  names.any(name => name == path)
}

// Makes the spares that are missing, as far as there's room.
pub fn restore(folder: io.Folder) {
  for name in names {
    _ = folder.create_new(name, none) catch io.Error { reason: :exists | :full, .. } { continue }
  }
}

// Saves a file durably, and gives up spares while the disk is full. It takes back at once any entry
// that's then free, such as that of the file that was replaced, before the collector can.
// It fails rather than leave fewer than `to_keep` spares.
pub fn save(folder: io.Folder, path: Str, contents: [u8], to_keep: Size = 0) {
  claim if succeeds { io.Folder.save(_, path, contents, _, true) returned _ }
  claim before io.Folder.save(_, saved, _, _, _) { saved == path }
  claim before io.Folder.remove(_, removed, _) { is_spare(removed) }
  claim after io.Folder.remove(_, _, _) returned _ { restore called }

  // A spare that's missing has first call on a free entry. If this fails, `age` says so after the
  // day, when it tries again.
  if to_keep > 0 {
    restore(folder) catch _ {}
  }

  folder.save(path, contents) catch io.Error { reason: :full, .. } {
    make_room_and_save(folder, path, contents, to_keep) catch e {
      restore(folder)
      fail e
    }

    restore(folder)
  }
}

fn make_room_and_save(folder: io.Folder, path: Str, contents: [u8], to_keep: Size) {
  present = names.filter(name => folder.exists(name))
  for at, name in present {
    if present.size - at <= to_keep { break }
    folder.remove(name)
    folder.save(path, contents) catch io.Error { reason: :full, .. } { continue }
    return
  }

  fail folder.error(path, :full)
}
