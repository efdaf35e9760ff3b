// Reads and saves policy.json and disputes.json.
import io
import json { Json }
import ./spares
import ./unusable { Unusable }

pub fn read<T: Json + Owned>(folder: io.Folder, name: Str) -> T {
  contents = folder.read(name)
  json.decode_saved<T>(contents) catch e {
    fail Unusable { path: folder.name_of(name), reason: "{e}" }
  }
}

pub fn save<T: Json>(folder: io.Folder, name: Str, value: T) {
  claim if succeeds { io.Folder.save(_, name, _, _, true) returned _ }

  spares.save(folder, name, "{json.pretty(json.encode(value))}\n", :settings)
}
