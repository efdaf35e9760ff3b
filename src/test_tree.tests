// Helpers for the tests that run the real main on a simulated machine, where it's 2027-03-01.
import server/scenarios { main_host, write_file }

// `at` is a sample's path, as in 2027-02-10/a/0600.
pub fn deliver(at: Str, inbound: u64, outbound: u64) {
  write_file("t/samples/{at}", "{inbound} {outbound}\n")
}

// Returns the paths of all the files below one of the tree's folders, sorted.
pub fn files_in(folder: Str) -> List<Text> {
  paths = main_host().edit_disk(disk => disk.files.keys())
  paths.filter_map(path => path.strip_prefix("t/{folder}/").map(rest => Text(rest))).sorted()
}

pub fn has_folder(path: Str) -> Bool { main_host().edit_disk(disk => disk.is_folder("t/{path}")) }
