import system { FakeDisk }
import ./policy { Policy }

test "a file that's corrected after it was counted isn't removed"
    with Fs, Disk, FileInfo, FileControl = FakeDisk.new() {
  day = Date { year: 2026, month: 10, day: 3 }
  path = "t/samples/2026-10-03/a/0000"
  tree.create("t", Policy { minutes: 5, keep_sample_days: 0, keep_daily_months: 0 })
  Fs.write_file(path, "1 2\n")
  archive = Tree.open_to_edit("t")
  turn = turns.take_turn(archive)
  samples = SampleFolder.open(archive, day, "a")
  var summary = Summary(:day(day), 5)
  expect summary.add("a", samples.read("0000")) == :counted
  stored = store(archive, summary, :removal)

  Fs.write_file(path, "1 3\n")
  expect stored.remove_sample(turn, samples, "0000") fails Unusable { .. }
  expect Fs.files.has(path)

  Fs.write_file(path, "1 2\n")
  stored.remove_sample(turn, samples, "0000")
  expect not Fs.files.has(path)
}
