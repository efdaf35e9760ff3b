// These tests run the real main on a disk that's out of entries or of bytes.
import file_details
import system { At, FileAccess, OpenFile, OpenMode, Overwrite }
import server/scenarios {
  CommandResult, main_host, read_file, remove_file, run_command, write_file,
}
import ./main
import ./test_tree { age_tree, deliver, files_in, has_folder, set_policy, with_tree }

// The simulated disk has no such limit, so this refuses a new file once the tree has reached it.
type LimitedDisk { limit: Int, used: Int }

fn LimitedDisk.take_entry(edit self) -> Bool {
  if @used >= @limit { return false }
  @used += 1
  true
}

LimitedDisk is Disk {
  fn open(edit self, at: At, mode: OpenMode, access: FileAccess) -> Disk.open {
    is_new = mode is :create_new | :open_or_create and Fs.stat_path(at) is :failed(_)
    if is_new and not @take_entry() { :failed(:full) } else { Disk.open(at, mode, access) }
  }

  fn draft(
    edit self,
    folder: OpenFile,
    name: [u8],
    overwrite: Overwrite,
    mode: Int?,
  ) -> Disk.draft {
    if @take_entry() { Disk.draft(folder, name, overwrite, mode) } else { :failed(:full) }
  }

  fn publish(edit self, draft: OpenFile, even_if_canceled: Bool, stays_open: Bool) -> Disk.publish {
    outcome = Disk.publish(draft, even_if_canceled, stays_open)
    @used = count_entries()
    outcome
  }

  forward open_like, open_to_change, open_above, save_target, draft_in_turn, draft_like
  forward create_to_replace, copy_range, read_at, read_at_yielding, write_at, sync, sync_yielding
  forward resize, reserve, truncate_and_reopen, size, stat_file, lock, is_locked, sync_parent
  forward unlink, keep_open, free_space, close, real_path
}

LimitedDisk is FileControl {
  fn remove_in(edit self, folder: OpenFile, name: [u8]) -> FileControl.remove_in {
    outcome = FileControl.remove_in(folder, name)
    if outcome is :done { @used -= 1 }
    outcome
  }

  fn remove_folder_in(edit self, folder: OpenFile, name: [u8]) -> FileControl.remove_folder_in {
    outcome = FileControl.remove_folder_in(folder, name)
    if outcome is :done { @used -= 1 }
    outcome
  }

  forward reopen, check_write_access_in, open_append, append, set_crash_log, set_crash_file
  forward make_pipe_in, rename_new_in, swap_in, link_in, symlink_in, any_link_in, chmod_in, chown_in
  forward set_times_in, flock, sync_filesystem, send_to_drive, set_attribute, clone_file
}

fn count_entries() -> Int {
  (io.walk("t", _ => true).size) catch e { panic("{e}") }
}

// From now on, the tree has room for this many more entries.
fn leave_free_entries(free: Int) {
  write_file("limit", "{main_host().run_function(() => count_entries()) + free}")
}

fn limited_main() -> u8 {
  written = io.read_text("limit") catch _ { return main.main() }
  limit = written.to_int() else panic("the limit is a number")
  with Disk, FileControl = LimitedDisk { limit, used: count_entries() } { main.main() }
}

// Until the policy is changed, the days of 2020 are due and its months aren't.
fn with_limited_tree(scene: fn()) {
  scenarios.run(limited_main, autostart: false, () => {
    expect run_command("init t --minutes 360 --keep-daily-months 999") == CommandResult {}
    scene()
  })
}

fn expect_disputes_can_change() {
  expect run_command("dispute t new --from 2019-01-01 --to 2019-01-01").exit_code == 0
  expect run_command("settle t new") == CommandResult {}
}

test "with no entries left, a day is aged after four disputed months" with scenarios {
  with_limited_tree(() => {
    for month in 1..=4 {
      for port in ["a", "b"] { deliver("2020-0{month}-01/{port}/0000", 1, 2) }
    }

    age_tree()
    expect run_command("dispute t x --from 2020-01-01 --to 2020-04-30 --port a").exit_code == 0
    for port in 0..5 { deliver("2020-10-01/{port}/0000", 1, 2) }
    set_policy(62, 12)
    leave_free_entries(0)
    expect run_command("age t") == CommandResult {
      exit_code: 1,
      stdout: "2020-10-01 -> monthly/2020-10.jsonl: 5 new, 0 repeated\n",
      stderr: ["01", "02", "03", "04"]
        .map(month => {
          "rollup: 2020-{month}-01 wasn't finished: \"t/monthly/2020-{month}.jsonl\": the disk is full\n"
        })
        .join(""),
    }

    expect not has_folder("samples/2020-10-01")
    expect_disputes_can_change()
    age_tree()
    expect files_in("monthly").size == 5
  })
}

// The port `held` is always disputed.
table Ports  | names: [Str] {
  no_ports   | []
  just_held  | ["held"]
  just_other | ["other"]
  both       | ["held", "other"]
}

type MonthNumber = Int where 1 <= it <= 6
type DayNumber = Int where 1 <= it <= 2

data Day { month: MonthNumber, day: DayNumber, in_daily: Ports, in_files: Ports }

type Days = List<Day> where it.size <= 10
type LostSpares = Int where 0 <= it <= 4
type FreeEntries = Int where 0 <= it <= 3

// With no spare and no free entry, nothing at all can be saved.
data Room { lost_spares: LostSpares, free: FreeEntries } where lost_spares < 4 or free > 0

fn Day.deliver_to(self, ports: Ports, name: Str) {
  for port in ports.names { deliver("2020-0{@month}-0{@day}/{port}/{name}", 1, 2) }
}

fn dailies_with(port: Str) -> List<Text> {
  files_in("daily").filter(name => read_file("t/daily/{name}")?.contains(port) == true)
}

fn expect_all_is_freed(days: [Day], room: Room) {
  with_limited_tree(() => {
    for day in days { day.deliver_to(day.in_daily, "0000") }
    age_tree()
    expect run_command("dispute t x --from 2020-01-01 --to 2020-12-31 --port held").exit_code == 0
    for day in days { day.deliver_to(day.in_files, "0600") }
    held = (files_in("samples").filter(path => path.contains("held")), dailies_with("held"))
    set_policy(62, 12)
    for name in names[..room.lost_spares] { remove_file("t/{name}") }
    leave_free_entries(room.free)

    aged = run_command("age t")
    expect (files_in("samples"), files_in("daily")) == held
    waiting = dailies_with("other").map(name => "rollup: {name.trim_suffix(".jsonl")}")
    expect aged.stderr.lines().map(line => Text(line.cut_text(" wasn't finished").0)) == waiting
    expect aged.exit_code == if waiting.is_empty() { 0 } else { 1 }
    expect_disputes_can_change()

    remove_file("limit")
    age_tree()
    expect dailies_with("other") == []
  })
}

test "one entry is enough to free all that can be, and the rest is named" (days: Days, room: Room)
    with scenarios {
  expect_all_is_freed(days, room)
}

test "no number of disputed months takes the entry that a later day needs" with scenarios {
  disputed = Day { month: 1, day: 1, in_daily: :both, in_files: each(Ports.no_ports, :both) }
  months = List.filled_by(each(1, 6), i => Day { ..disputed, month: i + 1 })
  later = Day { month: 6, day: 2, in_daily: :no_ports, in_files: :just_other }
  (lost_spares, free) = each((0, 0), (0, 2), (3, 0), (4, 1))
  expect_all_is_freed(if each(true, false) { months + [later] } else { months }, Room {
    lost_spares,
    free,
  })
}

test "files that can't be removed never cost the disputes their last spare" with scenarios {
  with_limited_tree(() => {
    stuck = each(1, 2, 6)
    for day in 1..=stuck {
      deliver("2020-01-0{day}/a/0000", 1, 2)
      main_host().run_function(() => file_details.chmod("t/samples/2020-01-0{day}/a", 0o555))
    }

    deliver("2020-10-01/a/0000", 1, 2)
    leave_free_entries(0)
    for _ in 0..2 {
      expect run_command("age t").exit_code == 1
      expect_disputes_can_change()
    }

    expect has_folder("samples/2020-10-01") == (stuck == 6)
  })
}

test "daily summaries that can't be removed leave the last spare too" with scenarios {
  with_limited_tree(() => {
    for month in 1..=6 { deliver("2020-0{month}-01/a/0000", 1, 2) }
    age_tree()
    main_host().run_function(() => file_details.chmod("t/daily", 0o555))
    set_policy(62, 12)
    leave_free_entries(0)
    expect run_command("age t").exit_code == 1 and files_in("monthly").size == 3
    expect_disputes_can_change()
  })
}

// The rest are about a disk that's out of bytes, where a spare only makes room if it has some.
test "on a full disk, a spare makes room, and without one nothing is removed" with scenarios {
  with_tree(() => {
    deliver("2027-02-10/a/0000", 1, 2)
    has_room = each(true, false)
    if has_room { write_file("t/.spare-2", " ".repeat(10_000)) }
    main_host().edit_disk(disk => disk.free_bytes = 0)
    expect run_command("age t").exit_code == if has_room { 0 } else { 1 }
    expect files_in("samples").is_empty() == has_room
    expect read_file("t/.spare-2") == ""
  })
}

test "a dispute on a full disk takes back the spare that it gave up" with scenarios {
  with_tree(() => {
    write_file("t/.spare-1", " ".repeat(10_000))
    main_host().edit_disk(disk => disk.free_bytes = 0)
    expect run_command("dispute t x --from 2027-02-10 --to 2027-02-10").exit_code == 0
    expect read_file("t/.spare-1") == ""
  })
}
