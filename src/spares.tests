// These tests run the real main on a disk that has a limit on its entries.
import system { At, FileAccess, OpenFile, OpenMode, Overwrite }
import server/scenarios { CommandResult, main_host, remove_file, run_command, write_file }
import ./main
import ./test_tree { deliver, expect_table, files_in, has_folder, set_policy }

// The simulated disk has no such limit, so this refuses a new file once the tree has reached it.
type LimitedDisk { limit: Int, used: Int }

fn LimitedDisk.take_entry(edit self) -> Bool {
  if @used >= @limit { return false }
  @used += 1
  true
}

LimitedDisk is Disk {
  fn open(edit self, at: At, mode: OpenMode, access: FileAccess) -> Disk.open {
    is_new = mode is :create_new | :open_or_create and Fs.stat_path(at) is :failed(_)
    if is_new and not @take_entry() { :failed(:full) } else { Disk.open(at, mode, access) }
  }

  fn draft(
    edit self,
    folder: OpenFile,
    name: [u8],
    overwrite: Overwrite,
    mode: Int?,
  ) -> Disk.draft {
    if @take_entry() { Disk.draft(folder, name, overwrite, mode) } else { :failed(:full) }
  }

  fn publish(edit self, draft: OpenFile, even_if_canceled: Bool, stays_open: Bool) -> Disk.publish {
    outcome = Disk.publish(draft, even_if_canceled, stays_open)
    @used = count_entries()
    outcome
  }

  forward open_like, open_to_change, open_above, save_target, draft_in_turn, draft_like
  forward create_to_replace, copy_range, read_at, read_at_yielding, write_at, sync, sync_yielding
  forward resize, reserve, truncate_and_reopen, size, stat_file, lock, is_locked, sync_parent
  forward unlink, keep_open, free_space, close, real_path
}

LimitedDisk is FileControl {
  fn remove_in(edit self, folder: OpenFile, name: [u8]) -> FileControl.remove_in {
    outcome = FileControl.remove_in(folder, name)
    if outcome is :done { @used -= 1 }
    outcome
  }

  fn remove_folder_in(edit self, folder: OpenFile, name: [u8]) -> FileControl.remove_folder_in {
    outcome = FileControl.remove_folder_in(folder, name)
    if outcome is :done { @used -= 1 }
    outcome
  }

  forward reopen, check_write_access_in, open_append, append, set_crash_log, set_crash_file
  forward make_pipe_in, rename_new_in, swap_in, link_in, symlink_in, any_link_in, chmod_in, chown_in
  forward set_times_in, flock, sync_filesystem, send_to_drive, set_attribute, clone_file
}

fn count_entries() -> Int {
  (io.walk("t", _ => true).size) catch e { panic("{e}") }
}

// From now on, the tree has room for this many more entries.
fn leave_free_entries(free: Int) {
  write_file("limit", "{main_host().run_function(() => count_entries()) + free}")
}

fn limited_main() -> u8 {
  written = io.read_text("limit") catch _ { return main.main() }
  limit = written.to_int() else panic("the limit is a number")
  with Disk, FileControl = LimitedDisk { limit, used: count_entries() } { main.main() }
}

// Until the policy is changed, the days of 2020 are due and its months aren't.
fn with_limited_tree(scene: fn()) {
  scenarios.run(limited_main, autostart: false, () => {
    expect run_command("init t --minutes 360 --keep-daily-months 999") == CommandResult {}
    scene()
  })
}

fn expect_disputes_can_change() {
  expect run_command("dispute t new --from 2019-01-01 --to 2019-01-01").exit_code == 0
  expect run_command("settle t new") == CommandResult {}
}

test "with no entries left, a day is aged after four disputed months" with scenarios {
  with_limited_tree(() => {
    for month in 1..=4 {
      for port in ["a", "b"] { deliver("2020-0{month}-01/{port}/0000", 1, 2) }
    }

    expect run_command("age t").exit_code == 0
    expect run_command("dispute t x --from 2020-01-01 --to 2020-04-30 --port a").exit_code == 0
    for port in 0..5 { deliver("2020-10-01/{port}/0000", 1, 2) }
    set_policy(62, 12)
    leave_free_entries(0)
    expect run_command("age t") == CommandResult {
      exit_code: 1,
      stdout: "2020-10-01 -> monthly/2020-10.jsonl: 5 new, 0 repeated\n",
      stderr: ["01", "02", "03", "04"]
        .map(month => {
          "rollup: 2020-{month}-01 wasn't finished: \"t/monthly/2020-{month}.jsonl\": the disk is full\n"
        })
        .join(""),
    }

    expect not has_folder("samples/2020-10-01")
    expect_disputes_can_change()
    expect run_command("age t").exit_code == 0 and files_in("monthly").size == 5
  })
}
