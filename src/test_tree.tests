// Helpers for the tests that run the real main on a simulated machine, where it's 2027-03-01.
import crc
import io
import server/scenarios { CommandResult, main_host, read_file, run_command, write_file }
import ./main

pub fn on_empty_disk(scene: fn()) { scenarios.run(main.main, autostart: false, scene) }

// Four samples a day keep the cases short. Days up to 2027-02-26 are due, and months up to 2027-01.
pub fn with_tree(scene: fn()) {
  on_empty_disk(() => {
    expect run_command("init t --minutes 360 --keep-sample-days 2 --keep-daily-months 1")
      == CommandResult {}
    scene()
  })
}

pub fn set_policy(keep_sample_days: Int, keep_daily_months: Int, minutes: Int = 360) {
  write_file(
    "t/policy.json",
    "\{\"minutes\":{minutes},\"keep_sample_days\":{keep_sample_days},"
      + "\"keep_daily_months\":{keep_daily_months}}",
  )
}

// Runs `age`, which has to finish all that's due.
pub fn age_tree() { expect run_command("age t").exit_code == 0 }

// Returns what a command prints. It has to succeed without a message.
pub fn output_of(command: Str) -> Text {
  ran = run_command(command)
  expect ran.exit_code == 0 and ran.stderr == ""
  ran.stdout
}

pub fn text_of(lines: [Str]) -> Text { lines.map(line => "{line}\n").join("") }

// Each row is written with spaces where the program prints tabs.
pub fn table_of(rows: [Str]) -> Text { text_of(rows).replace(" ", "\t") }

pub fn expect_output(command: Str, lines: [Str]) { expect output_of(command) == text_of(lines) }

// `rows` leaves out the heading.
pub fn expect_table(command: Str, rows: [Str]) {
  expect output_of(command).cut('\n').1 == table_of(rows)
}

// The command says why it's refused, prints no table and changes nothing.
pub fn expect_refusal(command: Str, reason: Str) {
  before = snapshot()
  refused = run_command(command)
  expect refused.exit_code == 2 and refused.stdout == "" and refused.stderr.contains(reason)
  expect snapshot() == before
}

// Returns the contents of every file on the disk, by its path.
pub fn snapshot() -> Map<Text, List<u8>> { main_host().edit_disk(disk => disk.files) }

// `at` is a sample's path, as in 2027-02-10/a/0600.
pub fn deliver(at: Str, inbound: u64, outbound: u64) {
  write_file("t/samples/{at}", "{inbound} {outbound}\n")
}

// Returns the paths of all the files below one of the tree's folders, sorted.
pub fn files_in(folder: Str) -> List<Text> {
  paths = main_host().edit_disk(disk => disk.files.keys())
  paths.filter_map(path => path.strip_prefix("t/{folder}/").map(rest => Text(rest))).sorted()
}

pub fn has_folder(path: Str) -> Bool { main_host().edit_disk(disk => disk.is_folder("t/{path}")) }

// Adds .old to the name of a file or a folder of the tree.
pub fn move_aside(path: Str) {
  main_host().run_function(() => io.Folder.open_to_edit("t").rename(path, "{path}.old"))
}

// Rewrites every summary as the program wrote it before there were bills.
pub fn strip_rankings() {
  for folder in ["daily", "monthly"] {
    for path in files_in(folder).map(name => "t/{folder}/{name}") {
      contents = read_file(path) else panic("it was listed")
      rows = contents.lines()[1..]
        .map(row => { "{row.cut_text(`,"highest"`).0.trim_suffix("}")}}\n" })
        .join("")
      write_file(path, "{contents.cut_text(`"crc32"`).0}\"crc32\":{crc.crc32(0, rows)}}\n{rows}")
    }
  }
}
