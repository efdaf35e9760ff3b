// Where things are in a tree:
//
//     policy.json
//     disputes.json
//     samples/2026-10-03/PORT/1405
//     daily/2026-10-03.jsonl
//     monthly/2026-10.jsonl
import time { Date, YearMonth }
import ./calendar { Period }

pub const policy_file = "policy.json"
pub const disputes_file = "disputes.json"
pub const samples_folder = "samples"
pub const daily_folder = "daily"
pub const monthly_folder = "monthly"
const suffix = ".jsonl"

// Hidden names aren't ours, and nor is the folder that the top of a disk has.
pub fn is_ignored(name: Str) -> Bool { name.starts_with(".") or name == "lost+found" }

pub fn day_path(day: Date) -> Text { "{samples_folder}/{day}" }
pub fn port_path(day: Date, port: Str) -> Text { "{day_path(day)}/{port}" }

pub fn summary_path(period: Period) -> Text {
  match period {
    :day(day) => "{daily_folder}/{day}{suffix}"
    :month(month) => "{monthly_folder}/{month}{suffix}"
  }
}

// Each of these returns none for a name that `summary_path` wouldn't give a file of that folder.
pub fn parse_daily_name(name: Str) -> Date? { Date.parse(try name.strip_suffix(suffix)) }

pub fn parse_monthly_name(name: Str) -> YearMonth? {
  YearMonth.parse(try name.strip_suffix(suffix))
}
