// Finds the days, months and ports that a tree has, by the names in its folders.
import time { Date, YearMonth }
import ./calendar { Period }
import ./layout { daily_folder, monthly_folder, samples_folder }
import ./outbox { Outbox }
import ./port_name
import ./tree { Tree }

// Returns the days that have a folder of samples or a daily summary, oldest first.
pub fn days(archive: Tree, edit outbox: Outbox) -> List<Date> {
  var listed = list_dated(archive, samples_folder, edit outbox, name => Date.parse(name))
    + list_dated(archive, daily_folder, edit outbox, layout.parse_daily_name)
  listed.sort()
  listed.dedup()
  listed
}

// Returns the months that have anything at any level, oldest first. The finer levels are listed
// first, so that a month isn't missed if it's aged meanwhile.
pub fn months(archive: Tree, edit outbox: Outbox) -> List<YearMonth> {
  var listed = days(archive, edit outbox).map(day => day.year_month())
    + list_dated(archive, monthly_folder, edit outbox, layout.parse_monthly_name)
  listed.sort()
  listed.dedup()
  listed
}

// Returns the periods that have a summary. It's silent about what's misnamed, since the same run
// calls `days` or `months` too, and that should only be said once.
pub fn summarized_periods(archive: Tree) -> List<Period> {
  daily = archive.folder.list_names(daily_folder).filter_map(name => layout.parse_daily_name(name))
  monthly =
    archive.folder.list_names(monthly_folder).filter_map(name => layout.parse_monthly_name(name))
  daily.map(day => Period.day(day)) + monthly.map(month => Period.month(month))
}

fn list_dated<T: Owned>(
  archive: Tree,
  path: Str,
  edit outbox: Outbox,
  parse: fn(Str) -> T?,
) -> List<T> {
  var dates = List<T>()
  for name in archive.folder.list_names(path) {
    if layout.is_ignored(name) { continue }
    if parse(name) is some(dated) {
      dates.push(dated)
    } else {
      outbox.add_problem(
        "{archive.folder.name_of(path)}/{name}: nothing with such a name belongs here"
      )
    }
  }

  dates
}

// Returns the ports that have a folder of samples for this day.
pub fn sample_ports(archive: Tree, day: Date, edit outbox: Outbox) -> List<Text> {
  entries = archive.folder.list(layout.day_path(day)) catch e {
    if e.reason is not :missing | :not_folder | :link { fail e }
    if e.reason is not :missing { outbox.add_problem("{e}") }
    return []
  }

  var ports = List<Text>()
  for entry in entries {
    name = entry.name
    if layout.is_ignored(name) { continue }
    if entry.stat.kind is :folder and port_name.is_port_name(name) {
      ports.push(name)
    } else {
      outbox.add_problem(
        "{archive.folder.name_of(layout.port_path(day, name))}: it isn't a port's folder"
      )
    }
  }

  ports
}
