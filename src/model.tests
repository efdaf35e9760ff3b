// Compares the program with a plain model, which keeps every sample and notes the level it's at.
import server/scenarios { run_command }
import ./test_tree { deliver, files_in, set_policy, with_tree }

table Day  | date: Str    | month: Str | days_ago: Int | months_ago: Int {
  january  | "2027-01-31" | "2027-01"  | 29            | 2
  february | "2027-02-01" | "2027-02"  | 28            | 1
  recent   | "2027-02-28" | "2027-02"  | 1             | 1
}

table Hour | digits: Str {
  midnight | "00"
  noon     | "12"
  evening  | "18"
}

table Amount | bytes: u64 {
  zero       | 0
  few        | 7
  most       | 0xffff_ffff_ffff_ffff
}

table KeptDays | count: Int {
  no_days      | 0
  one_day      | 1
  four_weeks   | 28
}

type KeptMonths = Int where 0 <= it <= 2
type Port = a | b

data Place { port: Port, day: Day, hour: Hour }
data Reading { inbound: Amount, outbound: Amount }

// Each round ends with a run of `age`.
data Round {
  deliveries: List<(Place, Reading)>,
  toggled_dispute: (Port, Day)?,
  days: KeptDays,
  months: KeptMonths,
} where deliveries.size <= 6

type Rounds = List<Round> where it.size <= 6

data Model {
  files: Map<(Port, Day, Hour), Reading> = Map(),
  daily: Map<(Port, Day, Hour), Reading> = Map(),
  monthly: Map<(Port, Day, Hour), Reading> = Map(),
  disputed: Set<(Port, Day)> = Set(),
}

fn places() -> List<(Port, Day, Hour)> {
  Day.all.flat_map(day => Port.all.flat_map(port => Hour.all.map(hour => (port, day, hour))))
}

fn Model.summarized(self, place: (Port, Day, Hour)) -> Reading? {
  @monthly.get(place) else @daily.get(place)
}

fn Model.age(edit self, round: Round) {
  for place in places() {
    (port, day, _) = place
    if day.days_ago <= round.days.count or @disputed.has((port, day)) { continue }
    if @files.get(place) is some(reading) {
      if @summarized(place) is none { @daily[place] = reading }
      if @summarized(place) == reading { _ = @files.swap_remove(place) }
    }

    if day.months_ago > round.months or @monthly.keys().any(other => other.1.month == day.month) {
      if @daily.swap_remove(place) is some(reading) { @monthly[place] = reading }
    }
  }
}

// Returns the port's samples of a month, earliest first, each with its time.
fn Model.samples(self, port: Port, month: Str) -> List<(Text, Reading)> {
  places().filter(place => place.0 == port and place.1.month == month).filter_map(place => {
    ("{place.1.date}T{place.2.digits}:00Z", try (@summarized(place) else @files.get(place)))
  })
}

fn flow_cells(amounts: [(Text, u64)]) -> Text {
  var total: i128 = 0, peak = amounts.first() else return "-\t-\t-"
  for amount in amounts {
    total += amount.1
    if amount.1 > peak.1 { peak = amount }
  }

  "{total}\t{peak.1}\t{peak.0}"
}

fn Model.totals(self, port: Port, month: Str, slots: Int) -> Text {
  samples = @samples(port, month)
  inbound = flow_cells(samples.map(((at, reading)) => (at, reading.inbound.bytes)))
  outbound = flow_cells(samples.map(((at, reading)) => (at, reading.outbound.bytes)))
  "{port.name}\t{samples.size}\t{slots - samples.size}\t{inbound}\t{outbound}"
}

fn Model.resolution(self, port: Port, day: Day) -> Str {
  for (level, name) in [(@monthly, "monthly"), (@daily, "daily"), (@files, "samples")] {
    // A summarized sample whose file has come again is there in full detail.
    is_only_here = Hour.all.any(hour => {
      level.get((port, day, hour)) is some(reading)
        and (name == "samples" or @files.get((port, day, hour)) != reading)
    })

    if is_only_here { return name }
  }

  "missing"
}

fn path_of(place: (Port, Day, Hour)) -> Text { "{place.1.date}/{place.0.name}/{place.2.digits}00" }

fn Model.expect_same(self) {
  expect files_in("samples") == @files.keys().map(place => path_of(place)).sorted()
  for (month, slots) in [("2027-01", 31 * 4), ("2027-02", 28 * 4)] {
    expect run_command("totals t {month} --port a --port b").stdout.lines()[1..].join("\n")
      == Port.all.map(port => @totals(port, month, slots)).join("\n")
  }

  report = run_command("report t --from 2027-01-31 --to 2027-02-28 --port a --port b").stdout
  rows = report.lines().map(line => line.split('\t').list())
  for port in Port.all {
    for day in Day.all {
      found = rows.filter(row => row[0] == port.name and row[1] <= day.date <= row[2])
      expect found.map(row => row[3]) == [@resolution(port, day)]
    }
  }
}

fn Model.toggle_dispute(edit self, port: Port, day: Day) {
  name = "{port.name}-{day.name}"
  if @disputed.has((port, day)) {
    _ = @disputed.swap_remove((port, day))
    _ = run_command("settle t {name}")
  } else {
    @disputed.add((port, day))
    _ = run_command("dispute t {name} --from {day.date} --to {day.date} --port {port.name}")
  }
}

test "the tree agrees with a model that keeps every sample" (rounds: Rounds) with scenarios {
  with_tree(() => {
    var model = Model {}
    for round in rounds {
      for (Place { port, day, hour }, reading) in round.deliveries {
        model.files[(port, day, hour)] = reading
        deliver(path_of((port, day, hour)), reading.inbound.bytes, reading.outbound.bytes)
      }

      if round.toggled_dispute is some((port, day)) { model.toggle_dispute(port, day) }
      model.expect_same()
      set_policy(round.days.count, round.months)
      _ = run_command("age t")
      model.age(round)
      model.expect_same()
    }
  })
}
