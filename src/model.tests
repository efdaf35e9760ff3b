// Compares the program with a plain model, which keeps every sample and notes the level it's at.
// The model calls none of the program's code, and has a calendar of its own.
import server/scenarios { CommandResult, read_file, run_command, write_file }
import ./test_tree { deliver, files_in, has_folder, set_policy, strip_rankings, with_tree }

// Days are counted from 2027-01-01, and each has four slots.
const today = 59

table Month | text: Str | first: Int | end: Int | ago: Int {
  january   | "2027-01" | 0          | 31       | 2
  february  | "2027-02" | 31         | 59       | 1
  march     | "2027-03" | 59         | 90       | 0
}

fn month_of(day: Int) -> Month {
  Month.all.first_where(month => day < month.end) else panic("the model ends with March")
}

fn date(day: Int) -> Text {
  "{month_of(day).text}-{(day - month_of(day).first + 1).zero_pad(2)}"
}

fn hour(slot: Int) -> Text { (slot % 4 * 6).zero_pad(2) }
fn minute(slot: Int) -> Text { "{date(slot / 4)}T{hour(slot)}:00" }

// The days that get samples. The first three are neighbors, so that the report can join them.
table Day   | number: Int {
  jan_31    | 30
  feb_1     | 31
  feb_2     | 32
  yesterday | 58
}

table Hour | slot: Int {
  midnight | 0
  noon     | 2
  evening  | 3
}

table Amount | bytes: u64 {
  zero       | 0
  few        | 7
  most       | 0xffff_ffff_ffff_ffff
}

table KeptDays | count: Int {
  no_days      | 0
  one_day      | 1
  four_weeks   | 28
}

type KeptMonths = Int where 0 <= it <= 2
type Percent = Int where 90 <= it <= 99
type Port = a | b

data Reading { inbound: Amount, outbound: Amount }

// A file that isn't a sample. `complaint` has PATH in place of its path.
table Flaw   | contents: Str | copies: Int | complaint: Str {
  empty      | ""            | 1           | "PATH: it's empty or doesn't end with a newline"
  cut_short  | "7 7"         | 1           | "PATH: it's empty or doesn't end with a newline"
  one_number | "7\n"         | 1           | "PATH: it doesn't hold two whole numbers of bytes"
  too_large  | "7 7\n"       | 2000        | "\"PATH\": it's too large"
}

type Contents = sample(Reading) | flawed(Flaw)

data Delivery { port: Port, day: Day, hour: Hour, contents: Contents }

// The ports that a command names.
table Named | options: Str         | ports: [Port] {
  no_ports  | ""                   | []
  just_a    | " --port a"          | [:a]
  just_b    | " --port b"          | [:b]
  both      | " --port b --port a" | [:a, :b]
}

// Where a dispute or a report starts or ends. Three of these days never have a sample.
table Edge | day: Int {
  jan_30   | 29
  jan_31   | 30
  feb_1    | 31
  feb_2    | 32
  feb_3    | 33
  feb_28   | 58
  mar_1    | 59
}

type Name = x | y | z

data Dispute { name: Name, from: Edge, to: Edge, named: Named } where from.day <= to.day

type Change = record(Dispute) | settle(Name)

data Query { from: Edge?, to: Edge?, named: Named }
  where not (from is some(first) and to is some(last) and last.day < first.day)

// Each round ends with a run of `age`.
data Round {
  deliveries: List<Delivery>,
  changes: List<Change>,
  days: KeptDays,
  months: KeptMonths,
  query: Query,
  percent: Percent?,
  is_before_bills: Bool,  // whether the run is of the program that kept no rankings
} where deliveries.size <= 8 and changes.size <= 2

type Rounds = List<Round> where it.size <= 6

// A place is a port and a slot.
type Place = (Port, Int)

data Model {
  files: Map<Place, Contents> = Map(),
  daily: Map<Place, Reading> = Map(),
  monthly: Map<Place, Reading> = Map(),
  disputes: List<Dispute> = [],
  unranked: List<Place> = [],
}

fn places(port: Port, first_day: Int, end_day: Int) -> List<Place> {
  List.filled_by((end_day - first_day) * 4, i => (port, first_day * 4 + i))
}

fn path_of(place: Place) -> Text { "{date(place.1 / 4)}/{place.0.name}/{hour(place.1)}00" }

fn Model.summarized(self, place: Place) -> Reading? { @monthly.get(place) else @daily.get(place) }

fn Model.in_file(self, place: Place) -> Reading? {
  if @files.get(place) is some(:sample(reading)) { reading } else { none }
}

// The first delivery that was summarized is the one that counts.
fn Model.counted(self, place: Place) -> Reading? { @summarized(place) else @in_file(place) }

fn Model.count(self, within: [Place]) -> Int { within.count(place => @counted(place) is not none) }

// Returns what's wrong with the file at this place, as the program words it.
fn Model.complaint(self, place: Place) -> Text {
  path = "t/samples/{path_of(place)}"
  match @files.get(place) {
    some(:flawed(flaw)) => "rollup: {flaw.complaint.replace("PATH", path)}\n"
    some(:sample(reading)) if @counted(place) != reading => {
      "rollup: {path}: other numbers were counted for this interval\n"
    }
    else => ""
  }
}

fn outcome(stdout: Str, stderr: Str) -> CommandResult {
  CommandResult { exit_code: if stderr.is_empty() { 0 } else { 1 }, stdout, stderr }
}

fn Model.age(edit self, round: Round) -> CommandResult {
  var stdout = "", stderr = ""
  for day in Day.all.map(day => day.number).filter(day => today - day > round.days.count) {
    month = month_of(day)
    is_monthly =
      month.ago > round.months or @monthly.any((place, _) => month_of(place.1 / 4) == month)
    var new = 0, repeats = 0
    for port in Port.all.filter(port => @disputes_of(port, day, day).is_empty()) {
      for place in places(port, day, day + 1) {
        stderr.add(@complaint(place))
        reading = @counted(place) else continue
        if @in_file(place) == reading {
          if @summarized(place) is none { new += 1 } else { repeats += 1 }
          _ = @files.swap_remove(place)
        }

        if is_monthly and @daily.swap_remove(place) is not none { new += 1 }
        if is_monthly { @monthly[place] = reading } else { @daily[place] = reading }
      }
    }

    target = if is_monthly { "monthly/{month.text}" } else { "daily/{date(day)}" }
    if new + repeats > 0 {
      stdout.add("{date(day)} -> {target}.jsonl: {new} new, {repeats} repeated\n")
    }
  }

  outcome(stdout, stderr)
}

fn Model.disputes_of(self, port: Port, first_day: Int, last_day: Int) -> List<Text> {
  @disputes.filter_map(Dispute { name, from, to, named } => {
    if named is not :no_ports and not named.ports.has(port) { return none }
    if max(from.day, first_day) <= min(to.day, last_day) { Text(name.name) } else { none }
  })
}

fn refusal(reason: Str) -> CommandResult {
  CommandResult { exit_code: 2, stderr: "rollup: t/disputes.json: {reason}\n" }
}

fn Model.record(edit self, dispute: Dispute) -> CommandResult {
  if @disputes.any(other => other.name == dispute.name and other != dispute) {
    return refusal("another open dispute has that name")
  }

  @disputes.push_unique(dispute)
  @report(Query { from: dispute.from, to: dispute.to, named: dispute.named })
}

fn Model.settle(edit self, name: Name) -> CommandResult {
  at = @disputes.find_where(dispute => dispute.name == name)
    else return refusal("no open dispute has that name")
  @disputes.remove(at)
  CommandResult {}
}

// Returns the ports that are named, or else those that have anything in the months of these days.
fn Model.listed(self, named: Named, first_day: Int, last_day: Int) -> List<Port> {
  if named is not :no_ports { return named.ports }
  Port.all.filter(port => {
    places(port, month_of(first_day).first, month_of(last_day).end)
      .any(place => { @files.has(place) or @summarized(place) is not none })
  })
}

// What a command prints that reads these ports' days.
fn Model.table(self, lines: [Text], ports: [Port], first_day: Int, end_day: Int) -> CommandResult {
  var stderr = ""
  for day in first_day..end_day {
    for place in ports.flat_map(port => places(port, day, day + 1)) {
      stderr.add(@complaint(place))
    }
  }

  outcome(lines.map(line => "{line.replace(" ", "\t")}\n").join(""), stderr)
}

// Returns the total, the peak and its time of the bytes in, and then those of the bytes out.
fn flows(samples: [(Int, Reading)]) -> List<(i128, u64, Text)> {
  inbound = samples.map(((slot, reading)) => (slot, reading.inbound.bytes))
  outbound = samples.map(((slot, reading)) => (slot, reading.outbound.bytes))
  [inbound, outbound].map(amounts => {
    var total: i128 = 0, peak = amounts[0]
    for amount in amounts {
      total += amount.1
      if amount.1 > peak.1 { peak = amount }
    }

    (total, peak.1, minute(peak.0))
  })
}

// Returns the first slot and the size of each run of places that are missing.
fn gaps(within: [Place], is_missing: fn(Place) -> Bool) -> List<(Int, Int)> {
  runs = within.chunks_by(place => is_missing(place)).filter(run => is_missing(run[0]))
  runs.map(run => (run[0].1, run.size))
}

fn Model.expect_period(self, period: Str, named: Named, first_day: Int, end_day: Int) {
  ports = @listed(named, first_day, first_day)
  var totals: List<Text> = [
    "port samples missing in_bytes in_peak in_peak_at out_bytes out_peak out_peak_at",
  ]
  var missing: List<Text> = ["port from until missing"]
  for port in ports {
    within = places(port, first_day, end_day)
    samples = within.filter_map(place => (place.1, try @counted(place)))
    cells = if samples.is_empty() {
      "- - - - - -"
    } else if end_day == first_day + 1 and @resolution(port, first_day) == "monthly" {
      "? ? ? ? ? ?"
    } else {
      flows(samples).map(((total, peak, at)) => "{total} {peak} {at}Z").join(" ")
    }

    totals.push("{port.name} {samples.size} {within.size - samples.size} {cells}")
    for (first, size) in gaps(within, place => @counted(place) is none) {
      missing.push("{port.name} {minute(first)}Z {minute(first + size)}Z {size}")
    }
  }

  expect run_command("totals t {period}{named.options}")
    == @table(totals, ports, first_day, end_day)
  expect run_command("gaps t {period}{named.options}") == @table(missing, ports, first_day, end_day)
}

// Returns the bytes and the slot of a percentile.
fn percentile(amounts: [(u64, Int)], percent: Percent) -> (u64, Int) {
  passed_over = amounts.size * (100 - percent) / 100
  amounts.sorted_by(((bytes, slot)) => (u64.max_value() - bytes, slot))[passed_over]
}

fn Model.bill(self, month: Month, named: Named, percent: Percent) -> CommandResult {
  ports = @listed(named, month.first, month.first)
  var lines: List<Text> = [
    "port samples missing in_p{percent} in_p{percent}_at out_p{percent} out_p{percent}_at "
      + "bits_per_second disputes",
  ]
  for port in ports {
    within = places(port, month.first, month.end)
    samples = within.filter_map(place => (place.1, try @counted(place)))
    cells = if samples.is_empty() {
      "- - - - -"
    } else if within.any(place => @unranked.has(place)) {
      "? ? ? ? ?"
    } else {
      inbound = percentile(samples.map(((slot, reading)) => (reading.inbound.bytes, slot)), percent)
      outbound =
        percentile(samples.map(((slot, reading)) => (reading.outbound.bytes, slot)), percent)
      rate = max(inbound.0, outbound.0) / (6 * 3600 / 8)
      "{inbound.0} {minute(inbound.1)}Z {outbound.0} {minute(outbound.1)}Z {rate}"
    }

    names = @disputes_of(port, month.first, month.end - 1)
    lines.push(
      "{port.name} {samples.size} {within.size - samples.size} {cells} "
        + if names.is_empty() { "-" } else { names.join(",") }
    )
  }

  @table(lines, ports, month.first, month.end)
}

// A summarized sample whose file has come again is there in full detail.
fn Model.resolution(self, port: Port, day: Int) -> Str {
  counted = places(port, day, day + 1).filter(place => @counted(place) is not none)
  without_files = counted.filter(place => @in_file(place) != @counted(place))
  if counted.is_empty() { return "missing" }
  if without_files.is_empty() { return "samples" }
  if without_files.all(place => @daily.has(place)) { "daily" } else { "monthly" }
}

fn Model.report(self, query: Query) -> CommandResult {
  (earliest, latest) = (query.from?.day else 0, query.to?.day else today)
  ports = @listed(query.named, earliest, latest)

  // An open end is at the first or the last sample, or else at the other end.
  sampled = Day.all.map(day => day.number).filter(day => {
    earliest <= day <= latest and ports.any(port => @resolution(port, day) != "missing")
  })

  first_day = query.from?.day else sampled.first() else query.to?.day
  last_day = query.to?.day else sampled.last() else query.from?.day
  days = if first_day is some(first) and last_day is some(last) {
    List.filled_by(last + 1 - first, i => first + i)
  } else {
    List<Int>()
  }

  var lines: List<Text> = ["port from to resolution samples missing disputes"]
  for port in ports {
    // Missing days are one row, whatever disputes they have.
    rows = days.chunks_by(day => {
      resolution = @resolution(port, day)
      if resolution == "missing" { "" } else { "{resolution} {@disputes_of(port, day, day)}" }
    })

    for row in rows {
      (from, to) = (row[0], row[row.size - 1])
      count = @count(places(port, from, to + 1))
      names = @disputes_of(port, from, to)
      lines.push(
        "{port.name} {date(from)} {date(to)} {@resolution(port, from)} {count} "
          + "{row.size * 4 - count} {if names.is_empty() { "-" } else { names.join(",") }}"
      )
    }
  }

  @table(lines, ports, earliest, latest + 1)
}

// Returns the lines that a summary of these days has at one level, up to their fingerprints.
fn summary_lines(level: Map<Place, Reading>, first_day: Int, end_day: Int) -> List<Text> {
  Port.all.filter_map(port => {
    within = places(port, first_day, end_day)
    samples = within.filter_map(place => (place.1, try level.get(place)))
    if samples.is_empty() { return none }
    saved = flows(samples).map(((total, peak, at)) => {
      "\{'total':'{total}','peak':{peak},'peak_at':'{at}:00.000Z'}"
    })

    missing = gaps(within, place => not level.has(place))
      .map(((first, size)) => { "\{'from':'{minute(first)}:00.000Z','samples':{size}}" })

    "\{'port':'{port.name}','inbound':{saved[0]},'outbound':{saved[1]},"
      + "'missing':[{missing.join(",")}]"
  })
}

fn saved_lines(path: Str) -> List<Text> {
  contents = read_file("t/{path}") else panic("it was listed")
  contents.lines()[1..].map(line => line.cut_text(`,"fingerprints"`).0.replace(`"`, "'"))
}

fn expect_summaries(folder: Str, expected: [(Text, List<Text>)]) {
  expect files_in(folder).map(name => (name, saved_lines("{folder}/{name}")))
    == expected.filter(((_, lines)) => not lines.is_empty())
}

fn Model.expect_same_files(self) {
  expect files_in("samples") == @files.keys().map(place => path_of(place)).sorted()
  for day in Day.all.map(day => day.number) {
    expect has_folder("samples/{date(day)}") == @files.any((place, _) => place.1 / 4 == day)
  }

  expect_summaries("daily", Day.all.map(day => {
    ("{date(day.number)}.jsonl", summary_lines(@daily, day.number, day.number + 1))
  }))

  expect_summaries("monthly", Month.all.map(month => {
    ("{month.text}.jsonl", summary_lines(@monthly, month.first, month.end))
  }))
}

fn range_options(from: Edge?, to: Edge?) -> Text {
  (from.map(edge => " --from {date(edge.day)}") else "")
    + (to.map(edge => " --to {date(edge.day)}") else "")
}

fn Model.expect_same(self, query: Query, percent: Percent? = none) {
  @expect_same_files()
  Query { from, to, named } = query
  for month in [Month.january, :february] {
    @expect_period(month.text, named, month.first, month.end)
    options = named.options + (percent.map(given => " --percentile {given}") else "")
    expect run_command("bill t {month.text}{options}") == @bill(month, named, percent else 95)
  }

  for day in Day.all {
    @expect_period(date(day.number), named, day.number, day.number + 1)
  }

  expect run_command("report t{range_options(from, to)}{named.options}") == @report(query)
}

fn Model.receive(edit self, delivery: Delivery) {
  place = (delivery.port, delivery.day.number * 4 + delivery.hour.slot)
  @files[place] = delivery.contents
  match delivery.contents {
    :sample(reading) => deliver(path_of(place), reading.inbound.bytes, reading.outbound.bytes)
    :flawed(flaw) => write_file("t/samples/{path_of(place)}", flaw.contents.repeat(flaw.copies))
  }
}

fn Model.make(edit self, change: Change) {
  match change {
    :record(dispute) => {
      options = range_options(dispute.from, dispute.to) + dispute.named.options
      expect run_command("dispute t {dispute.name.name}{options}") == @record(dispute)
    }
    :settle(name) => expect run_command("settle t {name.name}") == @settle(name)
  }
}

const everything = Query { from: none, to: none, named: :no_ports }

test "the tree agrees with a model that keeps every sample" (rounds: Rounds) with scenarios {
  set_time_limit(120s)
  with_tree(() => {
    var model = Model {}
    for round in rounds {
      for delivery in round.deliveries { model.receive(delivery) }
      for change in round.changes { model.make(change) }
      model.expect_same(everything)
      model.expect_same(round.query, round.percent)
      set_policy(round.days.count, round.months)
      expect run_command("age t") == model.age(round)
      if round.is_before_bills {
        strip_rankings()
        model.unranked = model.daily.keys() + model.monthly.keys()
      }

      model.expect_same(everything)
    }
  })
}
