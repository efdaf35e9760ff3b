// Ages a tree one day at a time: count its samples, store the summary, and only then remove them.
// A run keeps no record of its own. What a killed one leaves behind, the next finds to be repeats.
import io
import time { Date, YearMonth }
import ./calendar { Period }
import ./disputes_file
import ./layout
import ./listing
import ./outbox { Outbox }
import ./provenance { reads_came_from }
import ./removal { Stored }
import ./sample_folder { SampleFolder }
import ./spares
import ./summary { Delivery, Summary }
import ./tree { Tree }
import ./turns { Turn }

// One port's files that a summary holds.
data Covered { port: Text, names: List<Text> }

// One day's detail, and the summary that takes its place.
type Batch {
  day: Date,
  summary: Summary,
  daily: Summary?,  // the day's own summary, if that's being folded into the month's
  files: List<Covered> = [],
  new: Int = 0,
  repeats: Int = 0,
}

pub fn run(archive: Tree, today: Date, is_dry_run: Bool, edit outbox: Outbox) {
  claim if is_dry_run {
    io.Folder.save never called
      and io.Folder.remove never called
      and io.Folder.remove_folder_if_empty never called
      and io.Folder.create_new never called
  }

  // A day that the policy keeps isn't counted, and keeps its samples, folders and daily summary.
  claim before SampleFolder.open(_, day, _) { not archive.policy.keeps_day(day, today) }
  claim before Tree.load(_, period, _) {
    if period is :day(day) { not archive.policy.keeps_day(day, today) }
  }

  claim before Stored.remove_sample(_, _, samples, _) {
    not archive.policy.keeps_day(samples.day, today)
  }

  claim before removal.remove_empty_folders(_, day, _, _) {
    not archive.policy.keeps_day(day, today)
  }

  claim before Stored.remove_daily(_, _, _, daily) {
    daily.period is :day(day)
      and not archive.policy.keeps_day(day, today)
      and may_fold(archive, day.year_month(), today)
  }

  claim before removal.store(_, saved) {
    match saved.period {
      :day(day) => not archive.policy.keeps_day(day, today)
      :month(month) => may_fold(archive, month, today)
    }
  }

  // It starts on each day that it finds and the policy doesn't keep.
  claim if succeeds {
    any listing.days(_, _) returned listed {
      every day in listed {
        archive.policy.keeps_day(day, today) or age_day(_, day) called
      }
    }
  }

  days = listing.days(archive, edit outbox)
  var unfinished_removals = 0
  for at, day in days {
    invariant every done in days[..at] {
      archive.policy.keeps_day(done, today) or age_day(_, done) called
    }

    if not archive.policy.samples_are_due(day, today) { continue }
    age_day(archive, day, today, is_dry_run, edit unfinished_removals, edit outbox) catch e {
      outbox.add_problem("{day} wasn't finished: {e}")
    }

    if not is_dry_run {
      spares.restore(archive.folder) catch e {
        outbox.add_problem("a spare entry wasn't kept: {e}")
      }
    }

    outbox.print_held()
  }
}

// A month that the policy keeps gets no summary, unless it has one already.
spec fn may_fold(archive: Tree, month: YearMonth, today: Date) -> Bool {
  not archive.policy.keeps_month(month, today) or Tree.has_summary(_, :month(month)) returned true
}

// Once a month has a summary, its daily ones never grow, even if the policy has changed. One that
// a killed run had folded in and not removed would otherwise be only partly a repeat.
fn target_of(archive: Tree, day: Date, today: Date) -> Period {
  month = Period.month(day.year_month())
  is_monthly = archive.policy.month_is_due(day, today) or archive.has_summary(month)
  if is_monthly { month } else { :day(day) }
}

fn age_day(
  archive: Tree,
  day: Date,
  today: Date,
  is_dry_run: Bool,
  edit unfinished_removals: Int,
  edit outbox: Outbox,
) {
  claim never uses Stdout
  claim never uses Log except [io.Folder.lock]

  // If the summaries that it read were exact, so is each one that it stores.
  claim before removal.store(_, saved) {
    every delivered: [Delivery] {
      if reads_came_from(delivered) { saved.is_exact(delivered) }
    }
  }

  // A summary only replaces one that was read during this turn, and loses nothing of it.
  claim before Tree.load(_, _, decoding) {
    decoding is :with_rankings and turns.take_turn(_, is_dry_run) returned _
  }

  claim before removal.store(_, saved) {
    Tree.load(_, saved.period) returned _
      and every Tree.load(_, period) returned loaded {
        if period == saved.period and loaded is some(was) { loses_nothing(was, saved) }
      }
  }

  // The daily summary that's judged is the one that's in the file.
  claim before Stored.remove_daily(_, _, _, daily) {
    any Tree.load(_, period) returned loaded {
      period == daily.period and identical(loaded, some(daily))
    }
  }

  // Nothing is removed that's under a dispute, by the list that was read for this turn.
  claim before Stored.remove_sample(_, _, samples, _) {
    last disputes_file.read returned open and not open.cover(samples.port, samples.day)
  }

  claim before Stored.remove_daily(_, _, given, _) {
    last disputes_file.read returned open and identical(given.disputes, open)
  }

  turns.let_disputes_go_first(archive)
  turn = turns.take_turn(archive, shared: is_dry_run)
  target = target_of(archive, day, today)
  sampled = listing.sample_ports(archive, day, edit outbox)
  ports = sampled.filter(port => not turn.disputes.cover(port, day))
  if gather(archive, turn, day, target, ports, edit outbox) is some(batch) {
    if not is_dry_run {
      stored = batch.store(archive, turn, has_removal_failed: unfinished_removals > 0)
      batch.remove_detail(archive, turn, stored, edit unfinished_removals, edit outbox)
    }

    outbox.add_progress(batch.describe())
  }

  if not is_dry_run {
    removal.remove_empty_folders(archive, day, ports, edit outbox)
  }
}

// Whether each port of `was` is in `saved`, or else in a monthly summary that's been stored.
spec fn loses_nothing(was: Summary, saved: Summary) -> Bool {
  saved.keeps(was) or any removal.store(_, _) returned stored {
    was.period is :day(_)
      and stored.summary.period is :month(_)
      and every port, tally in was.ports {
        saved.ports.get(port) == tally or stored.summary.includes(port, tally)
      }
  }
}

// Counts a day's detail into the summary of `target`. Returns none if there's nothing to remove.
fn gather(
  archive: Tree,
  turn: Turn,
  day: Date,
  target: Period,
  ports: [Text],
  edit outbox: Outbox,
) -> Batch? {
  claim if succeeds and result is some(batch) {
    batch.day == day and batch.summary.period == target and Tree.load(_, target) returned _
  }

  claim if succeeds and result is some(batch) {
    every Tree.load(_, period) returned loaded {
      if period != target {
        identical(loaded, batch.daily)
      } else if loaded is some(was) {
        batch.summary.keeps(was)
      }
    }
  }

  claim if succeeds and result is some(batch) {
    every covered in batch.files { ports.has(covered.port) }
  }

  claim if succeeds and result is some(batch) and batch.daily is some(daily) {
    target is :month(_) and daily.period == :day(day) and Tree.load(_, :day(day)) returned _
  }

  claim if succeeds and result is some(batch) {
    every delivered: [Delivery] {
      if reads_came_from(delivered) {
        batch.summary.is_exact(delivered)
          and if batch.daily is some(daily) { daily.is_exact(delivered) }
      }
    }
  }

  daily = if target is :month(_) { archive.load(:day(day), :with_rankings) } else { none }
  undisputed = daily.map(all => all.only((port, _) => not turn.disputes.cover(port, day)))
  if ports.is_empty() and (undisputed?.ports.is_empty() else true) { return none }

  // The daily summary goes first, so that its samples are repeats if they've come again.
  var batch = Batch { day, daily, summary: archive.load_or_start(target, :with_rankings) }
  if undisputed is some(part) { batch.fold_daily(archive, part, edit outbox) }
  for port in ports {
    invariant every delivered: [Delivery] {
      if reads_came_from(delivered) { batch.summary.is_exact(delivered) }
    }

    // A folder that can't be opened just stays, so it needn't hold up the other ports.
    batch.fold_files(archive, port, edit outbox) catch e { outbox.add_problem("{e}") }
  }

  if batch.new + batch.repeats > 0 { batch } else { none }
}

// A port that clashes with the month is named, and will stay in the daily summary.
fn Batch.fold_daily(edit self, archive: Tree, daily: Summary, edit outbox: Outbox) {
  claim @summary.keeps(old @summary)
  claim every delivered: [Delivery] {
    if (old @summary).is_exact(delivered) and daily.is_exact(delivered) {
      @summary.is_exact(delivered)
    }
  }

  for port, tally in daily.ports {
    match @summary.absorb(port, tally) {
      :counted => @new += tally.count(tally.span)
      :repeat => @repeats += tally.count(tally.span)
      :conflict => outbox.add_problem("{archive.daily_conflict(@day, port)}")
    }
  }
}

// Adds a port's files to the summary, and notes those that may then go. Unlike a table, it names
// hidden files too, since they'll keep the folder from being removed.
fn Batch.fold_files(edit self, archive: Tree, port: Str, edit outbox: Outbox) {
  claim every covered in @files { covered.port == port or (old @files).has(covered) }
  claim @summary.keeps(old @summary)
  claim every delivered: [Delivery] {
    if (old @summary).is_exact(delivered) and reads_came_from(delivered) {
      @summary.is_exact(delivered)
    }
  }

  samples = SampleFolder.open(archive, @day, port)
  var names = List<Text>()
  for name in samples.all_names() {
    sample = samples.read_or_report(name, edit outbox) else continue
    match @summary.add(port, sample) {
      :counted => @new += 1
      :repeat => @repeats += 1
      :conflict => {
        outbox.add_problem("{samples.conflict(name)}")
        continue
      }
    }

    names.push(name)
  }

  if not names.is_empty() { @files.push(Covered { port, names }) }
}

fn Batch.store(self, archive: Tree, turn: Turn, has_removal_failed: Bool) -> Stored {
  is_new = not archive.has_summary(@summary.period)
  purpose = spares.purpose_of_summary(is_new, @frees_entry(turn), has_removal_failed)
  removal.store(archive, @summary, purpose)
}

// A daily summary that has a disputed port stays, so only sample files can free an entry then.
fn Batch.frees_entry(self, turn: Turn) -> Bool {
  if not @files.is_empty() { return true }
  @daily is some(daily) and not daily.ports.any((port, _) => turn.disputes.cover(port, @day))
}

// A removal counts as unfinished from its start, and stays so if any part of it fails.
fn Batch.remove_detail(
  self,
  archive: Tree,
  turn: Turn,
  stored: Stored,
  edit unfinished_removals: Int,
  edit outbox: Outbox,
) {
  proved require every covered in @files { not turn.disputes.cover(covered.port, @day) }

  unfinished_removals += 1

  // The samples go first, since it takes an entry to replace the daily summary.
  are_samples_gone = @remove_samples(archive, turn, stored, edit outbox)
  if @daily is some(daily) { stored.remove_daily(archive, turn, daily) }
  if are_samples_gone { unfinished_removals -= 1 }
}

// Returns whether all of them were removed.
fn Batch.remove_samples(
  self,
  archive: Tree,
  turn: Turn,
  stored: Stored,
  edit outbox: Outbox,
) -> Bool {
  proved require every covered in @files { not turn.disputes.cover(covered.port, @day) }

  claim Tree.load never called

  var are_all_gone = true
  for covered in @files {
    samples = SampleFolder.open(archive, @day, covered.port)
    for name in covered.names {
      stored.remove_sample(turn, samples, name) catch e {
        outbox.add_problem("{e}")
        are_all_gone = false
      }
    }
  }

  are_all_gone
}

fn Batch.describe(self) -> Text {
  "{@day} -> {layout.summary_path(@summary.period)}: {@new} new, {@repeats} repeated"
}
