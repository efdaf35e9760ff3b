import cli
import io
import time { Date, YearMonth }
import ./aging
import ./calendar { Interval, Period }
import ./disputes { Dispute }
import ./disputes_file
import ./interval_check
import ./json_file
import ./outbox { Outbox, print_problem }
import ./percentile { Percentile }
import ./policy { Policy }
import ./port_name { PortName }
import ./removal
import ./reports
import ./spares
import ./survey
import ./tree { Tree }
import ./turns

// These are the only ways in which the program changes a tree.
claim never uses files except [
  files.read,
  io.Folder.open_or_create,
  io.Folder.open_to_edit,
  io.Folder.lock,
  io.Folder.make_folders,
  io.Folder.create_new,
  io.Folder.save,
  io.Folder.remove,
  io.Folder.remove_folder_if_empty,
  io.Folder.sync_all,
]

// Each of these has its own claims about what it removes.
claim never uses io.Folder.remove except [
  spares.save,
  removal.Stored.remove_sample,
  removal.Stored.remove_daily,
]

// A save replaces the policy, the disputes or a summary, and the last of those is only for `age`.
claim never uses io.Folder.save except [spares.save]
claim never uses spares.save except [json_file.save, removal.store]
claim before json_file.save(_, name, _) { name == "policy.json" or name == "disputes.json" }

// So the claims of `age_day` cover every summary that's saved and all detail that's removed.
claim never uses removal.store except [aging.age_day]
claim never uses removal.Stored.remove_sample except [aging.age_day]
claim never uses removal.Stored.remove_daily except [aging.age_day]
claim never uses io.Folder.remove_folder_if_empty except [removal.remove_empty_folders]
claim never uses removal.remove_empty_folders except [aging.age_day]
claim never uses aging.age_day except [aging.run]

// A print waits for its reader, so one that's made under a lock would hold up other runs. These are
// the only functions that hold a lock, and each claims that it prints nothing.
claim never uses io.Folder.lock except [
  tree.create,
  turns.change_disputes,
  aging.age_day,
  survey.read_month,
]

// Nor is a line left in the buffer, which the next read of a file would write out.
claim before io.Folder.lock(_, _, _) { Console.print never called }
claim never uses Stdout.write except [Outbox.print_held, Console.print, cli.read, cli.report]

// Ages a tree of traffic samples into daily and monthly summaries.
type Command =
  | init(tree: cli.File, InitOptions)  // set up a folder, which may already have samples
  | age(tree: cli.File, AgeOptions)  // summarize what's due, and remove its detail
  | dispute(tree: cli.File, name: disputes.Name, Disputed)  // keep some days' detail
  | settle(tree: cli.File, name: disputes.Name)  // end a dispute, so that its days age again
  | disputes(tree: cli.File)  // list the open disputes
  | report(tree: cli.File, Range)  // print the resolution of every port's days
  | totals(tree: cli.File, period: Period, Ports)  // print a day's or a month's bytes and peaks
  | gaps(tree: cli.File, period: Period, Ports)  // list a day's or a month's missing samples
  | bill(tree: cli.File, month: YearMonth, BillOptions)  // print a month's percentiles

data InitOptions {
  minutes: Interval = 5,         // the time from one sample to the next
  keep_sample_days: Size = 62,   // how many past days keep their samples
  keep_daily_months: Size = 12,  // how many past months keep their daily summaries
}

data AgeOptions {
  dry_run: Bool,  // say what would be done, and change nothing
}

data Disputed {
  from: Date,             // the first day, in UTC
  to: Date,               // the last day
  ports: List<PortName>,  // only this port, and not all of them
} where from <= to, "--to is before --from"

data Range {
  from: Date?,            // the first day, in UTC
  to: Date?,              // the last day
  ports: List<PortName>,  // only this port, and not all of them
} where not (from is some(first) and to is some(last) and last < first), "--to is before --from"

data Ports {
  ports: List<PortName>,  // only this port, and not all of them
}

data BillOptions {
  percentile: Percentile = percentile.usual,  // the percentile to bill on, from 90 to 99
  ports: List<PortName>,                      // only this port, and not all of them
}

Command is cli.Cli

Disputed is cli.Cli {
  from as "--from DAY", to as "--to DAY", ports as "--port PORT"
}

Range is cli.Cli {
  from as "--from DAY", to as "--to DAY", ports as "--port PORT"
}

Ports is cli.Cli { ports as "--port PORT" }
BillOptions is cli.Cli { percentile as "--percentile P", ports as "--port PORT" }

fn run(command: Command, edit outbox: Outbox) {
  // Only `age` ages a tree, and it does so as of the clock's date.
  claim before aging.run(_, today, is_dry_run, _) {
    command is :age(_, options)
      and options.dry_run == is_dry_run
      and last Clock.now returned now
      and today == time.date(now)
  }

  // No table but the list of disputes is printed without a check of `minutes`. The check comes
  // after all the reading, since `age` may make the first summary while the table waits for a turn.
  claim before Console.print(_) {
    command is :disputes(_) or (interval_check.run returned _ and interval_check.run never failed)
  }

  claim before Console.print(_) {
    after survey.read_month(_, _, _, _) returned _ { interval_check.run returned _ }
  }

  // A dispute only leaves the file when it's settled by its name.
  claim before json_file.save<disputes_file.Contents>(_, _, saved) {
    if command is :init(_, _) {
      last io.Folder.exists(_, "disputes.json") returned false
    } else {
      turns.take_turn(_, false) returned _
        and last disputes_file.read returned was
        and every earlier in was.open {
          saved.lists(earlier) or (command is :settle(_, name) and name == earlier.name)
        }
    }
  }

  claim if succeeds and command is :dispute(_, name, Disputed { from, to, ports }) {
    any json_file.save<disputes_file.Contents>(_, file, saved) returned _ {
      file == "disputes.json" and saved.lists(Dispute { name, from, to, ports })
    }
  }

  match command {
    :init(root, options) => {
      InitOptions { minutes, keep_sample_days, keep_daily_months } = options
      tree.create(root.path(), Policy { minutes, keep_sample_days, keep_daily_months })
    }
    :age(root, AgeOptions { dry_run }) => {
      archive = Tree.open_to_edit(root.path())
      interval_check.run(archive)
      aging.run(archive, time.date(Clock.now()), dry_run, edit outbox)
    }
    :dispute(root, name, Disputed { from, to, ports }) => {
      archive = Tree.open_to_edit(root.path())
      turns.change_disputes(archive, open => open.record(Dispute { name, from, to, ports }))

      // This shows a misspelled port, or detail that was gone before the dispute came.
      reports.print_resolutions(archive, from, to, ports, edit outbox) catch e {
        outbox.add_problem("the dispute is recorded, but its days can't be shown: {e}")
      }
    }
    :settle(root, name) => {
      turns.change_disputes(Tree.open_to_edit(root.path()), open => open.settle(name))
    }
    :disputes(root) => {
      reports.print_disputes(disputes_file.read(Tree.open_to_read(root.path()).folder))
    }
    :report(root, Range { from, to, ports }) => {
      reports.print_resolutions(Tree.open_to_read(root.path()), from, to, ports, edit outbox)
    }
    :totals(root, period, Ports { ports }) => {
      reports.print_totals(Tree.open_to_read(root.path()), period, ports, edit outbox)
    }
    :gaps(root, period, Ports { ports }) => {
      reports.print_gaps(Tree.open_to_read(root.path()), period, ports, edit outbox)
    }
    :bill(root, month, BillOptions { percentile, ports }) => {
      reports.print_bills(Tree.open_to_read(root.path()), month, percentile, ports, edit outbox)
    }
  }
}

pub fn main() -> u8 {
  command = cli.read<Command>("rollup", reject_repeats: true) catch e { return cli.report(e) }
  var outbox = Outbox()
  run(command, edit outbox) catch e {
    outbox.print_held()
    print_problem("{e}")
    return 2
  }

  outbox.print_held()
  if Stdout.flush() is :failed(reason) {
    print_problem("the output is incomplete: {reason}")
    return 2
  }

  if outbox.problem_count == 0 { 0 } else { 1 }
}
