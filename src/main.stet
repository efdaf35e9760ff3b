import cli
import time { Date }
import ./calendar { Interval, Period }
import ./disputes { Dispute }
import ./policy { Policy }
import ./problems { Problems }
import ./reports
import ./tree { Tree }
import ./aging

// Ages a tree of traffic samples into daily and monthly summaries.
type Command =
  | init(tree: cli.File, InitOptions)  // set up a folder, which may already have samples
  | age(tree: cli.File)  // summarize what's due, and remove its detail
  | dispute(tree: cli.File, name: disputes.Name, Disputed)  // keep some days' detail
  | settle(tree: cli.File, name: disputes.Name)  // end a dispute, so that its days age again
  | disputes(tree: cli.File)  // list the open disputes
  | totals(tree: cli.File, period: Period, Ports)  // print a day's or a month's bytes and peaks
  | gaps(tree: cli.File, period: Period, Ports)  // list a day's or a month's missing samples

data InitOptions {
  minutes: Interval = 5,         // the time from one sample to the next
  keep_sample_days: Size = 62,   // how many past days keep their samples
  keep_daily_months: Size = 12,  // how many past months keep their daily summaries
}

data Disputed {
  from: Date,         // the first day, in UTC
  to: Date,           // the last day
  ports: List<Text>,  // only this port, and not all of them. It may be repeated
} where from <= to, "--to is before --from"

data Ports {
  port: Text?,  // only this port
}

Command is cli.Cli
Ports is cli.Cli { port as "--port PORT" }

Disputed is cli.Cli {
  from as "--from DAY", to as "--to DAY", ports as "--port PORT"
}

fn run(command: Command, edit found: Problems) {
  match command {
    :init(root, options) => {
      InitOptions { minutes, keep_sample_days, keep_daily_months } = options
      tree.create(root.path(), Policy { minutes, keep_sample_days, keep_daily_months })
    }
    :age(root) => aging.run(Tree.open_to_edit(root.path()), time.date(Clock.now()), edit found)
    :dispute(root, name, Disputed { from, to, ports }) => {
      dispute = Dispute { name, from, to, ports }
      Tree.open_to_edit(root.path()).change_disputes(open => open.record(dispute))
    }
    :settle(root, name) => Tree.open_to_edit(root.path()).change_disputes(open => open.settle(name))
    :disputes(root) => reports.print_disputes(Tree.open_to_read(root.path()).disputes())
    :totals(root, period, Ports { port }) => {
      reports.print_totals(Tree.open_to_read(root.path()), period, port, edit found)
    }
    :gaps(root, period, Ports { port }) => {
      reports.print_gaps(Tree.open_to_read(root.path()), period, port, edit found)
    }
  }
}

fn main() -> u8 {
  command = cli.read<Command>("rollup") catch e { return cli.report(e) }
  var found = Problems()
  run(command, edit found) catch e {
    problems.print("{e}")
    return 2
  }

  if found.count == 0 { 0 } else { 1 }
}
