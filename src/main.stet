import cli
import time
import ./calendar { Interval }
import ./policy { Policy }
import ./problems { Problems }
import ./tree { Tree }
import ./aging

// Ages a tree of traffic samples into daily and monthly summaries.
type Command =
  | init(tree: cli.File, InitOptions)  // set up a folder, which may already have samples
  | age(tree: cli.File)                // summarize what's due, and remove its detail

data InitOptions {
  minutes: Interval = 5,         // the time from one sample to the next
  keep_sample_days: Size = 62,   // how many past days keep their samples
  keep_daily_months: Size = 12,  // how many past months keep their daily summaries
}

Command is cli.Cli

fn run(command: Command, edit found: Problems) {
  match command {
    :init(root, options) => {
      InitOptions { minutes, keep_sample_days, keep_daily_months } = options
      tree.create(root.path(), Policy { minutes, keep_sample_days, keep_daily_months })
    }
    :age(root) => aging.run(Tree.open_to_edit(root.path()), time.date(Clock.now()), edit found)
  }
}

fn main() -> u8 {
  command = cli.read<Command>("rollup") catch e { return cli.report(e) }
  var found = Problems()
  run(command, edit found) catch e {
    problems.print("{e}")
    return 2
  }

  if found.count == 0 { 0 } else { 1 }
}
