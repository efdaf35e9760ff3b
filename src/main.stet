import cli
import io
import ./calendar { Interval }
import ./policy { Policy }
import ./tree { Unusable }

// Ages a tree of traffic samples into daily and monthly summaries.
type Command =
  | init(tree: cli.File, InitOptions)  // set up a folder, which may already have samples

data InitOptions {
  minutes: Interval = 5,         // the time from one sample to the next
  keep_sample_days: Size = 62,   // how many past days keep their samples
  keep_daily_months: Size = 12,  // how many past months keep their daily summaries
}

Command is cli.Cli

fn run(command: Command) -> u8 {
  match command {
    :init(root, options) => {
      InitOptions { minutes, keep_sample_days, keep_daily_months } = options
      tree.create(root.path(), Policy { minutes, keep_sample_days, keep_daily_months })
    }
  }

  0
}

fn main() -> u8 {
  command = cli.read<Command>("rollup") catch e { return cli.report(e) }
  run(command) catch e {
    io.print_error("rollup: {e}")
    2
  }
}
