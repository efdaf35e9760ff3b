// Ages a tree one day at a time: count its samples, store the summary, and only then remove them.
// A run keeps no record of its own. What a killed one leaves behind, the next finds to be repeats.
import time { Date }
import ./calendar { Period }
import ./problems { Problems }
import ./removal { Stored }
import ./summary { Summary }
import ./tree { Tree }

// One port's files that a summary holds.
data Covered { port: Text, names: List<Text> }

// One day's detail, and the summary that takes its place.
type Batch {
  day: Date,
  summary: Summary,
  files: List<Covered> = [],
  new: Int = 0,
  repeats: Int = 0,
}

pub fn run(archive: Tree, today: Date, edit problems: Problems) {
  for day in archive.sample_days(edit problems) {
    if not archive.policy.samples_are_due(day, today) { continue }
    age_day(archive, day, edit problems) catch e { problems.report("{day} wasn't finished: {e}") }
  }
}

fn age_day(archive: Tree, day: Date, edit problems: Problems) {
  _turn = archive.take_turn()
  ports = archive.sample_ports(day)
  target = Period.day(day)
  var batch = Batch {
    day,
    summary: archive.load(target) else Summary(target, archive.policy.minutes),
  }

  for port in ports {
    batch.count_samples(archive, port, edit problems) catch e { problems.report("{e}") }
  }

  if not batch.files.is_empty() {
    stored = removal.store(archive, batch.summary)
    batch.remove_samples(archive, stored, edit problems)
    Console.print(batch.describe())
  }

  removal.remove_empty_folders(archive, day, ports)
}

fn Batch.count_samples(edit self, archive: Tree, port: Str, edit problems: Problems) {
  samples = archive.sample_folder(@day, port)
  var names = List<Text>()
  for name in samples.names() {
    sample = samples.read(name) catch e {
      problems.report("{e}")
      continue
    }

    match @summary.add(port, sample) {
      :counted => @new += 1
      :repeat => @repeats += 1
      :conflict => {
        problems.report("{samples.conflict(name)}")
        continue
      }
    }

    names.push(name)
  }

  if not names.is_empty() { @files.push(Covered { port, names }) }
}

fn Batch.remove_samples(self, archive: Tree, stored: Stored, edit problems: Problems) {
  for covered in @files {
    samples = archive.sample_folder(@day, covered.port)
    for name in covered.names {
      stored.remove_sample(samples, name) catch e { problems.report("{e}") }
    }
  }
}

fn Batch.describe(self) -> Text {
  "{@day} -> {tree.summary_path(@summary.period)}: {@new} new, {@repeats} repeated"
}
