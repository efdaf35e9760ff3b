// One port's sample files for one day.
import io
import time { Date }
import ./calendar { Interval }
import ./layout
import ./outbox { Outbox }
import ./sample_file
import ./tally { Sample }
import ./tree { Tree }
import ./unusable { Unusable }

// The longest sample is 42 bytes, so this only keeps a stray file from being read into memory.
const max_sample_bytes = 4096

pub type SampleFolder {
  pub readonly folder: io.Folder,
  pub readonly day: Date,
  pub readonly port: Text,
  interval: Interval,
}

pub fn SampleFolder.open(archive: Tree, day: Date, port: Str) -> SampleFolder {
  claim if succeeds {
    result.day == day and result.port == port and any io.Folder.subfolder(_, path) returned opened {
      path == layout.port_path(day, port) and identical(opened, result.folder)
    }
  }

  folder = archive.folder.subfolder(layout.port_path(day, port))
  SampleFolder { folder, day, port, interval: archive.policy.minutes }
}

pub fn SampleFolder.all_names(self) -> List<Text> { @folder.list_names() }

pub fn SampleFolder.visible_names(self) -> List<Text> {
  @all_names().filter(name => not name.starts_with("."))
}

pub fn SampleFolder.read(self, name: Str) -> Sample {
  claim if succeeds {
    last io.Folder.read(_, name, _) returned contents
      and sample_file.parse(@day, name, contents, @interval) returns parsed
      and parsed == result
  }

  claim before io.Folder.read(folder, _, _) { identical(folder, @folder) }

  contents = @folder.read(name, max_sample_bytes)
  sample_file.parse(@day, name, contents, @interval) catch flaw {
    fail Unusable { path: @folder.name_of(name), reason: flaw.message }
  }
}

// A file that can't be read as a sample is named, and counts as missing.
pub fn SampleFolder.read_or_report(self, name: Str, edit outbox: Outbox) -> Sample? {
  @read(name) catch e {
    outbox.add_problem("{e}")
    return none
  }
}

pub fn SampleFolder.conflict(self, name: Str) -> Unusable {
  Unusable { path: @folder.name_of(name), reason: "other numbers were counted for this interval" }
}
