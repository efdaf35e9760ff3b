// disputes.json, which people may edit too.
import io
import json { Json }
import time { Date }
import ./disputes { Dispute, Disputes, Name }
import ./json_file
import ./layout
import ./port_name { PortName }
import ./unusable { Unusable }

pub data Contents { open: List<Entry> }

// A dispute as it's written. Its ports are any text, so that a bad one can be named with its
// dispute.
pub data Entry { name: Name, from: Date, to: Date, ports: List<Text> }
  where from <= to, "it ends before it starts"

pub Contents is Json { is_saved = true }

// A missing file is a failure, since it may have had disputes in it.
pub fn read(folder: io.Folder) -> Disputes {
  claim if succeeds {
    last io.Folder.read(_, layout.disputes_file, _) returned contents
      and json.decode_saved<Contents>(contents) returns saved
      and saved.open.size == result.open.size
      and every at, entry in saved.open { entry.is_that_of(result.open[at]) }
  }

  var open = List<Dispute>()
  for entry in json_file.read<Contents>(folder, layout.disputes_file).open {
    open.push(dispute_of(entry, folder))
  }

  Disputes(open)
}

// A bad port would keep nothing. It was written by hand, or saved before `--port` refused it.
fn dispute_of(entry: Entry, folder: io.Folder) -> Dispute {
  claim if succeeds { entry.is_that_of(result) }

  var ports = List<PortName>()
  for written in entry.ports {
    port = PortName.of(written) else {
      reason = "\"{written}\", in the dispute {entry.name}, can't be the name of a port's folder"
      fail Unusable { path: folder.name_of(layout.disputes_file), reason }
    }

    ports.push(port)
  }

  Dispute { name: entry.name, from: entry.from, to: entry.to, ports }
}

pub fn save(folder: io.Folder, disputes: Disputes) {
  open = disputes.open.map(Dispute { name, from, to, ports } => Entry { name, from, to, ports })
  json_file.save(folder, layout.disputes_file, Contents { open })
}

pub spec fn Contents.lists(self, dispute: Dispute) -> Bool {
  any entry in @open { entry.is_that_of(dispute) }
}

spec fn Entry.is_that_of(self, dispute: Dispute) -> Bool {
  @name == dispute.name and @from == dispute.from and @to == dispute.to and @ports == dispute.ports
}
