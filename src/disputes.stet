// Billing disputes, which keep some ports' detail for some days.
import time { Date }
import ./calendar { Days }
import ./port_name { PortName }

pub type Name = Text where is_name(it), "may have only letters, digits, '-', '_', '.' and '/'"

const name_chars = ascii_set_where(c => c.is_letter() or c.is_digit() or c is '-' | '_' | '.' | '/')

fn is_name(text: Str) -> Bool {
  not text.is_empty() and text.bytes.all(c => name_chars.has(c))
}

// It includes both `from` and `to`. With no ports, it's about all of them.
pub data Dispute { name: Name, from: Date, to: Date, ports: List<PortName> }
  where from <= to, "it ends before it starts"

pub type Disputes { pub readonly open: List<Dispute> }

pub table Refusal | message: Str {
  name_taken      | "another open dispute has that name"
  not_open        | "no open dispute has that name"
}

fn Dispute.touches(self, port: Str, days: Days) -> Bool {
  @from <= days.last
    and days.first <= @to
    and (@ports.is_empty() or @ports.any(named => named == port))
}

pub fn Disputes.new(take open: List<Dispute> = []) -> Disputes { Disputes { open } }

pub fn Disputes.cover(self, port: Str, day: Date) -> Bool {
  claim result == any dispute in @open {
    dispute.from <= day <= dispute.to
      and (dispute.ports.size == 0 or any named in dispute.ports { named == port })
  }

  @open.any(dispute => dispute.touches(port, Days { first: day, last: day }))
}

// Returns the names of the disputes that cover this port on any of these days.
pub fn Disputes.names_during(self, port: Str, days: Days) -> List<Name> {
  @open.filter(dispute => dispute.touches(port, days)).map(dispute => dispute.name)
}

// Recording the same dispute again changes nothing, so that a command can be retried.
pub fn Disputes.record(edit self, dispute: Dispute) {
  claim if succeeds { @open.has(dispute) }
  claim every earlier in old @open { @open.has(earlier) }

  if @open.has(dispute) { return }
  if @open.any(other => other.name == dispute.name) { fail Refusal.name_taken }
  @open.push(dispute)
}

pub fn Disputes.settle(edit self, name: Str) {
  claim every earlier in old @open { @open.has(earlier) == (earlier.name != name) }

  if not @open.any(dispute => dispute.name == name) { fail Refusal.not_open }
  @open.retain(dispute => dispute.name != name)
}
