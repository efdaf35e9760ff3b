// The tables that the commands print. Cells are separated by tabs, and "-" is no value.
import ./disputes { Disputes }

pub fn print_disputes(disputes: Disputes) {
  Console.print("name\tfrom\tto\tport")
  for dispute in disputes.open {
    ports: List<Text> = if dispute.ports.is_empty() { ["*"] } else { dispute.ports }
    for port in ports {
      Console.print("{dispute.name}\t{dispute.from}\t{dispute.to}\t{port}")
    }
  }
}
