// The collector's files. Each is named HHMM for the start of its interval, and holds one line with
// the bytes in and the bytes out.
import time { Date, TimeOfDay }
import ./calendar { Interval, Period }
import ./tally { Sample }

pub table Flaw | message: Str {
  bad_name     | "its name isn't HHMM at the start of an interval"
  unfinished   | "it's empty or doesn't end with a newline"
  bad_contents | "it doesn't hold two whole numbers of bytes"
}

pub fn parse(day: Date, name: Str, contents: [u8], interval: Interval) -> Sample {
  // A file that's empty or was cut short would otherwise pass for less traffic than there was.
  claim if succeeds { contents.ends_with("\n") }

  // Both numbers are written in the file, so neither is a zero that stands for nothing.
  claim if succeeds {
    contents[..contents.size - 1].cut(' ') is (inbound, some(outbound))
      and parsed_int(inbound) == result.inbound
      and parsed_int(outbound) == result.outbound
  }

  // So a dispute or a policy that keeps the folder's day keeps this sample's.
  claim if succeeds { Period.day(day).span(interval).has(result.slot) }

  clock = parse_name(name) else fail Flaw.bad_name
  slot = calendar.slot_starting(day.at(clock), interval) else fail Flaw.bad_name
  line = contents.strip_suffix("\n") else fail Flaw.unfinished
  (first, some(second)) = line.cut(' ') else fail Flaw.bad_contents
  Sample {
    slot,
    inbound: first.to_u64() else fail Flaw.bad_contents,
    outbound: second.to_u64() else fail Flaw.bad_contents,
  }
}

fn parse_name(name: Str) -> TimeOfDay? {
  if name.size != 4 { return none }
  digits = Int(try name.to_u64())
  TimeOfDay.of(digits / 100, digits % 100, 0)
}
