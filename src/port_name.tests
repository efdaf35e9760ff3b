// A port's name has the same rules as a folder, after --port and in disputes.json.
import json
import shlex
import server/scenarios { CommandResult, run_command, write_file }
import ./test_tree { deliver, expect_output, expect_table, files_in, with_tree }

test "the * that stands for all ports in a list isn't taken for a port's name" with scenarios {
  with_tree(() => {
    expect run_command("dispute t x --from 2027-02-10 --to 2027-02-10 --port '*'").exit_code == 2
    expect_table("disputes t", [])
  })
}

fn write_dispute(ports: List<Text>) {
  dispute = `"name": "x", "from": "2027-02-10", "to": "2027-02-10", "ports": ` + json.encode(ports)
  write_file("t/disputes.json", "\{\"open\": [\{{dispute}}]}")
}

test "a * that's written in disputes.json stops aging until it's put right" with scenarios {
  with_tree(() => {
    deliver("2027-02-10/a/0000", 1, 2)
    write_dispute(["*"])
    aged = run_command("age t")
    expect aged.exit_code == 1 and aged.stdout == "" and aged.stderr.contains("t/disputes.json")
    write_dispute([])
    expect_output("age t", [])
    expect_table("report t", ["a 2027-02-10 2027-02-10 samples 1 3 x"])
  })
}

test "the first impossible port in disputes.json is named, along with its dispute" with scenarios {
  with_tree(() => {
    write_dispute(["a", "b/c", "*"])
    expect run_command("disputes t") == CommandResult {
      exit_code: 2,
      stderr: "rollup: t/disputes.json: "
        + "\"b/c\", in the dispute x, can't be the name of a port's folder\n",
    }
  })
}

const name_parts: List<Text> = ["", "a", "ü", " ", "*", "/", ".", "\t", "\r", "\n", "lost+found"]

test "--port takes just the names that samples can have, and keeps their files" with scenarios {
  port = name_parts[each(0..name_parts.size)] + name_parts[each(0..name_parts.size)]
  option = shlex.join(["--port", port])
  with_tree(() => {
    if not port.contains("/") and port is not "" | "." | ".." {
      deliver("2027-02-10/{port}/0000", 1, 2)
    }

    files = files_in("samples")
    is_port = run_command("report t").stdout.lines().size > 1
    dispute = "dispute t x --from 2027-02-10 --to 2027-02-10"
    for command in [dispute, "report t", "totals t 2027-02", "gaps t 2027-02", "bill t 2027-02"] {
      expect run_command("{command} {option}").exit_code == if is_port { 0 } else { 2 }
    }

    expect not run_command("disputes t").stdout.ends_with("\t*\n")
    expect run_command("age t").stdout == "" and files_in("samples") == files
  })
}

// What each command exits with while the disputes are damaged.
const readers_of_disputes: List<(Text, Int)> = [
  ("age t", 1),
  ("age t --dry-run", 1),
  ("dispute t y --from 2027-02-11 --to 2027-02-11", 2),
  ("settle t x", 2),
  ("disputes t", 2),
  ("report t", 2),
  ("totals t 2027-02", 2),
  ("gaps t 2027-02", 2),
  ("bill t 2027-02", 2),
]

test "a port in disputes.json keeps its files, or else every command finds damage" with scenarios {
  port = name_parts[each(0..name_parts.size)] + name_parts[each(0..name_parts.size)]
  with_tree(() => {
    is_port = run_command(shlex.join(["report", "t", "--port", port])).exit_code == 0
    sample = if is_port { "2027-02-10/{port}/0000" } else { "2027-02-10/c/0000" }
    deliver(sample, 1, 2)
    write_dispute(["b", port])
    for (command, exit_code) in readers_of_disputes {
      ran = run_command(command)
      expect ran.exit_code == if is_port { 0 } else { exit_code }
      if not is_port {
        expect ran.stdout == "" and ran.stderr.contains("t/disputes.json")
      }
    }

    expect files_in("samples") == [sample]
  })
}
