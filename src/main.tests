// These tests run the real main on a simulated machine.
import server/scenarios { CommandResult, read_file, run_command, write_file }

fn on_empty_disk(scene: fn()) { scenarios.run(main, autostart: false, scene) }

test "init sets a tree up once, and leaves its samples alone" with scenarios {
  on_empty_disk(() => {
    write_file("t/samples/2026-10-03/a/0000", "1 2\n")
    expect run_command("init t --minutes 7").exit_code == 2
    expect run_command("init t --keep-sample-days 3") == CommandResult {}
    expect run_command("init t")
      == CommandResult { exit_code: 2, stderr: "rollup: t: it's set up already\n" }
    expect (read_file("t/policy.json") else "").contains(`"keep_sample_days": 3`)
    expect read_file("t/samples/2026-10-03/a/0000") == "1 2\n"
  })
}
