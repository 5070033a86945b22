// These tests run the real main on a simulated machine.
import server/scenarios { CommandResult, read_file_bytes, run_command }

fn with_tool(scene: fn()) { scenarios.run(main, autostart: false, scene) }

test "the same options simulate the same volume, and another seed another" with scenarios {
  with_tool(() => {
    expect run_command("simulate a.vol --files 200 --faults 5") == CommandResult {}
    expect run_command("simulate b.vol --files 200 --faults 5") == CommandResult {}
    expect run_command("simulate c.vol --files 200 --faults 5 --seed 2") == CommandResult {}
    expect read_file_bytes("a.vol") == read_file_bytes("b.vol")
    expect read_file_bytes("a.vol") != read_file_bytes("c.vol")
  })
}

test "more faults than can be planted are refused" with scenarios {
  with_tool(() => {
    stderr = "volcheck: with --files 10, --faults is at most 4\n"
    expect run_command("simulate a.vol --files 10 --faults 5")
      == CommandResult { exit_code: 2, stderr }
    expect read_file_bytes("a.vol") is none
  })
}
