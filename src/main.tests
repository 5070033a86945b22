// These tests run the real main on a simulated machine.
import server/scenarios { CommandResult, read_file_bytes, run_command, write_file }

fn with_tool(scene: fn()) { scenarios.run(main, autostart: false, scene) }

test "the same options simulate the same volume, and another seed another" with scenarios {
  with_tool(() => {
    expect run_command("simulate a.vol --files 200 --faults 5") == CommandResult {}
    expect run_command("simulate b.vol --files 200 --faults 5") == CommandResult {}
    expect run_command("simulate c.vol --files 200 --faults 5 --seed 2") == CommandResult {}
    expect read_file_bytes("a.vol") == read_file_bytes("b.vol")
    expect read_file_bytes("a.vol") != read_file_bytes("c.vol")
  })
}

test "more faults than can be planted are refused" with scenarios {
  with_tool(() => {
    stderr = "volcheck: with --files 10, --faults is at most 4\n"
    expect run_command("simulate a.vol --files 10 --faults 5")
      == CommandResult { exit_code: 2, stderr }
    expect read_file_bytes("a.vol") is none
  })
}

test "a plan has fewer passes with more memory" with scenarios {
  with_tool(() => {
    _ = run_command("simulate a.vol --files 2000")
    expect run_command("plan a.vol --memory 2K").stdout == """
      memory: 2048 of 2048 bytes
      134,480 blocks: at most 11 passes (windows: run lists 11, bitmaps 0, counters 0, empty 0)
      2,961 files: at most 2 passes (windows: run lists 0, bitmaps 0, counters 3, empty 0)

      """
    expect run_command("plan a.vol --memory 32K").stdout.count("at most 1 pass ") == 2
  })
}

test "an allowance that's too small is refused with the minimum, which works" with scenarios {
  with_tool(() => {
    _ = run_command("simulate a.vol --files 20")
    for command in ["plan"] {
      stderr = "volcheck: an allowance of 247 bytes is too small: the minimum is 248 bytes\n"
      expect run_command("{command} a.vol --memory 247") == CommandResult { exit_code: 2, stderr }
      expect run_command("{command} a.vol --memory 248").exit_code == 0
      expect run_command("{command} a.vol --memory lots").exit_code == 2
    }
  })
}

test "a file that's missing or isn't a volume is refused" with scenarios {
  with_tool(() => {
    missing = "volcheck: \"a.vol\": no such file or folder\n"
    expect run_command("plan a.vol") == CommandResult { exit_code: 3, stderr: missing }
    write_file("a.vol", "hello")
    stderr = "volcheck: can't check the volume: it doesn't begin with a volume's header\n"
    expect run_command("plan a.vol") == CommandResult { exit_code: 3, stderr }
  })
}
