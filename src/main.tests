// These tests run the real main on a simulated machine. So do those in tree_command.tests,
// report_file.tests, destination.tests and moved_volume.tests.
import server/scenarios { CommandResult, read_file_bytes, run_command, write_file }
import ./sketch { Extent, File, Sketch, damaged, healthy, tree_sketch }

pub fn with_tool(scene: fn()) { scenarios.run(main, autostart: false, scene) }

test "the same options simulate the same volume, and another seed another" with scenarios {
  with_tool(() => {
    expect run_command("simulate a.vol --files 200 --faults 5") == CommandResult {}
    expect run_command("simulate b.vol --files 200 --faults 5") == CommandResult {}
    expect run_command("simulate c.vol --files 200 --faults 5 --seed 2") == CommandResult {}
    expect read_file_bytes("a.vol") == read_file_bytes("b.vol")
    expect read_file_bytes("a.vol") != read_file_bytes("c.vol")
  })
}

test "more faults than can be planted are refused" with scenarios {
  with_tool(() => {
    stderr = "volcheck: with --files 10, --faults is at most 4\n"
    expect run_command("simulate a.vol --files 10 --faults 5")
      == CommandResult { exit_code: 2, stderr }
    expect read_file_bytes("a.vol") is none
  })
}

test "simulate refuses too many faults in the tree, and plants each kind in turn" with scenarios {
  with_tool(() => {
    stderr = "volcheck: with --files 16, --tree-faults is at most 5\n"
    expect run_command("simulate a.vol --files 16 --tree-faults 6")
      == CommandResult { exit_code: 2, stderr }
    expect read_file_bytes("a.vol") is none
    expect run_command("simulate a.vol --files 16 --tree-faults 5") == CommandResult {}
    expect run_command("check a.vol --tree").stdout == """
      file 1: not a folder, but holds 1 name
        /frame-00.fits/frame-01.fits
      file 5: folder, but 2 names
        /field-04
        /best-04.fits
      file 8: wrong home
        /frame-07.fits
      file 11: in a circle of 1 folder
      file 13: not a folder, but holds 2 names
        /frame-12.fits/frame-13.fits
        /frame-12.fits/best-13.fits
      cut off: file 2: /frame-00.fits/frame-01.fits
      cut off: file 11: <file 11>/field-10
      cut off: file 14: /frame-12.fits/frame-13.fits
      3 files cut off
      5 faults

      """
  })
}

test "a plan has fewer passes with more memory" with scenarios {
  with_tool(() => {
    _ = run_command("simulate a.vol --files 2000")
    expect run_command("plan a.vol --memory 2K").stdout == """
      memory: 2043 of 2048 bytes
      134,480 blocks: at most 12 passes (windows: run lists 13, bitmaps 0, counters 0, empty 0)
      2,961 files: at most 2 passes (windows: run lists 0, bitmaps 0, counters 2, empty 0)

      """
    expect run_command("plan a.vol --memory 32K").stdout.count("at most 1 pass ") == 2
  })
}

test "an allowance that's too small is refused with the minimum, which works" with scenarios {
  with_tool(() => {
    _ = run_command("simulate a.vol --files 20")
    for command in ["plan", "check"] {
      stderr = "volcheck: an allowance of 247 bytes is too small: the minimum is 248 bytes\n"
      expect run_command("{command} a.vol --memory 247") == CommandResult { exit_code: 2, stderr }
      expect run_command("{command} a.vol --memory 248").exit_code == 0
      expect run_command("{command} a.vol --memory lots").exit_code == 2
    }
  })
}

test "a file that's missing or isn't a volume is refused" with scenarios {
  with_tool(() => {
    missing = "volcheck: \"a.vol\": no such file or folder\n"
    expect run_command("plan a.vol") == CommandResult { exit_code: 3, stderr: missing }
    write_file("a.vol", "hello")
    stderr = "volcheck: can't check the volume: it doesn't begin with a volume's header\n"
    expect run_command("plan a.vol") == CommandResult { exit_code: 3, stderr }
  })
}

test "a volume that's a byte short is refused, with the size that it should have" with scenarios {
  with_tool(() => {
    image = healthy().image()
    write_file("a.vol", image[..image.size - 1])
    stderr = "volcheck: can't check the volume: it has 332 bytes, but its header calls for 333\n"
    expect run_command("plan a.vol") == CommandResult { exit_code: 3, stderr }
  })
}

test "each kind of fault is printed, in little more than the least allowance" with scenarios {
  with_tool(() => {
    var sketch = tree_sketch(
      [(:folder, 0, 0), (:file, 1, 0), (:file, 0, 9), (:unused, 5, 1), (:file, 1, 2)],
      [(0, "a.fits", 1), (0, "ghost", 3), (0, "b.fits", 4)],
    )
    (sketch.blocks, sketch.free) = (40, [(20, 24), (30, 40)])
    sketch.extents = [
      Extent { owner: 0, start: 4, length: 6 },
      Extent { owner: 1, start: 8, length: 4 },
      Extent { owner: 1, start: 10, length: 12 },
      Extent { owner: 4, start: 21, length: 2 },
    ]
    write_file("a.vol", sketch.image())
    result = run_command("check a.vol --memory 300")
    expect result.exit_code == 1
    expect result.stdout == """
      blocks 0-3: leaked
      blocks 8-11: claimed twice
        file 0 has blocks 8-9: /
        file 1 has blocks 8-11: /a.fits
        file 1 has blocks 10-11: /a.fits
      block 20: claimed but marked free
        file 1 has block 20: /a.fits
      block 21: claimed twice and marked free
        file 1 has block 21: /a.fits
        file 4 has block 21: /b.fits
      block 22: claimed but marked free
        file 4 has block 22: /b.fits
      blocks 24-29: leaked
      file 2: in use, but 0 names
      file 3: unused, but 1 name
        /ghost
      8 faults

      """
  })
}

test "a name can't forge a folder or a line of the report" with scenarios {
  with_tool(() => {
    sketch = tree_sketch(
      [(:folder, 0, 0), (:folder, 1, 0), (:file, 1, 1)],
      [(0, "a/b\\c", 1), (1, "x\n0 faults", 2), (0, "m 31\t\u{1b}\u{7f}", 2)],
    )
    write_file("a.vol", sketch.image())
    result = run_command("check a.vol")
    expect result.exit_code == 1
    expect result.stdout == """
      file 2: link count 1, but 2 names
        /a\\x2fb\\x5cc/x\\x0a0 faults
        /m 31\\x09\\x1b\\x7f
      1 fault

      """
  })
}

test "a check prints the same faults under any allowance, and leaves the volume alone"
    with scenarios {
  with_tool(() => {
    _ = run_command("simulate a.vol --files 120 --faults 5")
    before = read_file_bytes("a.vol")
    result = run_command("check a.vol --memory {each("248", "1K", "1G")}")
    expect result.exit_code == 1
    expect result.stdout == """
      blocks 88-91: claimed twice
        file 2 has blocks 88-91: /frame-01.fits
        file 73 has blocks 88-91: /frame-72.fits
      block 1207: leaked
      block 2319: claimed but marked free
        file 99 has block 2319: /frame-98.fits
      file 92: link count 2, but 1 name
        /frame-91.fits
      file 115: link count 1, but 0 names
      5 faults

      """
    expect read_file_bytes("a.vol") == before
  })
}

test "a healthy volume passes, and the plan and the passes go to standard error" with scenarios {
  with_tool(() => {
    write_file("a.vol", healthy().image())
    stderr =
      "{run_command("plan a.vol").stdout}passes made: 1 for blocks, 1 for files, 0 for paths\n"
    expect run_command("check a.vol") == CommandResult { stdout: "0 faults\n", stderr }
  })
}

test "an impossible record is refused before any fault is printed" with scenarios {
  with_tool(() => {
    var sketch = damaged()
    sketch.extents[0].length = 1
    write_file("a.vol", sketch.image())
    stderr = "volcheck: can't check the volume: the target of entry 3 is impossible\n"
    expect run_command("check a.vol -m {each(248, 9999)}") == CommandResult { exit_code: 3, stderr }
  })
}

test "an unused file that still has an extent refuses the whole volume" with scenarios {
  with_tool(() => {
    sketch = Sketch {
      blocks: 8,
      free: [(6, 8)],
      files: [File { kind: :folder, links: 0 }, File { kind: :unused, links: 0 }],
      extents: [Extent { owner: 1, start: 2, length: 4 }],
    }

    write_file("a.vol", sketch.image())
    stderr = "volcheck: can't check the volume: the owner of extent 0 is impossible\n"
    expect run_command("check a.vol") == CommandResult { exit_code: 3, stderr }
  })
}

test "only check takes --report" with scenarios {
  with_tool(() => {
    write_file("a.vol", healthy().image())
    stderr = "volcheck: unknown option --report (see --help)\n"
    expect run_command("{each("plan", "simulate")} a.vol --report faults.txt")
      == CommandResult { exit_code: 2, stderr }
  })
}
