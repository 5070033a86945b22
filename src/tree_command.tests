// Runs the commands with --tree, on trees whose reports are written out in full.
import server/scenarios { CommandResult, run_command, write_file }
import ./main { with_tool }
import ./sketch { Entry, Extent, File, healthy, sound_tree, tree_sketch, two_circles }
import ./volume { FileKind }

test "the tree adds a line to the plan, and a count to the passes made" with scenarios {
  with_tool(() => {
    write_file("a.vol", healthy().image())
    plan = run_command("plan a.vol --tree").stdout
    expect plan.lines()[1..3] == run_command("plan a.vol").stdout.lines()[1..]
    expect plan.lines()[3..] == ["tree: at most 2 passes"]
    expect run_command("check a.vol --tree").stderr
      == "{plan}passes made: 1 for blocks, 1 for files, 1 for the tree, 0 for paths\n"
  })
}

fn write_tree(files: [(FileKind, Int, Int)], entries: [(Int, Str, Int)]) {
  write_file("a.vol", tree_sketch(files, entries).image())
}

// Returns the exit code and the report.
fn check_tree() -> (Int, Text) {
  result = run_command("check a.vol --tree --memory {each("248", "1K", "2K", "64M")}")
  (result.exit_code, result.stdout)
}

test "a file that has lost its name is cut off, which isn't one more fault" with scenarios {
  with_tool(() => {
    _ = run_command("simulate a.vol --files 120 --faults 5")
    faults = run_command("check a.vol").stdout
    cut_off = "cut off: file 115: <file 115>\n1 file cut off\n"
    expect check_tree() == (1, faults.replace("5 faults", "{cut_off}5 faults"))
  })
}

test "names in a plain or unused file are only a fault with the tree" with scenarios {
  with_tool(() => {
    write_tree(
      [
        (:folder, 0, 0),
        (:file, 1, 0),
        (:unused, 0, 99),
        (:file, 1, 1),
        (:folder, 1, 2),
        (:file, 2, 3),
        (:file, 1, 5),
      ],
      [
        (0, "a.fits", 1),
        (1, "b.fits", 3),
        (2, "night", 4),
        (2, "c.fits", 5),
        (0, "best.fits", 5),
        (4, "d.fits", 6),
      ],
    )
    plain = run_command("check a.vol")
    expect plain.exit_code == 0 and plain.stdout == "0 faults\n"
    report = """
      file 1: not a folder, but holds 1 name
        /a.fits/b.fits
      file 2: not a folder, but holds 2 names
        <file 2>/night
        <file 2>/c.fits
      cut off: file 3: /a.fits/b.fits
      cut off: file 4: <file 2>/night
      cut off: file 6: <file 2>/night/d.fits
      3 files cut off
      2 faults

      """
    expect check_tree() == (1, report)
  })
}

test "a circle is reported for its lowest number, and cuts off all that's beneath it"
    with scenarios {
  with_tool(() => {
    write_file("a.vol", two_circles().image())
    report = """
      file 2: in a circle of 2 folders
      file 5: in a circle of 1 folder
      cut off: file 1: <file 3>/sub
      cut off: file 2: <file 3>/x
      cut off: file 3: <file 2>/y
      cut off: file 4: <file 1>/a.fits
      cut off: file 5: <file 5>/self
      5 files cut off
      2 faults

      """
    expect check_tree() == (1, report)
  })
}

test "a wrong home cuts off a folder, but not a plain file" with scenarios {
  with_tool(() => {
    write_tree(
      [(:folder, 1, 0), (:folder, 1, 1), (:folder, 1, 1), (:file, 1, 4), (:file, 1, 99)],
      [
        (1, "up", 0),
        (0, "sky", 1),
        (1, "old", 2),
        (0, "new", 2),
        (2, "a.fits", 3),
        (1, "b.fits", 4),
      ],
    )
    report = """
      file 2: link count 1, but 2 names
        /sky/old
        /new
      file 0: folder, but 1 name
        /sky/up
      file 2: folder, but 2 names
        /sky/old
        /new
      file 2: wrong home
        /sky/old
        /new
      file 4: wrong home
        /sky/b.fits
      cut off: file 2: <file 2>
      cut off: file 3: <file 2>/a.fits
      2 files cut off
      5 faults

      """
    expect check_tree() == (1, report)
  })
}

test "a sound tree has nothing cut off, and needs no larger allowance" with scenarios {
  with_tool(() => {
    write_file("a.vol", sound_tree().image())
    expect check_tree() == (0, "0 files cut off\n0 faults\n")
    stderr = "volcheck: an allowance of 100 bytes is too small: the minimum is 248 bytes\n"
    expect run_command("check a.vol --tree --memory 100") == CommandResult { exit_code: 2, stderr }
  })
}

test "two like names in one folder aren't a fault" with scenarios {
  with_tool(() => {
    write_tree(
      [(:folder, 0, 0), (:file, 1, 0), (:file, 1, 1)],
      [(0, "a.fits", 1), (0, "a.fits", 2)],
    )
    expect check_tree() == (0, "0 files cut off\n0 faults\n")
  })
}

test "deep paths are printed in full, before and after one that leads into a circle"
    with scenarios {
  with_tool(() => {
    // Folders 1 to 71 are each in the one before, but there's no folder 13. Its entry is the first
    // name of file 77.
    var sketch = tree_sketch([(:folder, 0, 0)], [])
    for target in 1..=71 {
      sketch.files.push(File { kind: :folder, home: target - 1 })
      sketch.entries.push(Entry {
        folder: target - 1,
        name: if target % 10 == 0 { "e" } else { "d" },
        target,
      })
    }

    sketch.files[13] = File { kind: :unused, links: 0 }
    sketch.files[14].home = 12
    sketch.entries[12].target = 14
    sketch.entries[13] = Entry { folder: 0, name: "f", target: 77 }
    for (folder, name) in [(73, "x"), (72, "y"), (71, "f"), (72, "f"), (70, "f"), (0, "g")] {
      home = sketch.entries.size
      sketch.files.push(
        if home < 73 { File { kind: :folder, home } } else { File { links: 2, home } }
      )
      sketch.entries.push(Entry { folder, name, target: home + 1 })
    }

    write_file("a.vol", sketch.image())
    ten = "{"/d".repeat(9)}/e"
    to_folder_70 = "{ten}{"/d".repeat(8)}/e{ten.repeat(5)}"
    result = run_command("check a.vol --tree --memory 12K")
    expect result.exit_code == 1
    expect result.stdout == """
      file 74: link count 2, but 1 name
        {to_folder_70}/d/f
      file 75: link count 2, but 1 name
        <file 72>/f
      file 76: link count 2, but 1 name
        {to_folder_70}/f
      file 72: in a circle of 2 folders
      cut off: file 72: <file 73>/x
      cut off: file 73: <file 72>/y
      cut off: file 75: <file 72>/f
      3 files cut off
      4 faults

      """
  })
}

test "a name that's . or .. is escaped in each path, and others with dots aren't" with scenarios {
  with_tool(() => {
    var sketch = tree_sketch(
      [
        (:folder, 0, 0),
        (:folder, 1, 0),
        (:folder, 1, 1),
        (:file, 2, 2),
        (:folder, 1, 3),
        (:file, 1, 4),
      ],
      [(0, "..", 1), (1, "etc", 2), (2, "passwd", 3), (0, "...", 4), (4, ".", 5), (1, ".a", 5)],
    )
    sketch.free = [(6, 8)]
    sketch.extents = [
      Extent { owner: 3, start: 0, length: 4 },
      Extent { owner: 5, start: 3, length: 3 },
    ]
    write_file("a.vol", sketch.image())
    result = run_command("check a.vol --memory {each("248", "64M")}")
    expect result.exit_code == 1
    expect result.stdout == """
      block 3: claimed twice
        file 3 has block 3: /\\x2e\\x2e/etc/passwd
        file 5 has block 3: /.../\\x2e
      file 3: link count 2, but 1 name
        /\\x2e\\x2e/etc/passwd
      file 5: link count 1, but 2 names
        /.../\\x2e
        /\\x2e\\x2e/.a
      3 faults

      """
  })
}

test "a name that's . or .. is no fault" with scenarios {
  with_tool(() => {
    write_tree([(:folder, 0, 0), (:folder, 1, 0), (:file, 1, 1)], [(0, "..", 1), (1, ".", 2)])
    expect check_tree() == (0, "0 files cut off\n0 faults\n")
  })
}

test "a name that's . or .. is escaped in a path that leads into a circle" with scenarios {
  with_tool(() => {
    write_tree(
      [(:folder, 0, 0), (:folder, 1, 0), (:folder, 1, 1), (:file, 1, 2), (:file, 2, 3)],
      [(3, "..", 1), (1, "sky", 2), (2, "a..", 3), (2, ".", 4)],
    )
    report = """
      file 4: link count 2, but 1 name
        <file 2>/\\x2e
      file 3: not a folder, but holds 1 name
        <file 3>/\\x2e\\x2e
      cut off: file 1: <file 3>/\\x2e\\x2e
      cut off: file 2: <file 1>/sky
      cut off: file 3: <file 2>/a..
      cut off: file 4: <file 2>/\\x2e
      4 files cut off
      2 faults

      """
    expect check_tree() == (1, report)
  })
}
