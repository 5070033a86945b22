// These tests run the real main on a simulated machine. So do those in tree_command.tests,
// report_file.tests, destination.tests and moved_volume.tests.
import file_details
import io
import random
import server/scenarios {
  CommandResult, check_all_or_nothing, check_concurrent, main_host, read_file, read_file_bytes,
  run_command, start_command, write_file,
}
import sim
import system
import ./orders { in_every_order }
import ./random_sketches { circling_sketch, random_sketch, tangled_sketch }
import ./sketch { damaged, healthy, sound_tree, two_circles }

pub fn with_tool(scene: fn()) { scenarios.run(main, autostart: false, scene) }

test "the same options simulate the same volume, and another seed another" with scenarios {
  with_tool(() => {
    expect run_command("simulate a.vol --files 200 --faults 5") == CommandResult {}
    expect run_command("simulate b.vol --files 200 --faults 5") == CommandResult {}
    expect run_command("simulate c.vol --files 200 --faults 5 --seed 2") == CommandResult {}
    expect read_file_bytes("a.vol") == read_file_bytes("b.vol")
    expect read_file_bytes("a.vol") != read_file_bytes("c.vol")
  })
}

test "more faults than can be planted are refused" with scenarios {
  with_tool(() => {
    stderr = "volcheck: with --files 10, --faults is at most 4\n"
    expect run_command("simulate a.vol --files 10 --faults 5")
      == CommandResult { exit_code: 2, stderr }
    expect read_file_bytes("a.vol") is none
  })
}

test "simulate refuses too many faults in the tree, and plants each kind in turn" with scenarios {
  with_tool(() => {
    stderr = "volcheck: with --files 16, --tree-faults is at most 5\n"
    expect run_command("simulate a.vol --files 16 --tree-faults 6")
      == CommandResult { exit_code: 2, stderr }
    expect read_file_bytes("a.vol") is none
    expect run_command("simulate a.vol --files 16 --tree-faults 5") == CommandResult {}
    expect run_command("check a.vol --tree").stdout == """
      file 1: not a folder, but holds 1 name
        /frame-00.fits/frame-01.fits
      file 5: folder, but 2 names
        /field-04
        /best-04.fits
      file 8: wrong home
        /frame-07.fits
      file 11: in a circle of 1 folder
      file 13: not a folder, but holds 2 names
        /frame-12.fits/frame-13.fits
        /frame-12.fits/best-13.fits
      cut off: file 2: /frame-00.fits/frame-01.fits
      cut off: file 11: <file 11>/field-10
      cut off: file 14: /frame-12.fits/frame-13.fits
      3 files cut off
      5 faults

      """
  })
}

test "a plan has fewer passes with more memory" with scenarios {
  with_tool(() => {
    _ = run_command("simulate a.vol --files 2000")
    expect run_command("plan a.vol --memory 2K").stdout == """
      memory: 2043 of 2048 bytes
      134,480 blocks: at most 12 passes (windows: run lists 13, bitmaps 0, counters 0, empty 0)
      2,961 files: at most 2 passes (windows: run lists 0, bitmaps 0, counters 2, empty 0)

      """
    expect run_command("plan a.vol --memory 32K").stdout.count("at most 1 pass ") == 2
  })
}

test "an allowance that's too small is refused with the minimum, which works" with scenarios {
  with_tool(() => {
    _ = run_command("simulate a.vol --files 20")
    for command in ["plan", "check"] {
      stderr = "volcheck: an allowance of 247 bytes is too small: the minimum is 248 bytes\n"
      expect run_command("{command} a.vol --memory 247") == CommandResult { exit_code: 2, stderr }
      expect run_command("{command} a.vol --memory 248").exit_code == 0
      expect run_command("{command} a.vol --memory lots").exit_code == 2
    }
  })
}

test "a file that's missing or isn't a volume is refused" with scenarios {
  with_tool(() => {
    missing = "volcheck: \"a.vol\": no such file or folder\n"
    expect run_command("plan a.vol") == CommandResult { exit_code: 3, stderr: missing }
    write_file("a.vol", "hello")
    stderr = "volcheck: can't check the volume: it doesn't begin with a volume's header\n"
    expect run_command("plan a.vol") == CommandResult { exit_code: 3, stderr }
  })
}

test "a check prints the same faults under any allowance, and leaves the volume alone"
    with scenarios {
  with_tool(() => {
    _ = run_command("simulate a.vol --files 120 --faults 5")
    before = read_file_bytes("a.vol")
    result = run_command("check a.vol --memory {each("248", "1K", "1G")}")
    expect result.exit_code == 1
    expect result.stdout == """
      blocks 88-91: claimed twice
        file 2 has blocks 88-91: /frame-01.fits
        file 73 has blocks 88-91: /frame-72.fits
      block 1207: leaked
      block 2319: claimed but marked free
        file 99 has block 2319: /frame-98.fits
      file 92: link count 2, but 1 name
        /frame-91.fits
      file 115: link count 1, but 0 names
      5 faults

      """
    expect read_file_bytes("a.vol") == before
  })
}

test "a healthy volume passes, and the plan and the passes go to standard error" with scenarios {
  with_tool(() => {
    write_file("a.vol", healthy().image())
    stderr =
      "{run_command("plan a.vol").stdout}passes made: 1 for blocks, 1 for files, 0 for paths\n"
    expect run_command("check a.vol") == CommandResult { stdout: "0 faults\n", stderr }
  })
}

test "an impossible record is refused before any fault is printed" with scenarios {
  with_tool(() => {
    var sketch = damaged()
    sketch.extents[0].length = 1
    write_file("a.vol", sketch.image())
    stderr = "volcheck: can't check the volume: the target of entry 3 is impossible\n"
    expect run_command("check a.vol -m {each(248, 9999)}") == CommandResult { exit_code: 3, stderr }
  })
}

const earlier_report = "block 1207: leaked\n1 fault\n"

fn write_volume_and_report() {
  write_file("a.vol", healthy().image())
  write_file("reports/last.txt", earlier_report)
}

// Checks a.vol with --report and without, which may only differ in where the report goes. Returns
// the exit code and the standard output with it.
fn check_and_save(options: Str, file: Str) -> (Int, Text) {
  printing = run_command("check a.vol {options}")
  saving = run_command("check a.vol {options} --report {file}")
  expect read_file(file) == printing.stdout
  expect saving.exit_code == printing.exit_code and saving.stderr == printing.stderr
  (saving.exit_code, saving.stdout)
}

test "--report saves the whole report, and prints only its counts" with scenarios {
  with_tool(() => {
    _ = run_command("simulate a.vol --files 120 --faults 5")
    names = io.list_names(".")
    expect check_and_save("", "faults.txt") == (1, "5 faults\n")
    expect check_and_save("--tree --memory 1K", "faults.txt") == (1, "1 file cut off\n5 faults\n")
    write_file("a.vol", two_circles().image())
    expect check_and_save("--tree", "restore.txt") == (1, "5 files cut off\n2 faults\n")
    expect io.list_names(".") == (names + ["faults.txt", "restore.txt"]).sorted()
  })
}

test "a healthy volume's report replaces a longer one" with scenarios {
  with_tool(() => {
    write_file("a.vol", sound_tree().image())
    write_file("reports/last.txt", earlier_report)
    expect check_and_save("", "reports/last.txt") == (0, "0 faults\n")
    expect read_file("reports/last.txt") == "0 faults\n"
  })
}

test "any volume's saved report is the one that would be printed" (seed: u32, with_tree: Bool)
    with scenarios {
  with_tool(() => {
    write_file(
      "a.vol",
      (if with_tree { tangled_sketch(seed) } else { random_sketch(seed) }).image(),
    )
    options = "--memory {248 + seed % 4000} {if with_tree { "--tree" } else { "" }}"
    (_, counts) = check_and_save(options, "faults.txt")
    expect counts.lines().size == (if with_tree { 2 } else { 1 })
    expect io.read_text("faults.txt").ends_with(counts)
  })
}

test "a refused check leaves an earlier report as it was, and makes none" with scenarios {
  with_tool(() => {
    _ = run_command("simulate a.vol --files 120 --faults 5")
    write_file("junk.vol", "not a volume\n")
    write_file("damaged.vol", damaged().image())
    write_file("last.txt", "0 faults\n")
    names = io.list_names(".")
    (arguments, exit_code) =
      each(("a.vol --memory 100", 2), ("junk.vol", 3), ("damaged.vol", 3), ("missing.vol", 3))
    stderr = run_command("check {arguments}").stderr
    expect run_command("check {arguments} --report {each("last.txt", "new.txt")}")
      == CommandResult { exit_code, stderr }
    expect read_file("last.txt") == "0 faults\n"
    expect io.list_names(".") == names
  })
}

const cant_save = "volcheck: can't save the report to"

test "a place that can't take the report is named, before the volume is surveyed" with scenarios {
  with_tool(() => {
    write_file("a.vol", damaged().image())
    write_file("locked/last.txt", "0 faults\n")
    file_details.chmod("locked", 0o555)
    file_details.make_symlink("locked", "link")
    names = io.list_names(".")
    (file, why) = each(
      ("nowhere/faults.txt", `"nowhere/faults.txt": no such file or folder`),
      ("a.vol/faults.txt", `"a.vol/faults.txt": it isn't a folder`),
      (
        "locked/last.txt",
        `"locked/last.txt (it's writable, but its replacement couldn't be created in the same folder)": access is denied`,
      ),
      ("locked", `"locked": it's a folder`),
      ("link", `"link": "locked": it's a folder`),
    )
    expect run_command("check a.vol --report {file}")
      == CommandResult { exit_code: 3, stderr: "{cant_save} {why}\n" }
    expect read_file("locked/last.txt") == "0 faults\n"
    expect io.list_names(".") == names
  })
}

test "a disk that fills up keeps the earlier report, and gets no other file" with scenarios {
  with_tool(() => {
    // The larger report fails while it's being found, and the smaller only at the end.
    _ = run_command("simulate a.vol --files 6000 --faults {each(5, 2500)}")
    write_file("reports/last.txt", "0 faults\n")
    main_host().edit_disk(disk => { disk.free_bytes = 100 })
    stderr =
      "{run_command("plan a.vol").stdout}{cant_save} \"reports/last.txt\": the disk is full\n"
    expect run_command("check a.vol --report reports/last.txt")
      == CommandResult { exit_code: 3, stderr }
    expect read_file("reports/last.txt") == "0 faults\n"
    expect io.list_names("reports") == ["last.txt"]
  })
}

test "a report is never saved over the volume, under any of its names" with scenarios {
  with_tool(() => {
    write_file("a.vol", healthy().image())
    file_details.make_symlink("a.vol", "link")
    file_details.make_hard_link("a.vol", "twin")
    file = each("a.vol", "./a.vol", "link", "twin")
    result = run_command("check {each("a.vol", "link")} --report {file}")
    expect result.exit_code == 3 and result.stdout == ""
    expect result.stderr.replace("\"", "")
      == "{cant_save} {file}: it's the volume that's being checked\n"
    expect io.read("a.vol") == healthy().image() and io.read("twin") == healthy().image()
  })
}

test "only check takes --report" with scenarios {
  with_tool(() => {
    write_file("a.vol", healthy().image())
    stderr = "volcheck: unknown option --report (see --help)\n"
    expect run_command("{each("plan", "simulate")} a.vol --report faults.txt")
      == CommandResult { exit_code: 2, stderr }
  })
}

test "a kill, a power cut or a failing disk leaves the earlier report or all of the new one"
    with scenarios {
  with_tool(() => {
    write_file("a.vol", sound_tree().image())
    if each(true, false) { write_file("last.txt", earlier_report) }
    check_all_or_nothing("check a.vol --tree --report last.txt")
  })
}

test "whichever call on the disk fails, the counts are only printed of a report that's saved"
    with scenarios {
  with_tool(() => {
    _ = run_command("simulate a.vol --files 120 --faults 5")
    (earlier, whole) = ("0 faults\n", run_command("check a.vol").stdout)
    var messages = Set<Text>(), calls = 0
    loop {
      write_file("reports/last.txt", earlier)
      main_host().edit_disk(disk => { disk.failing_calls = [calls] })
      result = run_command("check a.vol --report reports/last.txt")
      if not main_host().edit_disk(disk => replace(edit disk.failing_calls, []).is_empty()) {
        break
      }

      calls += 1
      saved = io.read_text("reports/last.txt")
      expect io.list_names("reports") == ["last.txt"]
      if result.exit_code == 1 {
        expect result.stdout == "5 faults\n" and saved == whole
        continue
      }

      // If it's the folder's sync that fails, the new report is already in place.
      message = result.stderr.lines().last() else ""
      expect result.exit_code == 3 and result.stdout == ""
      expect saved == earlier or (saved == whole and message.starts_with(cant_save))
      messages.add(message)
    }

    expect messages == Set.of([
      `volcheck: "a.vol": the system reported an error`,
      "{cant_save} \"reports/last.txt\": the system reported an error",
      "{cant_save} \"reports/last.txt\": \"a.vol\": the system reported an error",
    ])
  })
}

test "two checks that save to one file at once leave one of their reports whole" with scenarios {
  with_tool(() => {
    _ = run_command("simulate b.vol --files 20 --faults 5")
    write_file("a.vol", two_circles().image())
    check_concurrent("check a.vol --tree --report last.txt", "check b.vol --report last.txt")
  })
}

test "a volume that has the name of the report's hidden file is refused, and stays" with scenarios {
  with_tool(() => {
    name = ".last.txt.0e33f07bb0b0f03f.saving~"
    expect run_command("simulate {name} --files 100") == CommandResult {}
    stderr = "{cant_save} \"last.txt\": saving it would remove the volume that's being checked\n"
    expect run_command("check {name} --report last.txt") == CommandResult { exit_code: 3, stderr }
    expect run_command("check {name}").stdout == "0 faults\n"
  })
}

// Returns one of last.txt's hidden names, from the second on.
fn leftover_name(number: Int) -> Text { ".last.txt.0e33f07bb0b0f03f-{number}.saving~" }

// Calls `f` while that many saves to a file are under way. Each of those then has to succeed.
fn during_saves(file: Path, saves: Int, f: fn()) {
  if saves == 0 { return f() }
  io.save_with(file, _ => during_saves(file, saves - 1, f))
}

// Returns the names of the hidden files in reports/ at such a time.
fn hidden_names(file: Path, saves: Int) -> List<Text> {
  var names = List<Text>()
  during_saves(file, saves, () => { names = io.list_names("reports") })
  names.filter(name => name.ends_with("~"))
}

// Returns what to give --report for a file in reports/ whose name has any length, and may have
// capitals and wide characters.
fn any_report_file(seed: u32) -> Text {
  var rng = random.new(seed)
  var name = "r"
  size = [1, 8, 210 + rng.below(20), 250][rng.below(4)]
  while name.size < size {
    name.add(["a", "Z", ".", "-2", "é", "É", "星"][rng.below(7)])
  }

  io.make_folders("reports")
  if rng.chance(0.5) { return "reports/{name}" }
  file_details.make_symlink(system.any_path("reports/{name}"), "latest")
  "latest"
}

// Has a.vol lead to a file in reports/, by a symbolic "link" or as its "twin".
fn leave_name(how: Str, name: Str) {
  if how == "link" {
    file_details.make_symlink(system.any_path("reports/{name}"), "a.vol")
  }

  if how == "twin" {
    file_details.make_hard_link_in(io.Folder.open_to_edit("."), "reports/{name}", "a.vol")
  }
}

test "no file that a save could remove is the volume, whatever either is called" (
  seed: u32,
  number: u8,
  is_listable: Bool,
) with scenarios {
  with_tool(() => {
    file = any_report_file(seed)
    hidden = hidden_names(system.any_path(file), 12)[number % 12]
    write_file("reports/{hidden}", healthy().image())
    leave_name(["none", "link", "twin"][number / 12 % 3], hidden)
    if not is_listable { file_details.chmod("reports", 0o333) }
    given = if io.exists("a.vol") { "a.vol" } else { "reports/{hidden}" }
    result = run_command("check {given} --report {file}")
    expect io.read("reports/{hidden}") == healthy().image()
    expect result.exit_code == 3 and result.stdout == ""
    expect result.stderr.replace("\"", "")
      == "{cant_save} {file}: saving it would remove the volume that's being checked\n"
  })
}

test "a folder that can be written but not listed takes the report" with scenarios {
  with_tool(() => {
    write_volume_and_report()
    file_details.chmod("reports", 0o333)
    expect check_and_save("", "reports/last.txt") == (0, "0 faults\n")
  })
}

test "a volume that only looks like a hidden file is checked as usual, and stays" with scenarios {
  with_tool(() => {
    name = each(
      ".other.txt.0e33f07bb0b0f03f.saving~",
      ".last.txt.1e33f07bb0b0f03f.saving~",
      ".last.txt.0e33f07bb0b0f03f-x.saving~",
      "elsewhere/.last.txt.0e33f07bb0b0f03f.saving~",
    )
    write_file(name, healthy().image())
    expect run_command("check {name} --report last.txt").stdout == "0 faults\n"
    expect read_file_bytes(name) == healthy().image()
  })
}

// Runs a command again and again, and has `meddle` interrupt it before each of its file operations
// in turn. Returns a verdict on each run in which that returned true.
fn at_each_moment(
  set_up: fn(),
  command: Str,
  meddle: concurrent fn() -> Bool,
  judge: fn(CommandResult) -> Bool,
) -> List<Bool> {
  var operation = 0, verdicts = List<Bool>()
  loop {
    operation += 1
    for name in io.list_names(".") { io.remove_tree("./{name}") }
    set_up()
    (result, has_meddled) =
      sim.pause_at_file_operation(operation, 1m, () => run_command(command), _ => meddle())
    if has_meddled else break { verdicts.push(judge(result)) }
  }

  expect verdicts.size >= 10
  verdicts
}

// A report that's this short is written in one go, right after the check's last look.
fn is_unwritten() -> Bool {
  read_file("reports/last.txt") == earlier_report
    and io.list("reports").all(entry => entry.name == "last.txt" or entry.stat.size == 0)
}

test "a volume that's moved into the report's way stays, whenever that is" with scenarios {
  with_tool(() => {
    (place, name_left) = (each("last.txt", "hidden"), each("none", "link", "twin"))
    verdicts = at_each_moment(
      write_volume_and_report,
      "check a.vol --report reports/last.txt",
      () => {
        hidden = io.list_names("reports").first_where(name => name != "last.txt")
        name = if place == "hidden" { hidden else return false } else { place }
        if not is_unwritten() { return false }
        io.rename("a.vol", "reports/{name}")
        leave_name(name_left, name)
        true
      },
      result => result.exit_code == 3
        and result.stdout == ""
        and io.list_names("reports").any(name => io.read("reports/{name}") == healthy().image()),
    )

    // The last moment is between the look and the write.
    expect not verdicts[..verdicts.size - 1].has(false)
  })
}

test "a name that no longer leads to the volume gets no answer, whenever and however it changed"
    with scenarios {
  with_tool(() => {
    (given, change) = each(
      ("sky/a.vol", "replace"),
      ("sky/a.vol", "move"),
      ("sky/a.vol", "remove"),
      ("sky/a.vol", "move its folder"),
      ("link", "replace"),
      ("link", "relink"),
    )
    options = each("", "--report reports/last.txt")
    verdicts = at_each_moment(
      () => {
        write_file("sky/a.vol", healthy().image())
        write_file("sky/b.vol", circling_sketch(1).image())
        write_file("reports/last.txt", earlier_report)
        file_details.make_symlink("sky/a.vol", "link")
      },
      "check {given} {options}",
      () => {
        if not is_unwritten() { return false }
        match change {
          "replace" => io.rename("sky/b.vol", "sky/a.vol")
          "move" => io.rename("sky/a.vol", "sky/c.vol")
          "remove" => io.remove("sky/a.vol")
          "move its folder" => io.rename("sky", "old")
          else => {
            io.remove("link")
            file_details.make_symlink("sky/b.vol", "link")
          }
        }

        true
      },
      result => result.exit_code == 3
        and result.stdout == ""
        and result.stderr.contains("volcheck: \"{given}\": ")
        and read_file("reports/last.txt") == earlier_report
        and io.list_names("reports") == ["last.txt"],
    )

    // The first moment is before the volume is opened. After the last look at its name, a report
    // has one more look at FILE, and then its write.
    expect not verdicts[1..verdicts.size - (if options == "" { 0 } else { 2 })].has(false)
  })
}

test "a volume that's moved away and back is checked as usual" with scenarios {
  with_tool(() => {
    verdicts = at_each_moment(
      write_volume_and_report,
      "check a.vol --report reports/last.txt",
      () => {
        io.rename("a.vol", "b.vol")
        io.rename("b.vol", "a.vol")
        true
      },
      result => result.stdout == "0 faults\n" and read_file("reports/last.txt") == "0 faults\n",
    )
    expect not verdicts.has(false)
  })
}

test "a replaced volume isn't blamed for the old one's impossible record" with scenarios {
  with_tool(() => {
    verdicts = at_each_moment(
      () => write_file("a.vol", damaged().image()),
      "check a.vol",
      () => {
        io.save("a.vol", healthy().image())
        true
      },
      result => result.exit_code == 3 and result.stderr.starts_with("volcheck: \"a.vol\": "),
    )
    expect not verdicts[1..].has(false)
  })
}

test "a save clears up after every killed check to its file, and leaves all else" (
  seed: u32,
  killed: List<u8>,
  running: u8,
  is_listable: Bool,
) with scenarios {
  with_tool(() => {
    write_file("a.vol", healthy().image())
    file = any_report_file(seed)
    (ours, others) = (hidden_names(system.any_path(file), 20), hidden_names("reports/other", 2))
    for name in others + ["notes-2.saving~", "notes-99999999.saving~"] {
      write_file("reports/{name}", "block 1")
    }

    during_saves(system.any_path(file), running % 4, () => {
      kept = io.list_names("reports")
      for number in killed {
        if not kept.has(ours[number % 20]) { write_file("reports/{ours[number % 20]}", "block 1") }
      }

      if not is_listable { file_details.chmod("reports", 0o333) }
      expect run_command("check a.vol --report {file}").stdout == "0 faults\n"
      file_details.chmod("reports", 0o755)
      expect io.list_names("reports") == kept
    })
  })
}

test "a save removes a leftover, however many checks there once were at a time" with scenarios {
  with_tool(() => {
    write_volume_and_report()
    write_file("reports/{leftover_name(each(2, 1001, 99_999))}", "block 1")
    expect run_command("check a.vol --report reports/last.txt").stdout == "0 faults\n"
    expect io.list_names("reports") == ["last.txt"]
  })
}

test "a save removes a leftover that can't be written, as a colleague's can't" with scenarios {
  with_tool(() => {
    write_volume_and_report()
    write_file("reports/{leftover_name(2)}", "block 1")
    folder = io.Folder.open_to_edit("reports")
    file_details.set_metadata(folder, leftover_name(2), mode: 0o444)
    expect run_command("check a.vol --report reports/last.txt").stdout == "0 faults\n"
    expect io.list_names("reports") == ["last.txt"]
  })
}

test "a volume that gets a leftover's name during its check stays" with scenarios {
  with_tool(() => {
    hidden = "reports/{leftover_name(2)}"
    verdicts = at_each_moment(
      write_volume_and_report,
      "check a.vol --report reports/last.txt",
      () => {
        file_details.make_hard_link_in(io.Folder.open_to_edit("."), "a.vol", hidden)
        io.remove("a.vol")
        leave_name("link", hidden.trim_prefix("reports/"))
        true
      },
      _ => read_file_bytes(hidden) == healthy().image(),
    )
    expect not verdicts.has(false)
  })
}

test "checks that clear up at the same time all finish, and leave nothing" with scenarios {
  with_tool(() => {
    write_volume_and_report()
    for number in [2, 3, 5] { write_file("reports/{leftover_name(number)}", "block 1") }

    in_every_order(() => {
      checks = List.filled_by(3, _ => start_command("check a.vol --report reports/last.txt"))
      for started in checks { expect started.wait_for_exit(1h) == 0 }
    })

    expect io.list_names("reports") == ["last.txt"]
      and read_file("reports/last.txt") == "0 faults\n"
  })
}
