// Runs `check --report`, in good places and bad, and on disks that fail.
import server/scenarios {
  CommandResult, check_all_or_nothing, check_concurrent, main_host, read_file, run_command,
  write_file,
}
import system
import ./main { with_tool }
import ./random_sketches { random_sketch, tangled_sketch }
import ./sketch { damaged, healthy, sound_tree, two_circles }

pub const cant_save = "volcheck: can't save the report to"
pub const earlier_report = "block 1207: leaked\n1 fault\n"

pub fn write_volume_and_report() {
  write_file("a.vol", healthy().image())
  write_file("reports/last.txt", earlier_report)
}

// Checks a.vol with --report and without, which may only differ in where the report goes. Returns
// the exit code and the standard output with it.
fn check_and_save(options: Str, file: Str) -> (Int, Text) {
  printing = run_command("check a.vol {options}")
  saving = run_command("check a.vol {options} --report {file}")
  expect read_file(file) == printing.stdout
  expect saving.exit_code == printing.exit_code and saving.stderr == printing.stderr
  (saving.exit_code, saving.stdout)
}

test "--report saves the whole report, and prints only its counts" with scenarios {
  with_tool(() => {
    _ = run_command("simulate a.vol --files 120 --faults 5")
    names = io.list_names(".")
    expect check_and_save("", "faults.txt") == (1, "5 faults\n")
    expect check_and_save("--tree --memory 1K", "faults.txt") == (1, "1 file cut off\n5 faults\n")
    write_file("a.vol", two_circles().image())
    expect check_and_save("--tree", "restore.txt") == (1, "5 files cut off\n2 faults\n")
    expect io.list_names(".") == (names + ["faults.txt", "restore.txt"]).sorted()
  })
}

test "a healthy volume's report replaces a longer one" with scenarios {
  with_tool(() => {
    write_file("a.vol", sound_tree().image())
    write_file("reports/last.txt", earlier_report)
    expect check_and_save("", "reports/last.txt") == (0, "0 faults\n")
    expect read_file("reports/last.txt") == "0 faults\n"
  })
}

test "any volume's saved report is the one that would be printed" (seed: u32, with_tree: Bool)
    with scenarios {
  with_tool(() => {
    write_file(
      "a.vol",
      (if with_tree { tangled_sketch(seed) } else { random_sketch(seed) }).image(),
    )
    options = "--memory {248 + seed % 4000} {if with_tree { "--tree" } else { "" }}"
    (_, counts) = check_and_save(options, "faults.txt")
    expect counts.lines().size == (if with_tree { 2 } else { 1 })
    expect io.read_text("faults.txt").ends_with(counts)
  })
}

test "a refused check leaves an earlier report as it was, and makes none" with scenarios {
  with_tool(() => {
    _ = run_command("simulate a.vol --files 120 --faults 5")
    write_file("junk.vol", "not a volume\n")
    write_file("damaged.vol", damaged().image())
    write_file("last.txt", "0 faults\n")
    names = io.list_names(".")
    (arguments, exit_code) =
      each(("a.vol --memory 100", 2), ("junk.vol", 3), ("damaged.vol", 3), ("missing.vol", 3))
    stderr = run_command("check {arguments}").stderr
    expect run_command("check {arguments} --report {each("last.txt", "new.txt")}")
      == CommandResult { exit_code, stderr }
    expect read_file("last.txt") == "0 faults\n"
    expect io.list_names(".") == names
  })
}

test "a place that can't take the report is named, before the volume is surveyed" with scenarios {
  with_tool(() => {
    write_file("a.vol", damaged().image())
    write_file("locked/last.txt", "0 faults\n")
    file_details.chmod("locked", 0o555)
    file_details.make_symlink("locked", "link")
    names = io.list_names(".")
    (file, why) = each(
      ("nowhere/faults.txt", `"nowhere/faults.txt": no such file or folder`),
      ("a.vol/faults.txt", `"a.vol/faults.txt": it isn't a folder`),
      (
        "locked/last.txt",
        `"locked/last.txt (it's writable, but its replacement couldn't be created in the same folder)": access is denied`,
      ),
      ("locked", `"locked": it's a folder`),
      ("link", `"link": "locked": it's a folder`),
    )
    expect run_command("check a.vol --report {file}")
      == CommandResult { exit_code: 3, stderr: "{cant_save} {why}\n" }
    expect read_file("locked/last.txt") == "0 faults\n"
    expect io.list_names(".") == names
  })
}

test "a read-only file, or one in a folder that can't be entered, is refused" with scenarios {
  with_tool(() => {
    write_volume_and_report()
    (path, mode) = each(("reports/last.txt", 0o444), ("reports", 0o666))
    file_details.chmod(system.any_path(path), mode)
    expect run_command("check a.vol --report reports/last.txt") == CommandResult {
      exit_code: 3,
      stderr: "{cant_save} \"reports/last.txt\": access is denied\n",
    }

    file_details.chmod("reports", 0o755)
    expect read_file("reports/last.txt") == earlier_report
    expect io.list_names("reports") == ["last.txt"]
  })
}

test "a link that can't be followed is refused, with the save's own reason" with scenarios {
  with_tool(() => {
    write_file("a.vol", damaged().image())
    file_details.make_symlink("/nowhere/faults.txt", "link")
    stderr = "{cant_save} \"link (it's a link that this program can't follow)\": access is denied\n"
    expect run_command("check a.vol --report link") == CommandResult { exit_code: 3, stderr }
  })
}

test "a folder that can be written but not listed takes the report" with scenarios {
  with_tool(() => {
    write_volume_and_report()
    file_details.chmod("reports", 0o333)
    expect check_and_save("", "reports/last.txt") == (0, "0 faults\n")
  })
}

test "a disk that fills up keeps the earlier report, and gets no other file" with scenarios {
  with_tool(() => {
    // The larger report fails while it's being found, and the smaller only at the end.
    _ = run_command("simulate a.vol --files 6000 --faults {each(5, 2500)}")
    write_file("reports/last.txt", "0 faults\n")
    main_host().edit_disk(disk => { disk.free_bytes = 100 })
    stderr =
      "{run_command("plan a.vol").stdout}{cant_save} \"reports/last.txt\": the disk is full\n"
    expect run_command("check a.vol --report reports/last.txt")
      == CommandResult { exit_code: 3, stderr }
    expect read_file("reports/last.txt") == "0 faults\n"
    expect io.list_names("reports") == ["last.txt"]
  })
}

test "a report is never saved over the volume, under any of its names" with scenarios {
  with_tool(() => {
    write_file("a.vol", healthy().image())
    file_details.make_symlink("a.vol", "link")
    file_details.make_hard_link("a.vol", "twin")
    file = each("a.vol", "./a.vol", "link", "twin")
    result = run_command("check {each("a.vol", "link")} --report {file}")
    expect result.exit_code == 3 and result.stdout == ""
    expect result.stderr.replace("\"", "")
      == "{cant_save} {file}: it's the volume that's being checked\n"
    expect io.read("a.vol") == healthy().image() and io.read("twin") == healthy().image()
  })
}

test "a kill, a power cut or a failing disk leaves the earlier report or all of the new one"
    with scenarios {
  with_tool(() => {
    write_file("a.vol", sound_tree().image())
    if each(true, false) { write_file("last.txt", earlier_report) }
    check_all_or_nothing("check a.vol --tree --report last.txt")
  })
}

test "whichever call on the disk fails, the counts are only printed of a report that's saved"
    with scenarios {
  with_tool(() => {
    _ = run_command("simulate a.vol --files 120 --faults 5")
    (earlier, whole) = ("0 faults\n", run_command("check a.vol").stdout)
    var messages = Set<Text>(), calls = 0
    loop {
      write_file("reports/last.txt", earlier)
      main_host().edit_disk(disk => { disk.failing_calls = [calls] })
      result = run_command("check a.vol --report reports/last.txt")
      if not main_host().edit_disk(disk => replace(edit disk.failing_calls, []).is_empty()) {
        break
      }

      calls += 1
      saved = io.read_text("reports/last.txt")
      expect io.list_names("reports") == ["last.txt"]
      if result.exit_code == 1 {
        expect result.stdout == "5 faults\n" and saved == whole
        continue
      }

      // If it's the folder's sync that fails, the new report is already in place.
      message = result.stderr.lines().last() else ""
      expect result.exit_code == 3 and result.stdout == ""
      expect saved == earlier or (saved == whole and message.starts_with(cant_save))
      messages.add(message)
    }

    expect messages == Set.of([
      `volcheck: "a.vol": the system reported an error`,
      "{cant_save} \"reports/last.txt\": the system reported an error",
      "{cant_save} \"reports/last.txt\": \"a.vol\": the system reported an error",
    ])
  })
}

test "two checks that save to one file at once leave one of their reports whole" with scenarios {
  with_tool(() => {
    _ = run_command("simulate b.vol --files 20 --faults 5")
    write_file("a.vol", two_circles().image())
    check_concurrent("check a.vol --tree --report last.txt", "check b.vol --report last.txt")
  })
}
