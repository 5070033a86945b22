// Runs `check --report` among hidden files: other checks', and volumes that have their names.
import random
import server/scenarios {
  CommandResult, read_file, read_file_bytes, run_command, start_command, write_file,
}
import ./main { with_tool }
import ./report_file { cant_save, write_volume_and_report }
import ./sketch { healthy }

// Returns one of last.txt's hidden names, from the second on.
pub fn leftover_name(number: Int) -> Text { ".last.txt.0e33f07bb0b0f03f-{number}.saving~" }

// Calls `f` while that many saves to a file are under way. Each of those then has to succeed.
fn during_saves(file: Path, saves: Int, f: fn()) {
  if saves == 0 { return f() }
  io.save_with(file, _ => during_saves(file, saves - 1, f))
}

// Returns the names of the hidden files in reports/ at such a time.
fn hidden_names(file: Path, saves: Int) -> List<Text> {
  var names = List<Text>()
  during_saves(file, saves, () => { names = io.list_names("reports") })
  names.filter(name => name.ends_with("~"))
}

// Returns what to give --report for a file in reports/ whose name has any length, and may have
// capitals and wide characters.
fn any_report_file(seed: u32) -> Text {
  var rng = random.new(seed)
  var name = "r"
  size = [1, 8, 210 + rng.below(20), 250][rng.below(4)]
  while name.size < size {
    name.add(["a", "Z", ".", "-2", "é", "É", "星"][rng.below(7)])
  }

  io.make_folders("reports")
  if rng.chance(0.5) { return "reports/{name}" }
  file_details.make_symlink(system.any_path("reports/{name}"), "latest")
  "latest"
}

// Has a.vol lead to a file in reports/, by a symbolic "link" or as its "twin".
pub fn leave_name(how: Str, name: Str) {
  if how == "link" {
    file_details.make_symlink(system.any_path("reports/{name}"), "a.vol")
  }

  if how == "twin" {
    file_details.make_hard_link_in(io.Folder.open_to_edit("."), "reports/{name}", "a.vol")
  }
}

test "a volume that has the name of the report's hidden file is refused, and stays" with scenarios {
  with_tool(() => {
    name = ".last.txt.0e33f07bb0b0f03f.saving~"
    expect run_command("simulate {name} --files 100") == CommandResult {}
    stderr = "{cant_save} \"last.txt\": saving it would remove the volume that's being checked\n"
    expect run_command("check {name} --report last.txt") == CommandResult { exit_code: 3, stderr }
    expect run_command("check {name}").stdout == "0 faults\n"
  })
}

test "no file that a save could remove is the volume, whatever either is called" (
  seed: u32,
  number: u8,
  is_listable: Bool,
) with scenarios {
  with_tool(() => {
    file = any_report_file(seed)
    hidden = hidden_names(system.any_path(file), 12)[number % 12]
    write_file("reports/{hidden}", healthy().image())
    leave_name(["none", "link", "twin"][number / 12 % 3], hidden)
    if not is_listable { file_details.chmod("reports", 0o333) }
    given = if io.exists("a.vol") { "a.vol" } else { "reports/{hidden}" }
    result = run_command("check {given} --report {file}")
    expect io.read("reports/{hidden}") == healthy().image()
    expect result.exit_code == 3 and result.stdout == ""
    expect result.stderr.replace("\"", "")
      == "{cant_save} {file}: saving it would remove the volume that's being checked\n"
  })
}

test "a volume that only looks like a hidden file is checked as usual, and stays" with scenarios {
  with_tool(() => {
    name = each(
      ".other.txt.0e33f07bb0b0f03f.saving~",
      ".last.txt.1e33f07bb0b0f03f.saving~",
      ".last.txt.0e33f07bb0b0f03f-x.saving~",
      "elsewhere/.last.txt.0e33f07bb0b0f03f.saving~",
    )
    write_file(name, healthy().image())
    expect run_command("check {name} --report last.txt").stdout == "0 faults\n"
    expect read_file_bytes(name) == healthy().image()
  })
}

test "a save clears up after every killed check to its file, and leaves all else" (
  seed: u32,
  killed: List<u8>,
  running: u8,
  is_listable: Bool,
) with scenarios {
  with_tool(() => {
    write_file("a.vol", healthy().image())
    file = any_report_file(seed)
    (ours, others) = (hidden_names(system.any_path(file), 20), hidden_names("reports/other", 2))
    for name in others + ["notes-2.saving~", "notes-99999999.saving~"] {
      write_file("reports/{name}", "block 1")
    }

    during_saves(system.any_path(file), running % 4, () => {
      kept = io.list_names("reports")
      for number in killed {
        if not kept.has(ours[number % 20]) { write_file("reports/{ours[number % 20]}", "block 1") }
      }

      if not is_listable { file_details.chmod("reports", 0o333) }
      expect run_command("check a.vol --report {file}").stdout == "0 faults\n"
      file_details.chmod("reports", 0o755)
      expect io.list_names("reports") == kept
    })
  })
}

test "a save removes a leftover, however many checks there once were at a time" with scenarios {
  with_tool(() => {
    write_volume_and_report()
    write_file("reports/{leftover_name(each(2, 1001, 99_999))}", "block 1")
    expect run_command("check a.vol --report reports/last.txt").stdout == "0 faults\n"
    expect io.list_names("reports") == ["last.txt"]
  })
}

test "a save removes a leftover that can't be written, as a colleague's can't" with scenarios {
  with_tool(() => {
    write_volume_and_report()
    write_file("reports/{leftover_name(2)}", "block 1")
    folder = io.Folder.open_to_edit("reports")
    file_details.set_metadata(folder, leftover_name(2), mode: 0o444)
    expect run_command("check a.vol --report reports/last.txt").stdout == "0 faults\n"
    expect io.list_names("reports") == ["last.txt"]
  })
}

test "checks that clear up at the same time all finish, and leave nothing" with scenarios {
  with_tool(() => {
    write_volume_and_report()
    for number in [2, 3, 5] { write_file("reports/{leftover_name(number)}", "block 1") }

    simulate(only: [], () => {
      checks = List.filled_by(3, _ => start_command("check a.vol --report reports/last.txt"))
      for started in checks { expect started.wait_for_exit(1h) == 0 }
    })

    expect io.list_names("reports") == ["last.txt"]
      and read_file("reports/last.txt") == "0 faults\n"
  })
}
