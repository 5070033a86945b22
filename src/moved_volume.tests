// Moves or replaces a volume while it's being checked, before each of the check's file operations.
import file_details
import io
import sim
import server/scenarios { CommandResult, read_file, read_file_bytes, run_command, write_file }
import ./destination { leave_name, leftover_name }
import ./main { with_tool }
import ./random_sketches { circling_sketch }
import ./report_file { earlier_report, write_volume_and_report }
import ./sketch { damaged, healthy }

// Runs a command again and again, and has `meddle` interrupt it before each of its file operations
// in turn. Returns a verdict on each run in which that returned true.
fn at_each_moment(
  set_up: fn(),
  command: Str,
  meddle: concurrent fn() -> Bool,
  judge: fn(CommandResult) -> Bool,
) -> List<Bool> {
  var operation = 0, verdicts = List<Bool>()
  loop {
    operation += 1
    for name in io.list_names(".") { io.remove_tree("./{name}") }
    set_up()
    (result, has_meddled) =
      sim.pause_at_file_operation(operation, 1m, () => run_command(command), _ => meddle())
    if has_meddled else break { verdicts.push(judge(result)) }
  }

  expect verdicts.size >= 10
  verdicts
}

// A report that's this short is written in one go, right after the check's last look.
fn is_unwritten() -> Bool {
  read_file("reports/last.txt") == earlier_report
    and io.list("reports").all(entry => entry.name == "last.txt" or entry.stat.size == 0)
}

test "a volume that's moved into the report's way stays, whenever that is" with scenarios {
  with_tool(() => {
    (place, name_left) = (each("last.txt", "hidden"), each("none", "link", "twin"))
    verdicts = at_each_moment(
      write_volume_and_report,
      "check a.vol --report reports/last.txt",
      () => {
        hidden = io.list_names("reports").first_where(name => name != "last.txt")
        name = if place == "hidden" { hidden else return false } else { place }
        if not is_unwritten() { return false }
        io.rename("a.vol", "reports/{name}")
        leave_name(name_left, name)
        true
      },
      result => result.exit_code == 3
        and result.stdout == ""
        and io.list_names("reports").any(name => io.read("reports/{name}") == healthy().image()),
    )

    // The last moment is between the look and the write.
    expect not verdicts[..verdicts.size - 1].has(false)
  })
}

test "a name that no longer leads to the volume gets no answer, whenever and however it changed"
    with scenarios {
  with_tool(() => {
    (given, change) = each(
      ("sky/a.vol", "replace"),
      ("sky/a.vol", "move"),
      ("sky/a.vol", "remove"),
      ("sky/a.vol", "move its folder"),
      ("link", "replace"),
      ("link", "relink"),
    )
    options = each("", "--report reports/last.txt")
    verdicts = at_each_moment(
      () => {
        write_file("sky/a.vol", healthy().image())
        write_file("sky/b.vol", circling_sketch(1).image())
        write_file("reports/last.txt", earlier_report)
        file_details.make_symlink("sky/a.vol", "link")
      },
      "check {given} {options}",
      () => {
        if not is_unwritten() { return false }
        match change {
          "replace" => io.rename("sky/b.vol", "sky/a.vol")
          "move" => io.rename("sky/a.vol", "sky/c.vol")
          "remove" => io.remove("sky/a.vol")
          "move its folder" => io.rename("sky", "old")
          else => {
            io.remove("link")
            file_details.make_symlink("sky/b.vol", "link")
          }
        }

        true
      },
      result => result.exit_code == 3
        and result.stdout == ""
        and result.stderr.contains("volcheck: \"{given}\": ")
        and read_file("reports/last.txt") == earlier_report
        and io.list_names("reports") == ["last.txt"],
    )

    // The first moment is before the volume is opened. After the last look at its name, a report
    // has one more look at FILE, and then its write.
    expect not verdicts[1..verdicts.size - (if options == "" { 0 } else { 2 })].has(false)
  })
}

test "a volume that's moved away and back is checked as usual" with scenarios {
  with_tool(() => {
    verdicts = at_each_moment(
      write_volume_and_report,
      "check a.vol --report reports/last.txt",
      () => {
        io.rename("a.vol", "b.vol")
        io.rename("b.vol", "a.vol")
        true
      },
      result => result.stdout == "0 faults\n" and read_file("reports/last.txt") == "0 faults\n",
    )
    expect not verdicts.has(false)
  })
}

test "a replaced volume isn't blamed for the old one's impossible record" with scenarios {
  with_tool(() => {
    verdicts = at_each_moment(
      () => write_file("a.vol", damaged().image()),
      "check a.vol",
      () => {
        io.save("a.vol", healthy().image())
        true
      },
      result => result.exit_code == 3 and result.stderr.starts_with("volcheck: \"a.vol\": "),
    )
    expect not verdicts[1..].has(false)
  })
}

test "a volume that gets a leftover's name during its check stays" with scenarios {
  with_tool(() => {
    hidden = "reports/{leftover_name(2)}"
    verdicts = at_each_moment(
      write_volume_and_report,
      "check a.vol --report reports/last.txt",
      () => {
        file_details.make_hard_link_in(io.Folder.open_to_edit("."), "a.vol", hidden)
        io.remove("a.vol")
        leave_name("link", hidden.trim_prefix("reports/"))
        true
      },
      _ => read_file_bytes(hidden) == healthy().image(),
    )
    expect not verdicts.has(false)
  })
}
