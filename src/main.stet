import cli
import cores
import io
import settings
import ./archive { Archive, ItemCount }
import ./budget { Budget }
import ./check { Outcome, print_faults }
import ./destination { Destination }
import ./job { Job }
import ./report_file
import ./volume { Volume }

const exit_faults = u8(1)
const exit_usage = u8(2)
const exit_trouble = u8(3)

// Checks a huge volume within a fixed allowance of memory.
type Command =
  | check(volume: cli.File, Options, Output)  // print a volume's faults, with their paths
  | plan(volume: cli.File, Options)           // survey a volume, and print how it would be checked
  | simulate(volume: cli.File, Simulate)      // write a simulated archive's volume

data Options {
  memory: Allowance = Allowance { bytes: 64 << 20 },  // the allowance, such as 4096, 64K or 2G
  tree: Bool,  // also check the folder tree, and list what's cut off
}

data Output {
  report: cli.File?,  // save the report there, and print only its counts
}

data Allowance { bytes: Int }

Allowance is Shown {
  fn text(self) -> Text { "{@bytes}" }
}

Allowance is FromText {
  misfit = "must be a size, such as 4096, 64K or 2G"

  fn read(text: Str) -> Allowance? {
    Allowance { bytes: try settings.SizeBase.binary.parse_size(text) }
  }
}

data Simulate {
  files: ItemCount = 100_000,  // how many files and folders it has
  faults: Size = 0,            // how many faults to plant
  tree_faults: Size = 0,       // how many more to plant, which only --tree finds
  seed: u32 = 1,               // chooses where the files' blocks are
}

Command is cli.Cli

Options is cli.Cli { memory as "-m --memory SIZE" }

Output is cli.Cli { report as "--report FILE" }

Simulate is cli.Cli {
  files as "--files N", faults as "--faults N", tree_faults as "--tree-faults N", seed as "--seed N"
}

// Another core only pays if there's this much of the volume, and of the allowance, for it.
const volume_bytes_per_core = 2 << 20
const allowance_per_core = 48 << 10

fn prepare(opened: Volume, allowed: Budget, with_tree: Bool) -> Job {
  volume_bytes = opened.counts.place(:names).end
  useful = min(volume_bytes / volume_bytes_per_core, allowed.allowance / allowance_per_core)
  job.prepare(opened, allowed.shared_by(useful.clamp(1, cores.count())), with_tree)
}

// What depends on the allowance goes to standard error, so that the report never does.
fn check(path: Path, options: Options, report: Path?) -> u8 {
  claim never uses files except [files.read, io.save_with, Destination.remove_leftovers]
  claim if report is none {
    io.save_with never called and Destination.remove_leftovers never called
  }

  // No report is saved over the volume, and nothing goes to standard output until it's saved.
  claim before io.save_with(saved) { io.is_same_file(saved, path) returned false }
  claim before io.save_with(_) {
    destination.find returned none or last Destination.could_remove returned false
  }

  claim if report is not none { io.with_stdout never called }
  claim before io.write_stdout(_) { report is none or report_file.save returned _ }
  claim never uses Stdout except [io.with_stdout, io.write_stdout]

  // The counts are only printed once the volume has been found under its name again.
  claim before io.write_stdout(_) { Volume.confirm_path returned _ }

  allowed = budget.divide(options.memory.bytes)
  opened = volume.open(path)
  outcome = if report is some(file) {
    report_file.save(file, opened, add => examine(opened, allowed, options.tree, add))
  } else {
    print_report(opened, allowed, options.tree)
  }

  io.write_stdout(outcome.describe_counts())
  io.print_error(outcome.describe_passes())
  if outcome.faults > 0 { exit_faults } else { 0 }
}

// Prints all of the report but its counts, on standard output.
fn print_report(opened: Volume, allowed: Budget, with_tree: Bool) -> Outcome {
  var outcome = Outcome {}
  io.with_stdout(print => {
    outcome = opened.fail_if_changed(() => examine(opened, allowed, with_tree, print))
  })

  opened.confirm_path()
  outcome
}

// Gives `print` all of the report but its counts.
fn examine<E>(
  opened: Volume,
  allowed: Budget,
  with_tree: Bool,
  print: fn([u8]) fails E,
) -> Outcome {
  claim never uses files except [files.read, print]

  prepared = prepare(opened, allowed, with_tree)
  print_faults(prepared, () => io.print_error(prepared.describe()), print)
}

fn plan(path: Path, options: Options) -> u8 {
  claim never uses files except [files.read]

  allowed = budget.divide(options.memory.bytes)
  opened = volume.open(path)
  prepared = prepare(opened, allowed, options.tree)
  prepared.validate_files()
  io.write_stdout("{prepared.describe()}\n")
  0
}

fn simulate(path: Path, options: Simulate) -> u8 {
  most = archive.max_faults(options.files)
  if options.faults > most { return refuse_faults(options.files, "--faults", most) }
  most_in_tree = archive.max_tree_faults(options.files)
  if options.tree_faults > most_in_tree {
    return refuse_faults(options.files, "--tree-faults", most_in_tree)
  }

  Archive(options.files, options.faults, options.seed, options.tree_faults).save(path)
  0
}

fn refuse_faults(files: Int, option: LogLine, most: Int) -> u8 {
  io.report(exit_usage, "volcheck: with --files {files}, {option} is at most {most}")
}

fn run(command: Command) -> u8 {
  match command {
    :check(file, options, output) => check(file.path(), options, output.report?.path())
    :plan(file, options) => plan(file.path(), options)
    :simulate(file, options) => simulate(file.path(), options)
  }
}

fn main() -> u8 {
  command = cli.read<Command>("volcheck") catch e { return cli.report(e) }
  run(command) catch e {
    match e {
      budget.TooSmall(refusal) => io.report(exit_usage, "volcheck: {refusal}")
      volume.Damage(damage) => io.report(exit_trouble, "volcheck: can't check the volume: {damage}")
      report_file.NotSaved(why) =>
        io.report(exit_trouble, "volcheck: can't save the report to {why}")
      io.Error(error) => io.report(exit_trouble, "volcheck: {error}")
    }
  }
}
