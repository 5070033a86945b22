import cli
import io
import settings
import ./archive { Archive, ItemCount }
import ./budget
import ./job
import ./volume

const exit_usage = u8(2)
const exit_trouble = u8(3)

// Checks a huge volume within a fixed allowance of memory.
type Command =
  | plan(volume: cli.File, Options)       // survey a volume, and print how it would be checked
  | simulate(volume: cli.File, Simulate)  // write a simulated archive's volume

data Options {
  memory: Allowance = Allowance { bytes: 64 << 20 },  // the allowance, such as 4096, 64K or 2G
}

data Allowance { bytes: Int }

Allowance is Shown {
  fn text(self) -> Text { "{@bytes}" }
}

Allowance is FromText {
  misfit = "must be a size, such as 4096, 64K or 2G"

  fn read(text: Str) -> Allowance? {
    Allowance { bytes: try settings.SizeBase.binary.parse_size(text) }
  }
}

data Simulate {
  files: ItemCount = 100_000,  // how many files and folders it has
  faults: Size = 0,            // how many faults to plant
  seed: u32 = 1,               // chooses where the files' blocks are
}

Command is cli.Cli

Options is cli.Cli { memory as "-m --memory SIZE" }

Simulate is cli.Cli {
  files as "--files N", faults as "--faults N", seed as "--seed N"
}

fn plan(path: Path, options: Options) -> u8 {
  claim never uses files except [files.read]

  allowed = budget.divide(options.memory.bytes)
  io.write_stdout(job.prepare(volume.open(path), allowed).describe())
  0
}

fn simulate(path: Path, options: Simulate) -> u8 {
  most = archive.max_faults(options.files)
  if options.faults > most {
    return io.report(
      exit_usage,
      "volcheck: with --files {options.files}, --faults is at most {most}",
    )
  }

  Archive(options.files, options.faults, options.seed).save(path)
  0
}

fn run(command: Command) -> u8 {
  match command {
    :plan(file, options) => plan(file.path(), options)
    :simulate(file, options) => simulate(file.path(), options)
  }
}

fn main() -> u8 {
  command = cli.read<Command>("volcheck") catch e { return cli.report(e) }
  run(command) catch e {
    match e {
      budget.TooSmall(refusal) => io.report(exit_usage, "volcheck: {refusal}")
      volume.Damage(damage) => io.report(exit_trouble, "volcheck: can't check the volume: {damage}")
      io.Error(error) => io.report(exit_trouble, "volcheck: {error}")
    }
  }
}
