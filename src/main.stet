import cli
import io
import ./archive { Archive, ItemCount }

const exit_usage = u8(2)
const exit_trouble = u8(3)

// Checks a huge volume within a fixed allowance of memory.
type Command =
  | simulate(volume: cli.File, Simulate)  // write a simulated archive's volume

data Simulate {
  files: ItemCount = 100_000,  // how many files and folders it has
  faults: Size = 0,            // how many faults to plant
  seed: u32 = 1,               // chooses where the files' blocks are
}

Command is cli.Cli

Simulate is cli.Cli {
  files as "--files N", faults as "--faults N", seed as "--seed N"
}

fn simulate(path: Path, options: Simulate) -> u8 {
  most = archive.max_faults(options.files)
  if options.faults > most {
    return io.report(
      exit_usage,
      "volcheck: with --files {options.files}, --faults is at most {most}",
    )
  }

  Archive(options.files, options.faults, options.seed).save(path) catch e {
    return io.report(exit_trouble, "volcheck: {e}")
  }

  0
}

fn main() -> u8 {
  command = cli.read<Command>("volcheck") catch e { return cli.report(e) }
  match command {
    :simulate(file, options) => simulate(file.path(), options)
  }
}
