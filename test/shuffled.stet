// Checks the tree of a healthy archive of 20 million files in 64M, with the built program. Its
// entries are in a scattered order, and each file is in a folder of its own. It takes 800 MB of
// disk.

import exec
import io

const files = 20_000_001
const entries = files - 1

// Their product is 1 more than a multiple of the count of entries, so each undoes the other.
const step = 7_654_321
const step_back = 81

fn target_of(entry: Int) -> Int { 1 + entry * step % entries }

fn home_of(file: Int) -> Int { (file - 1) * step_back % entries }

fn is_folder(file: Int) -> Bool { file <= entries / 2 }

fn folder_of(file: Int) -> Int {
  if is_folder(file) { (file - 1) / 100 } else { file - entries / 2 }
}

fn save(path: Path) {
  io.save_with(path, durable: false, add => {
    add("VOLUME1\n")

    // The counts, one free run and the root.
    for word in [1, files, 1, 0, entries, 1, 0, 1, 2 << 32, 0] { add(u64(word).le_bytes()) }
    for file in 1..files {
      add(u64(((1 + Int(is_folder(file))) << 32) + 1).le_bytes())
      add(u64(home_of(file)).le_bytes())
    }

    for entry in 0..entries { add(u64(target_of(entry)).le_bytes()) }
    for entry in 0..entries {
      add(u64(folder_of(target_of(entry))).le_bytes())
      add(u64(1).le_bytes())
    }

    add("x")
  })
}

fn main() -> u8 {
  program = Env.get("PROGRAM") else return io.report(2, "PROGRAM isn't set")
  save("shuffled.vol")
  report = exec.output("{program} check shuffled.vol --tree --memory 64M", timeout: 60s)
  io.remove("shuffled.vol")
  if report == "0 files cut off\n0 faults\n" { 0 } else { io.report(1, "it says {report}") }
}
