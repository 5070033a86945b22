// Runs whole checks, to see which paths they print, and how many passes and reads those take.
import random
import system { FakeDisk }
import ./archive { Archive }
import ./budget
import ./check { Outcome, counting_reads, crowded, faults_in, print_faults, tree_report }
import ./homes { home_bytes }
import ./job { prepare }
import ./model { fault_lines, tree_lines }
import ./random_sketches { nearly_sound_sketch, random_sketch, tangled_sketch }
import ./sketch { Entry, Extent, File, chain_sketch, healthy }
import ./volume { Volume }

with Fs, Disk, FileInfo, FileControl = FakeDisk.new()

test "with room for everything, one pass finds all the blocks' paths, and one all the files'" {
  Archive(1001, 500, 7).save("test.vol")
  opened = volume.open("test.vol")
  expect print_faults(prepare(opened, budget.divide(64 << 10)), () => {}, _ => {})
    == Outcome { faults: 500, block_passes: 1, file_passes: 1, path_passes: 2 }
}

test "with room for everything, any volume's paths take two passes at most" (
  seed: u32,
  copies: u8,
) {
  var sketch = if seed % 2 == 0 { random_sketch(seed) } else { nearly_sound_sketch(seed) }
  sketch.entries = sketch.entries.repeat(1 + copies % 16)
  cover = Extent { owner: 0, start: 0, length: min(sketch.blocks, volume.max_extent_length) }
  sketch.extents = List.filled(copies / 16, cover) + sketch.extents
  opened = sketch.open()
  job = prepare(opened, budget.divide(4 << 20).shared_by(1 + seed / 2 % 3))
  outcome = print_faults(job, () => {}, _ => {})
  expect outcome.block_passes == 1 and outcome.file_passes == 1 and outcome.path_passes <= 2
}

test "one pass finds all the names of a file, however few other files there are" {
  var sketch = healthy()
  sketch.entries.grow_by(3000, Entry { folder: 1, name: "x", target: 3 })
  opened = sketch.open()
  expect print_faults(prepare(opened, budget.divide(64 << 20)), () => {}, _ => {}).path_passes == 1
}

test "a fault with more mentions than the queue holds takes more passes, and loses none" {
  var sketch = healthy()
  for _ in 0..150 {
    sketch.extents.push(Extent { owner: 3, start: 12, length: 2 })
  }

  opened = sketch.open()
  job = crowded(opened, each(1, 3), 100, 10)
  expect job.budget.mentions < 150
  expect faults_in(job) == fault_lines(sketch)
}

test "leaks and files with no name take no pass for paths" {
  var sketch = healthy()
  sketch.extents[0].length = 3
  sketch.files[4].kind = :file
  volume = sketch.open()
  expect print_faults(prepare(volume, budget.divide(4096)), () => {}, _ => {})
    == Outcome { faults: 2, block_passes: 1, file_passes: 1, path_passes: 0 }
}

// Returns a job that has room to remember every folder.
fn roomy(volume: Volume, workers: Int) -> Job {
  prepare(volume, budget.divide(8 << 20).shared_by(workers))
}

test "a deep folder, or one in a circle, isn't climbed on the disk again for each of its files" {
  opened = chain_sketch(70, each(0, 70), 500).open()
  (_, reads) = counting_reads(() => faults_in(roomy(opened, 1)))
  expect 500 < reads < 20_000
}

test "whatever the folders' shape, it takes a few reads for each path once they're remembered" (
  more_depth: u8,
  top: u8,
  lowest: u8,
  is_circle: Bool,
) {
  set_time_limit(120s)
  (depth, files, workers) = (1 + Int(more_depth), 300, 1 + Int(top) % 2)
  sketch =
    chain_sketch(depth, if is_circle { 1 + top % depth } else { 0 }, files, 1 + lowest % depth)
  opened = sketch.open()
  (_, reads) = counting_reads(() => faults_in(roomy(opened, workers)))
  expect files < reads < 5 * files + 10_000 * workers
}

test "folders are remembered however far apart their numbers are" {
  set_time_limit(120s)
  (depth, files, allowed) = (12, 300, budget.divide(128 << 10))
  slots = allowed.memo_bytes / home_bytes

  // Some of the memo's room goes to the names.
  step = each(slots - 24..slots + 1)
  var sketch = chain_sketch(depth, 0, files)
  spread = List.filled_by(depth + files + 1, n => min(n, depth) * step + max(n - depth, 0))
  var records = List.filled(spread[depth + files] + 1, File { kind: :unused, links: 0 })
  for number, file in sketch.files { records[spread[number]] = file }
  sketch.files = records
  for edit entry in sketch.entries {
    (entry.folder, entry.target) = (spread[entry.folder], spread[entry.target])
  }

  opened = sketch.open()
  job = prepare(opened, allowed)
  (lines, reads) = counting_reads(() => faults_in(job))
  expect lines.count(line => line == "  {"/d".repeat(depth)}/f") == files
  expect files < reads < 15 * files
}

test "workers that stop for the memo to learn go on from where they stopped" {
  sketch = chain_sketch(100, each(0, 50), 60, 7)
  opened = sketch.open()
  allowed = budget.divide(each(24 << 10, 1 << 20)).shared_by(each(1, 3))
  expect faults_in(prepare(opened, allowed)) == fault_lines(sketch)
}

test "in any line of a report, only the names . and .. have their dots escaped" (seed: u32) {
  var rng = random.new(seed)
  var sketch = if seed % 2 == 0 { random_sketch(seed) } else { tangled_sketch(seed) }
  for edit entry in sketch.entries { entry.name = [".", "..", "...", ".a", "a.."][rng.below(5)] }
  lines = tree_report(sketch.open(), if seed % 3 == 0 { 1000 } else { 1 << 20 })
  expect lines == fault_lines(sketch) + tree_lines(sketch)
}
