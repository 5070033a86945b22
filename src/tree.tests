// Runs whole checks with the tree. Those that are about circles are in circles.tests.
import random
import system { FakeDisk }
import ./archive { Archive }
import ./budget
import ./check { crowded, faults_in, faults_of, is_fault, tree_report }
import ./job { prepare }
import ./model { fault_lines, tree_lines }
import ./random_sketches { circling_sketch, random_sketch, tangled_sketch }
import ./sketch { Sketch, chain_sketch }

with Fs, Disk, FileInfo, FileControl = FakeDisk.new()

test "with the tree, the report is the model's, under any allowance" (seed: u32, spare: u8) {
  set_time_limit(120s)
  sketch = if seed % 8 == 0 { random_sketch(seed) } else { tangled_sketch(seed) }
  volume = sketch.open()
  expected = fault_lines(sketch) + tree_lines(sketch)
  for scale in [0, 1, 16, 4096] {
    expect tree_report(volume, budget.minimum + scale * spare) == expected
  }
}

test "the report is the model's when the tree takes over any number of workers' shelves" (
  seed: u32,
  words: u8,
  faults: u8,
) {
  set_time_limit(120s)
  sketch = tangled_sketch(seed)
  opened = sketch.open()
  job = crowded(opened, 2 + seed % 7, words % 64, Int(faults), with_tree: true)
  expect faults_in(job) == fault_lines(sketch) + tree_lines(sketch)
}

// Goes down from the root by every name that's in a folder, and pays no attention to homes.
fn reachable(sketch: Sketch) -> Set<Int> {
  var reached = Set.of([0]), waiting: List<Int> = [0]
  while waiting.pop() is some(folder) {
    for entry in sketch.entries {
      if entry.folder != folder or reached.has(entry.target) { continue }
      reached.add(entry.target)
      if sketch.files[entry.target].kind == :folder { waiting.push(entry.target) }
    }
  }

  reached
}

test "a file in use that can't be reached is listed as cut off, and there's a fault" (
  seed: u32,
  spare: u8,
) {
  sketch = if seed % 4 == 0 { circling_sketch(seed) } else { tangled_sketch(seed) }
  lines = tree_report(sketch.open(), budget.minimum + spare)
  reached = reachable(sketch)
  for number, file in sketch.files {
    if file.kind == :unused or reached.has(number) { continue }
    expect lines.any(line => line.starts_with("cut off: file {number}: ")) and lines.any(is_fault)
  }
}

test "more files than a batch are listed, beneath a circle or a plain file" {
  var sketch = chain_sketch(3, each(0, 2), 1100, 3)
  if sketch.entries[0].folder == 0 { sketch.files[1].kind = :file }
  opened = sketch.open()
  job = prepare(opened, budget.divide(64 << 10).shared_by(each(1, 3)), with_tree: true)
  expect faults_in(job) == fault_lines(sketch) + tree_lines(sketch)
}

test "each fault that's planted in the tree is one more with it, and none without" (
  size: u8,
  some_faults: u8,
  more: u8,
) {
  set_time_limit(120s)
  items = 1 + Int(size) * (1 + more % 3)
  planted = min(some_faults, archive.max_faults(items))
  in_tree = min(more / 3, archive.max_tree_faults(items))
  Archive(items, planted, 7, in_tree).save("test.vol")
  opened = volume.open("test.vol")
  expect faults_of(opened, 64 << 10).count(is_fault) == planted
  expect tree_report(opened, 64 << 10).count(is_fault) == planted + in_tree
}

test "the zones that a pass for the tree skips have nothing for its window" (seed: u32, spare: u8) {
  set_time_limit(120s)
  var rng = random.new(seed)
  var sketch = chain_sketch(5, 0, 900, 5)
  for edit file in sketch.files[6..] { file.links = 1 }
  for _ in 0..3 { sketch.entries[rng.below(905)].folder = rng.below(906) }
  sketch.entries[rng.below(905)].target = rng.below(906)
  opened = sketch.open()
  job = prepare(
    opened,
    budget.divide(3000 + Int(spare)).trimmed(50 + spare % 32, 10, 10),
    with_tree: true,
  )
  expect job.tree is some(plan) and plan.zones.size >= 6 and plan.windows(plan.tallies) >= 4
  expect faults_in(job) == fault_lines(sketch) + tree_lines(sketch)
}

test "a plain file at either end of a window is found to hold a name, in a zone that's far off" {
  var sketch = chain_sketch(1, 0, 900)
  for edit file in sketch.files[2..] { file.links = 1 }
  allowed = budget.divide(3000).trimmed(50, 10, 10)
  sound = sketch.open()
  plan = prepare(sound, allowed, with_tree: true).tree else panic("it was asked for")
  expect plan.zones.size >= 6 and plan.windows(plan.tallies) >= 4
  holder = plan.tallies.size - each(0, 1)
  sketch.entries[900].folder = holder
  opened = sketch.open()
  expect faults_in(prepare(opened, allowed, with_tree: true)).filter(is_fault)
    == ["file {holder}: not a folder, but holds 1 name"]
}
