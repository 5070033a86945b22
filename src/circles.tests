// Runs whole checks of trees that have circles, for their reports and how many reads they take.
import system { FakeDisk }
import ./budget
import ./check { counting_reads, faults_in, is_fault, tree_report }
import ./homes { home_bytes }
import ./job { prepare }
import ./model { fault_lines, tree_lines }
import ./random_sketches { circling_sketch, ringed_sketch }
import ./sketch { chain_sketch }

with Fs, Disk, FileInfo, FileControl = FakeDisk.new()

test "each circle is reported once, whichever window first leads into it" (seed: u32, spare: u8) {
  set_time_limit(120s)
  sketch = circling_sketch(seed)
  volume = sketch.open()
  for scale in [0, 1, 4096] {
    expect tree_report(volume, budget.minimum + scale * spare) == tree_lines(sketch)
  }
}

test "a circle in the last window is reported, though a folder in the first leads into it" {
  var sketch = chain_sketch(60, 60, 0)
  lowest = each(2, 30, 45, 55)
  sketch.entries[lowest - 1].folder = 60
  lines = tree_report(sketch.open(), budget.minimum + each(0, 100))
  expect lines.filter(is_fault) == ["file {lowest}: in a circle of {61 - lowest} folders"]
}

test "the report on circles of any size and spacing is the model's, under any allowance" (
  seed: u32,
  step: u8,
) {
  set_time_limit(120s)
  sketch = ringed_sketch(seed, 2 + seed % 80, 1 + step % 40)
  opened = sketch.open()
  expected = fault_lines(sketch) + tree_lines(sketch)
  for allowance in [9 << 10, 1 << 20] {
    allowed = budget.divide(allowance).shared_by(1 + seed % 3)
    expect faults_in(prepare(opened, allowed, with_tree: true)) == expected
  }
}

// With so little room, only a sample of the folders is remembered.
test "a long chain or circle of folders isn't climbed again for each of them" {
  set_time_limit(120s)
  depth = 2000
  var sketch = chain_sketch(depth, 0, 0)
  for index, edit entry in sketch.entries { entry.folder = index + 2 }
  sketch.entries[depth - 1].folder = each(0, 1, depth / 2)
  opened = sketch.open()
  job = prepare(opened, budget.divide(each(2000, 1 << 20)), with_tree: true)
  (_, reads) = counting_reads(() => faults_in(job))
  expect depth / 1000 < reads < 60 * depth
}

test "a path into any circle takes a few reads, though most folders can't be remembered" (
  seed: u32,
  step: u8,
) {
  set_time_limit(120s)
  sketch = ringed_sketch(seed, 120 + seed % 200, 1 + step % 4)
  opened = sketch.open()
  job = prepare(opened, budget.divide(32 << 10).shared_by(1 + seed % 3), with_tree: true)
  expect job.budget.memo_bytes / home_bytes < 100
  (lines, reads) = counting_reads(() => faults_in(job))
  paths = lines.filter(line => line.contains("/"))
  expect paths.size >= 240 and paths.all(line => line.count("/") == 1)
  expect paths.size < reads < 40 * paths.size
}
