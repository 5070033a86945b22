// Runs whole checks in a heap that's limited to their allowance.
import system { FakeDisk }
import tasks
import ./archive { Archive }
import ./budget
import ./check { is_fault, print_faults }
import ./job { prepare }
import ./model { fault_lines }
import ./random_sketches { nearly_sound_sketch, random_sketch }
import ./sketch { chain_sketch }
import ./volume

with Fs, Disk, FileInfo, FileControl = FakeDisk.new()

// It takes 4 KB just to open a file on the fake disk and read a word. The rest is for the line
// that's being printed, and for the heap's rounding of small blocks.
const test_overhead = 4096 + 1024

// `cores.map` takes 8K even if the workers do nothing, and 160 bytes for each. The heap also rounds
// up each one's shelf and three buffers.
fn crew_overhead(workers: Int) -> Int {
  if workers == 1 { 0 } else { 8192 + 400 * workers }
}

// Returns how many faults a check finds, in a heap that's limited to the allowance. The workers
// take turns in there, so what one has only while it works is counted once.
fn count_in_limited_heap(allowance: Int, workers: Int, with_tree: Bool = false) -> Int {
  memory = allowance + test_overhead + crew_overhead(workers)
  tasks.isolated(limits: tasks.Limits { memory }, () => {
    opened = volume.open("test.vol")
    job = prepare(opened, budget.divide(allowance).shared_by(workers), with_tree)
    expect job.crew.size == workers
    print_faults(job, () => {}, _ => {}).faults
  })
}

test "a whole check runs in a heap that's limited to its allowance" {
  (items, allowance) = each((200, budget.minimum), (5000, 5000), (40_000, 40_000))
  Archive(items, items / 20, 7).save("test.vol")
  expect count_in_limited_heap(allowance, 1) == items / 20
}

test "several workers keep to the allowance, whether the tables or the faults need more" {
  set_time_limit(120s)
  workers = each(2, 3, 8)
  (items, faults) = each((60_000, 20), (6000, 2500))
  Archive(items, faults, 7).save("test.vol")
  expect count_in_limited_heap(workers * (8 << 10), workers) == faults
}

test "a check of any volume keeps to its allowance, with any number of workers" (seed: u32) {
  sketch = if seed % 2 == 0 { random_sketch(seed) } else { nearly_sound_sketch(seed, 700) }
  _ = sketch.open()
  workers = 1 + seed / 2 % 8
  expect count_in_limited_heap(budget.minimum + (workers - 1) * (8 << 10), workers)
    == fault_lines(sketch).count(is_fault)
}

test "a check of the tree runs in a heap that's limited to its allowance, however many folders there are" {
  set_time_limit(120s)
  (workers, allowance) = each((1, 2000), (3, 24 << 10))
  _ = chain_sketch(3000, 3000, 10).open()
  expect count_in_limited_heap(allowance, workers, with_tree: true) == 11
}

test "a check of the tree keeps to its allowance when its tables and queue are both full" {
  set_time_limit(120s)
  workers = each(1, 2, 8)
  Archive(30_000, 100, 7, 900).save("test.vol")
  expect count_in_limited_heap(workers * (8 << 10), workers, with_tree: true) == 1000
}
