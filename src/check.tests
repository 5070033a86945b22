import random
import sim
import system { FakeDisk }
import tasks
import ./archive { Archive }
import ./budget
import ./job { prepare }
import ./memo
import ./model { fault_lines, tree_lines }
import ./random_sketches {
  circling_sketch, nearly_sound_sketch, piled_sketch, random_sketch, ringed_sketch, tangled_sketch,
}
import ./sketch { Entry, Extent, File, Sketch, healthy, open_image }
import ./volume { Volume }

with Fs, Disk, FileInfo, FileControl = FakeDisk.new()

// Returns the report's lines, and expects the check to keep to its plan and to count its faults.
fn faults_in(job: Job) -> List<Text> {
  var printed = List<u8>()
  outcome = print_faults(job, () => {}, bytes => printed.extend(bytes))
  lines: List<Text> = printed.utf8_lossy().lines().map(line => copy line)
  expect outcome.block_passes <= job.blocks.outline.passes
  expect outcome.file_passes <= job.files.outline.passes
  expect (outcome.tree?.passes else 0) <= (job.tree?.passes() else 0)
  expect outcome.faults == lines.count(is_fault)
  expect (outcome.tree?.cut_off else 0) == lines.count(is_cut_off)
  lines
}

fn faults_of(volume: Volume, allowance: Int) -> List<Text> {
  faults_in(prepare(volume, budget.divide(allowance)))
}

// Returns what `work` does, and how many times it read the volume.
fn counting_reads<T: Owned, E>(work: fn() -> T fails E) -> (T, Int) {
  before = Disk.read_at_yielding.calls.size
  answer = work()
  (answer, Disk.read_at_yielding.calls.size - before)
}

fn is_fault(line: Text) -> Bool { not line.starts_with(" ") and not is_cut_off(line) }

fn is_cut_off(line: Text) -> Bool { line.starts_with("cut off: ") }

test "a healthy volume has no faults" {
  expect faults_of(healthy().open(), each(budget.minimum, 1 << 20)).is_empty()
}

test "each kind of fault is found" {
  var sketch = healthy()
  sketch.extents[2] = Extent { owner: 3, start: 5, length: 27 }
  sketch.extents.push(Extent { owner: 3, start: 31, length: 1 })
  sketch.entries[2] = Entry { folder: 1, name: "ghost", target: 4 }
  sketch.files[2].links = 1
  sketch.files[3].links = 0
  expect faults_of(sketch.open(), each(budget.minimum, 1 << 20)) == [
    "blocks 0-4: leaked",
    "blocks 10-29: claimed twice",
    "  file 2 has blocks 10-29: /m31/a.fits",
    "  file 3 has blocks 10-29: <file 3>",
    "block 30: claimed but marked free",
    "  file 3 has block 30: <file 3>",
    "block 31: claimed twice and marked free",
    "  file 3 has block 31: <file 3>",
    "  file 3 has block 31: <file 3>",
    "file 2: link count 1, but 2 names",
    "  /m31/a.fits",
    "  /latest",
    "file 3: in use, but 0 names",
    "file 4: unused, but 1 name",
    "  /m31/ghost",
  ]
}

test "the faults are the model's, under any allowance" (seed: u32, spare: u8) {
  sketch = random_sketch(seed)
  volume = sketch.open()
  expected = fault_lines(sketch)
  for scale in [0, 1, 16, 4096] {
    expect faults_of(volume, budget.minimum + scale * spare) == expected
  }
}

test "the faults are the model's, where nearly every block is sound" (seed: u32, spare: u8) {
  sketch = nearly_sound_sketch(seed)
  volume = sketch.open()
  expected = fault_lines(sketch)
  for scale in [1, 16, 4096] {
    expect faults_of(volume, budget.minimum + scale * spare) == expected
  }
}

// Returns a job for several workers, whose tables, queue and mentions are far smaller than it could
// afford.
fn crowded(
  volume: Volume,
  workers: Int,
  table_words: Int,
  faults: Int,
  with_tree: Bool = false,
) -> Job {
  allowed = budget.divide(workers * (8 << 10)).shared_by(workers)
  job = prepare(volume, allowed.trimmed(table_words, faults, 1), with_tree)
  (words, queued) = (job.budget.table_words, job.budget.faults)
  Job { ..job, budget: job.budget.trimmed(words, queued, queued + queued / 4) }
}

test "the faults are the model's, with any number of workers" (seed: u32, words: u8, faults: u8) {
  sketch = random_sketch(seed)
  opened = sketch.open()
  job = crowded(opened, 2 + seed % 7, Int(words), Int(faults))
  expect job.crew.size == 2 + seed % 7
  expect faults_in(job) == fault_lines(sketch)
}

test "the faults are the model's, where a check gets ahead of its plan" (seed: u32, words: u8) {
  sketch = piled_sketch(seed)
  opened = sketch.open()
  expect faults_in(crowded(opened, 1 + seed % 3, 10 + words % 40, 100)) == fault_lines(sketch)
}

test "workers that fill each other's shelves lose nothing, in whatever order they run" {
  Archive(600, 20, 7).save("test.vol")
  opened = volume.open("test.vol")
  expected = faults_of(opened, 1 << 20)
  simulate(only: [], () => expect faults_in(crowded(opened, 3, 100, 100)) == expected)
}

test "names that are far apart are counted in run lists, even where those are cut short" {
  var sketch = healthy()
  sketch.files.grow_to(9000, File { kind: :unused, links: 0 })
  sketch.files[5000] = File { links: 6 }
  for target in [8999, 5000, 5000, 0, 5000, 4999, 5000, 5000, 5001, 5000, 8999] {
    sketch.entries.push(Entry { folder: 1, name: "x", target })
  }

  volume = sketch.open()
  allowance = budget.minimum + 8 * each(0, 1, 2, 3, 7, 20)
  job = prepare(volume, budget.divide(allowance))
  expect job.files.outline.counters == 0
  expect faults_of(volume, allowance) == fault_lines(sketch)
}

test "extents that come in large groups are added as they would be one by one" (seed: u32) {
  sketch = nearly_sound_sketch(seed, 700)
  volume = sketch.open()
  expect faults_in(prepare(volume, budget.divide(1 << 20).shared_by(1 + seed % 2)))
    == faults_of(volume, 8 << 10)
}

test "workers that run out of room for faults go on from where they stopped" {
  var sketch = healthy()
  for number in 0..600 {
    sketch.files.push(File { kind: if number % 150 < 70 { :file } else { :unused } })
  }

  opened = sketch.open()
  expect faults_in(crowded(opened, each(1, 2, 3), 100, 10)) == fault_lines(sketch)
}

test "every fault that's planted in a simulated archive is found" {
  items = each(1, 3, 250, 1001)
  planted = min(each(0, 5, 500), archive.max_faults(items))
  Archive(items, planted, 7).save("test.vol")
  expect faults_of(volume.open("test.vol"), 8 << 10).count(is_fault) == planted
}

test "with room for everything, one pass finds all the blocks' paths, and one all the files'" {
  Archive(1001, 500, 7).save("test.vol")
  opened = volume.open("test.vol")
  expect print_faults(prepare(opened, budget.divide(64 << 10)), () => {}, _ => {})
    == Outcome { faults: 500, block_passes: 1, file_passes: 1, path_passes: 2 }
}

test "with room for everything, any volume's paths take two passes at most" (
  seed: u32,
  copies: u8,
) {
  var sketch = if seed % 2 == 0 { random_sketch(seed) } else { nearly_sound_sketch(seed) }
  sketch.entries = sketch.entries.repeat(1 + copies % 16)
  cover = Extent { owner: 0, start: 0, length: min(sketch.blocks, volume.max_extent_length) }
  sketch.extents = List.filled(copies / 16, cover) + sketch.extents
  opened = sketch.open()
  job = prepare(opened, budget.divide(4 << 20).shared_by(1 + seed / 2 % 3))
  outcome = print_faults(job, () => {}, _ => {})
  expect outcome.block_passes == 1 and outcome.file_passes == 1 and outcome.path_passes <= 2
}

test "one pass finds all the names of a file, however few other files there are" {
  var sketch = healthy()
  sketch.entries.grow_by(3000, Entry { folder: 1, name: "x", target: 3 })
  opened = sketch.open()
  expect print_faults(prepare(opened, budget.divide(64 << 20)), () => {}, _ => {}).path_passes == 1
}

test "a run list that's longer than a shelf gets all the workers' room, to save passes" {
  extents = List.filled_by(6000, i => Extent { owner: 0, start: i << 30, length: 1 })
  volume = Sketch { blocks: 1 << 48, files: [File { kind: :folder, links: 0 }], extents }.open()
  job = prepare(volume, budget.divide(32 << 10).shared_by(each(1, 2, 4)))
  expect job.blocks.outline.passes <= 3
}

test "a fault with more mentions than the queue holds takes more passes, and loses none" {
  var sketch = healthy()
  for _ in 0..150 {
    sketch.extents.push(Extent { owner: 3, start: 12, length: 2 })
  }

  opened = sketch.open()
  job = crowded(opened, each(1, 3), 100, 10)
  expect job.budget.mentions < 150
  expect faults_in(job) == fault_lines(sketch)
}

test "leaks and files with no name take no pass for paths" {
  var sketch = healthy()
  sketch.extents[0].length = 3
  sketch.files[4].kind = :file
  volume = sketch.open()
  expect print_faults(prepare(volume, budget.divide(4096)), () => {}, _ => {})
    == Outcome { faults: 2, block_passes: 1, file_passes: 1, path_passes: 0 }
}

test "the budget has a fault's real size" {
  var faults = List<fault.PackedFault>()
  expect sim.bytes_allocated(() => faults.reserve_exact(64)) == 64 * budget.fault_bytes
}

test "a damaged volume is refused, or has the same faults under any allowance" (
  seed: u32,
  position: u16,
  byte: u8,
) {
  var image = random_sketch(seed).image()
  image[Int(position) % image.size] = byte
  [least, plenty] = [budget.minimum, 1 << 20].map(allowance => {
    faults_of(open_image(image), allowance).join("\n") catch volume.Damage(damage) { "{damage}" }
  }) else panic("there are two allowances")

  expect least == plenty
}

test "an impossible file or owner is named before anything is printed, however full the queue gets" {
  var sketch = healthy()
  sketch.extents[0].length = 3
  sketch.files.grow_to(300, File { links: 1 })
  sketch.extents.push(Extent { owner: 299, start: 0, length: 1 })
  (section, index, word) = each(
    (volume.Section.files, 298, u64(3) << 32),
    (:owners, 3, 4),
    (:owners, 3, 2),
    (:owners, 3, 300),
  )
  var image = sketch.image()
  image.store_le64(sketch.open().counts.place(section).start + index * section.record_bytes, word)
  opened = open_image(image)
  job = crowded(opened, each(1, 3), 100, each(1, 50, 1000))
  var is_announced = false, is_printed = false
  expect print_faults(
    job,
    () => is_announced = true,
    _ => is_printed = true,
  ) fails volume.Damage.bad_record(section, index)
  expect not is_announced and not is_printed
}

// It takes 4 KB just to open a file on the fake disk and read a word. The rest is for the line
// that's being printed, and for the heap's rounding of small blocks.
const test_overhead = 4096 + 1024

// `cores.map` takes 8K even if the workers do nothing, and 160 bytes for each. The heap also rounds
// up each one's shelf and three buffers.
fn crew_overhead(workers: Int) -> Int {
  if workers == 1 { 0 } else { 8192 + 400 * workers }
}

// Returns how many faults a check finds, in a heap that's limited to the allowance. The workers
// take turns in there, so what one has only while it works is counted once.
fn count_in_limited_heap(allowance: Int, workers: Int, with_tree: Bool = false) -> Int {
  memory = allowance + test_overhead + crew_overhead(workers)
  tasks.isolated(limits: tasks.Limits { memory }, () => {
    opened = volume.open("test.vol")
    job = prepare(opened, budget.divide(allowance).shared_by(workers), with_tree)
    expect job.crew.size == workers
    print_faults(job, () => {}, _ => {}).faults
  })
}

test "a whole check runs in a heap that's limited to its allowance" {
  (items, allowance) = each((200, budget.minimum), (5000, 5000), (40_000, 40_000))
  Archive(items, items / 20, 7).save("test.vol")
  expect count_in_limited_heap(allowance, 1) == items / 20
}

test "several workers keep to the allowance, whether the tables or the faults need more" {
  set_time_limit(120s)
  workers = each(2, 3, 8)
  (items, faults) = each((60_000, 20), (6000, 2500))
  Archive(items, faults, 7).save("test.vol")
  expect count_in_limited_heap(workers * (8 << 10), workers) == faults
}

test "a check of any volume keeps to its allowance, with any number of workers" (seed: u32) {
  sketch = if seed % 2 == 0 { random_sketch(seed) } else { nearly_sound_sketch(seed, 700) }
  _ = sketch.open()
  workers = 1 + seed / 2 % 8
  expect count_in_limited_heap(budget.minimum + (workers - 1) * (8 << 10), workers)
    == fault_lines(sketch).count(is_fault)
}

// Returns a chain of folders, whose lowest few hold files with wrong link counts. The first folder
// is in `top`, which makes a circle unless it's the root.
fn chain_sketch(depth: Int, top: Int, files: Int, lowest: Int = 1) -> Sketch {
  var sketch = Sketch { blocks: 1, free: [(0, 1)], files: [File { kind: :folder, links: 0 }] }
  for home in 0..depth {
    sketch.files.push(File { kind: :folder, home })
    sketch.entries.push(Entry {
      folder: if home == 0 { top } else { home },
      name: "d",
      target: home + 1,
    })
  }

  for home in depth..depth + files {
    sketch.files.push(File { links: 2, home })
    sketch.entries.push(Entry { folder: depth - home % lowest, name: "f", target: home + 1 })
  }

  sketch
}

// Returns a job that has room to remember every folder.
fn roomy(volume: Volume, workers: Int) -> Job {
  prepare(volume, budget.divide(8 << 20).shared_by(workers))
}

test "a deep folder, or one in a circle, isn't climbed on the disk again for each of its files" {
  opened = chain_sketch(70, each(0, 70), 500).open()
  (_, reads) = counting_reads(() => faults_in(roomy(opened, 1)))
  expect 500 < reads < 20_000
}

test "whatever the folders' shape, it takes a few reads for each path once they're remembered" (
  more_depth: u8,
  top: u8,
  lowest: u8,
  is_circle: Bool,
) {
  set_time_limit(120s)
  (depth, files, workers) = (1 + Int(more_depth), 300, 1 + Int(top) % 2)
  sketch =
    chain_sketch(depth, if is_circle { 1 + top % depth } else { 0 }, files, 1 + lowest % depth)
  opened = sketch.open()
  (_, reads) = counting_reads(() => faults_in(roomy(opened, workers)))
  expect files < reads < 5 * files + 10_000 * workers
}

test "workers that stop for the memo to learn go on from where they stopped" {
  sketch = chain_sketch(100, each(0, 50), 60, 7)
  opened = sketch.open()
  allowed = budget.divide(each(24 << 10, 1 << 20)).shared_by(each(1, 3))
  expect faults_in(prepare(opened, allowed)) == fault_lines(sketch)
}

fn tree_report(volume: Volume, allowance: Int) -> List<Text> {
  faults_in(prepare(volume, budget.divide(allowance), with_tree: true))
}

test "with the tree, the report is the model's, under any allowance" (seed: u32, spare: u8) {
  set_time_limit(120s)
  sketch = if seed % 8 == 0 { random_sketch(seed) } else { tangled_sketch(seed) }
  volume = sketch.open()
  expected = fault_lines(sketch) + tree_lines(sketch)
  for scale in [0, 1, 16, 4096] {
    expect tree_report(volume, budget.minimum + scale * spare) == expected
  }
}

test "the report is the model's when the tree takes over any number of workers' shelves" (
  seed: u32,
  words: u8,
  faults: u8,
) {
  set_time_limit(120s)
  sketch = tangled_sketch(seed)
  opened = sketch.open()
  job = crowded(opened, 2 + seed % 7, words % 64, Int(faults), with_tree: true)
  expect faults_in(job) == fault_lines(sketch) + tree_lines(sketch)
}

test "each circle is reported once, whichever window first leads into it" (seed: u32, spare: u8) {
  set_time_limit(120s)
  sketch = circling_sketch(seed)
  volume = sketch.open()
  for scale in [0, 1, 4096] {
    expect tree_report(volume, budget.minimum + scale * spare) == tree_lines(sketch)
  }
}

test "in any line of a report, only the names . and .. have their dots escaped" (seed: u32) {
  var rng = random.new(seed)
  var sketch = if seed % 2 == 0 { random_sketch(seed) } else { tangled_sketch(seed) }
  for edit entry in sketch.entries { entry.name = [".", "..", "...", ".a", "a.."][rng.below(5)] }
  lines = tree_report(sketch.open(), if seed % 3 == 0 { 1000 } else { 1 << 20 })
  expect lines == fault_lines(sketch) + tree_lines(sketch)
}

// Goes down from the root by every name that's in a folder, and pays no attention to homes.
fn reachable(sketch: Sketch) -> Set<Int> {
  var reached = Set.of([0]), waiting: List<Int> = [0]
  while waiting.pop() is some(folder) {
    for entry in sketch.entries {
      if entry.folder != folder or reached.has(entry.target) { continue }
      reached.add(entry.target)
      if sketch.files[entry.target].kind == :folder { waiting.push(entry.target) }
    }
  }

  reached
}

test "a file in use that can't be reached is listed as cut off, and there's a fault" (
  seed: u32,
  spare: u8,
) {
  sketch = if seed % 4 == 0 { circling_sketch(seed) } else { tangled_sketch(seed) }
  lines = tree_report(sketch.open(), budget.minimum + spare)
  reached = reachable(sketch)
  for number, file in sketch.files {
    if file.kind == :unused or reached.has(number) { continue }
    expect lines.any(line => line.starts_with("cut off: file {number}: ")) and lines.any(is_fault)
  }
}

test "more files than a batch are listed, beneath a circle or a plain file" {
  var sketch = chain_sketch(3, each(0, 2), 1100, 3)
  if sketch.entries[0].folder == 0 { sketch.files[1].kind = :file }
  opened = sketch.open()
  job = prepare(opened, budget.divide(64 << 10).shared_by(each(1, 3)), with_tree: true)
  expect faults_in(job) == fault_lines(sketch) + tree_lines(sketch)
}

test "each fault that's planted in the tree is one more with it, and none without" (
  size: u8,
  some_faults: u8,
  more: u8,
) {
  set_time_limit(120s)
  items = 1 + Int(size) * (1 + more % 3)
  planted = min(some_faults, archive.max_faults(items))
  in_tree = min(more / 3, archive.max_tree_faults(items))
  Archive(items, planted, 7, in_tree).save("test.vol")
  opened = volume.open("test.vol")
  expect faults_of(opened, 64 << 10).count(is_fault) == planted
  expect tree_report(opened, 64 << 10).count(is_fault) == planted + in_tree
}

test "the zones that a pass for the tree skips have nothing for its window" (seed: u32, spare: u8) {
  set_time_limit(120s)
  var rng = random.new(seed)
  var sketch = chain_sketch(5, 0, 900, 5)
  for edit file in sketch.files[6..] { file.links = 1 }
  for _ in 0..3 { sketch.entries[rng.below(905)].folder = rng.below(906) }
  sketch.entries[rng.below(905)].target = rng.below(906)
  opened = sketch.open()
  job = prepare(
    opened,
    budget.divide(3000 + Int(spare)).trimmed(50 + spare % 32, 10, 10),
    with_tree: true,
  )
  expect job.tree is some(plan) and plan.zones.size >= 6 and plan.windows(plan.tallies) >= 4
  expect faults_in(job) == fault_lines(sketch) + tree_lines(sketch)
}

test "a check of the tree runs in a heap that's limited to its allowance, however many folders there are" {
  set_time_limit(120s)
  (workers, allowance) = each((1, 2000), (3, 24 << 10))
  _ = chain_sketch(3000, 3000, 10).open()
  expect count_in_limited_heap(allowance, workers, with_tree: true) == 11
}

test "a check of the tree keeps to its allowance when its tables and queue are both full" {
  set_time_limit(120s)
  workers = each(1, 2, 8)
  Archive(30_000, 100, 7, 900).save("test.vol")
  expect count_in_limited_heap(workers * (8 << 10), workers, with_tree: true) == 1000
}

// With so little room, only a sample of the folders is remembered.
test "a long chain or circle of folders isn't climbed again for each of them" {
  set_time_limit(120s)
  depth = 2000
  var sketch = chain_sketch(depth, 0, 0)
  for index, edit entry in sketch.entries { entry.folder = index + 2 }
  sketch.entries[depth - 1].folder = each(0, 1, depth / 2)
  opened = sketch.open()
  job = prepare(opened, budget.divide(each(2000, 1 << 20)), with_tree: true)
  (_, reads) = counting_reads(() => faults_in(job))
  expect depth / 1000 < reads < 60 * depth
}

test "a path into any circle takes a few reads, though most folders can't be remembered" (
  seed: u32,
  step: u8,
) {
  set_time_limit(120s)
  sketch = ringed_sketch(seed, 120 + seed % 200, 1 + step % 4)
  opened = sketch.open()
  job = prepare(opened, budget.divide(32 << 10).shared_by(1 + seed % 3), with_tree: true)
  expect job.budget.memo_bytes / memo.lesson_bytes < 100
  (lines, reads) = counting_reads(() => faults_in(job))
  paths = lines.filter(line => line.contains("/"))
  expect paths.size >= 240 and paths.all(line => line.count("/") == 1)
  expect paths.size < reads < 40 * paths.size
}

test "the report on circles of any size and spacing is the model's, under any allowance" (
  seed: u32,
  step: u8,
) {
  set_time_limit(120s)
  sketch = ringed_sketch(seed, 2 + seed % 80, 1 + step % 40)
  opened = sketch.open()
  expected = fault_lines(sketch) + tree_lines(sketch)
  for allowance in [9 << 10, 1 << 20] {
    allowed = budget.divide(allowance).shared_by(1 + seed % 3)
    expect faults_in(prepare(opened, allowed, with_tree: true)) == expected
  }
}

test "folders are remembered however far apart their numbers are" {
  set_time_limit(120s)
  (depth, files, allowed) = (12, 300, budget.divide(128 << 10))
  slots = allowed.memo_bytes / memo.lesson_bytes

  // Some of the memo's room goes to the names.
  step = each(slots - 24..slots + 1)
  var sketch = chain_sketch(depth, 0, files)
  spread = List.filled_by(depth + files + 1, n => min(n, depth) * step + max(n - depth, 0))
  var records = List.filled(spread[depth + files] + 1, File { kind: :unused, links: 0 })
  for number, file in sketch.files { records[spread[number]] = file }
  sketch.files = records
  for edit entry in sketch.entries {
    (entry.folder, entry.target) = (spread[entry.folder], spread[entry.target])
  }

  opened = sketch.open()
  job = prepare(opened, allowed)
  (lines, reads) = counting_reads(() => faults_in(job))
  expect lines.count(line => line == "  {"/d".repeat(depth)}/f") == files
  expect files < reads < 15 * files
}

test "a circle in the last window is reported, though a folder in the first leads into it" {
  var sketch = chain_sketch(60, 60, 0)
  lowest = each(2, 30, 45, 55)
  sketch.entries[lowest - 1].folder = 60
  lines = tree_report(sketch.open(), budget.minimum + each(0, 100))
  expect lines.filter(is_fault) == ["file {lowest}: in a circle of {61 - lowest} folders"]
}

test "a plain file at either end of a window is found to hold a name, in a zone that's far off" {
  var sketch = chain_sketch(1, 0, 900)
  for edit file in sketch.files[2..] { file.links = 1 }
  allowed = budget.divide(3000).trimmed(50, 10, 10)
  sound = sketch.open()
  plan = prepare(sound, allowed, with_tree: true).tree else panic("it was asked for")
  expect plan.zones.size >= 6 and plan.windows(plan.tallies) >= 4
  holder = plan.tallies.size - each(0, 1)
  sketch.entries[900].folder = holder
  opened = sketch.open()
  expect faults_in(prepare(opened, allowed, with_tree: true)).filter(is_fault)
    == ["file {holder}: not a folder, but holds 1 name"]
}
