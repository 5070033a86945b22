// Runs whole checks of blocks and link counts. Its helpers also serve allowance.tests,
// circles.tests, listing.tests and tree.tests.
import sim
import system { FakeDisk }
import ./archive { Archive }
import ./budget
import ./job { prepare }
import ./model { fault_lines }
import ./random_sketches { nearly_sound_sketch, piled_sketch, random_sketch }
import ./sketch { Entry, Extent, File, Sketch, healthy, open_image }
import ./volume { Volume }

with Fs, Disk, FileInfo, FileControl = FakeDisk.new()

// Returns the report's lines, and expects the check to keep to its plan and to count its faults.
pub fn faults_in(job: Job) -> List<Text> {
  var printed = List<u8>()
  outcome = print_faults(job, () => {}, bytes => printed.extend(bytes))
  lines: List<Text> = printed.utf8_lossy().lines().map(line => copy line)
  expect outcome.block_passes <= job.blocks.outline.passes
  expect outcome.file_passes <= job.files.outline.passes
  expect (outcome.tree?.passes else 0) <= (job.tree?.passes() else 0)
  expect outcome.faults == lines.count(is_fault)
  expect (outcome.tree?.cut_off else 0) == lines.count(is_cut_off)
  lines
}

pub fn faults_of(volume: Volume, allowance: Int) -> List<Text> {
  faults_in(prepare(volume, budget.divide(allowance)))
}

pub fn tree_report(volume: Volume, allowance: Int) -> List<Text> {
  faults_in(prepare(volume, budget.divide(allowance), with_tree: true))
}

// Returns a job for several workers, whose tables, queue and mentions are far smaller than it could
// afford.
pub fn crowded(
  volume: Volume,
  workers: Int,
  table_words: Int,
  faults: Int,
  with_tree: Bool = false,
) -> Job {
  allowed = budget.divide(workers * (8 << 10)).shared_by(workers)
  job = prepare(volume, allowed.trimmed(table_words, faults, 1), with_tree)
  (words, queued) = (job.budget.table_words, job.budget.faults)
  Job { ..job, budget: job.budget.trimmed(words, queued, queued + queued / 4) }
}

// Returns what `work` does, and how many times it read the volume.
pub fn counting_reads<T: Owned, E>(work: fn() -> T fails E) -> (T, Int) {
  before = Disk.read_at_yielding.calls.size
  answer = work()
  (answer, Disk.read_at_yielding.calls.size - before)
}

pub fn is_fault(line: Text) -> Bool { not line.starts_with(" ") and not is_cut_off(line) }

fn is_cut_off(line: Text) -> Bool { line.starts_with("cut off: ") }

test "a healthy volume has no faults" {
  expect faults_of(healthy().open(), each(budget.minimum, 1 << 20)).is_empty()
}

test "each kind of fault is found" {
  var sketch = healthy()
  sketch.extents[2] = Extent { owner: 3, start: 5, length: 27 }
  sketch.extents.push(Extent { owner: 3, start: 31, length: 1 })
  sketch.entries[2] = Entry { folder: 1, name: "ghost", target: 4 }
  sketch.files[2].links = 1
  sketch.files[3].links = 0
  expect faults_of(sketch.open(), each(budget.minimum, 1 << 20)) == [
    "blocks 0-4: leaked",
    "blocks 10-29: claimed twice",
    "  file 2 has blocks 10-29: /m31/a.fits",
    "  file 3 has blocks 10-29: <file 3>",
    "block 30: claimed but marked free",
    "  file 3 has block 30: <file 3>",
    "block 31: claimed twice and marked free",
    "  file 3 has block 31: <file 3>",
    "  file 3 has block 31: <file 3>",
    "file 2: link count 1, but 2 names",
    "  /m31/a.fits",
    "  /latest",
    "file 3: in use, but 0 names",
    "file 4: unused, but 1 name",
    "  /m31/ghost",
  ]
}

test "the faults are the model's, under any allowance" (seed: u32, spare: u8) {
  sketch = random_sketch(seed)
  volume = sketch.open()
  expected = fault_lines(sketch)
  for scale in [0, 1, 16, 4096] {
    expect faults_of(volume, budget.minimum + scale * spare) == expected
  }
}

test "the faults are the model's, where nearly every block is sound" (seed: u32, spare: u8) {
  sketch = nearly_sound_sketch(seed)
  volume = sketch.open()
  expected = fault_lines(sketch)
  for scale in [1, 16, 4096] {
    expect faults_of(volume, budget.minimum + scale * spare) == expected
  }
}

test "the faults are the model's, with any number of workers" (seed: u32, words: u8, faults: u8) {
  sketch = random_sketch(seed)
  opened = sketch.open()
  job = crowded(opened, 2 + seed % 7, Int(words), Int(faults))
  expect job.crew.size == 2 + seed % 7
  expect faults_in(job) == fault_lines(sketch)
}

test "the faults are the model's, where a check gets ahead of its plan" (seed: u32, words: u8) {
  sketch = piled_sketch(seed)
  opened = sketch.open()
  expect faults_in(crowded(opened, 1 + seed % 3, 10 + words % 40, 100)) == fault_lines(sketch)
}

test "workers that fill each other's shelves lose nothing, in whatever order they run" {
  Archive(600, 20, 7).save("test.vol")
  opened = volume.open("test.vol")
  expected = faults_of(opened, 1 << 20)
  simulate(only: [], () => expect faults_in(crowded(opened, 3, 100, 100)) == expected)
}

test "names that are far apart are counted in run lists, even where those are cut short" {
  var sketch = healthy()
  sketch.files.grow_to(9000, File { kind: :unused, links: 0 })
  sketch.files[5000] = File { links: 6 }
  for target in [8999, 5000, 5000, 0, 5000, 4999, 5000, 5000, 5001, 5000, 8999] {
    sketch.entries.push(Entry { folder: 1, name: "x", target })
  }

  volume = sketch.open()
  allowance = budget.minimum + 8 * each(0, 1, 2, 3, 7, 20)
  job = prepare(volume, budget.divide(allowance))
  expect job.files.outline.counters == 0
  expect faults_of(volume, allowance) == fault_lines(sketch)
}

test "extents that come in large groups are added as they would be one by one" (seed: u32) {
  sketch = nearly_sound_sketch(seed, 700)
  volume = sketch.open()
  expect faults_in(prepare(volume, budget.divide(1 << 20).shared_by(1 + seed % 2)))
    == faults_of(volume, 8 << 10)
}

test "workers that run out of room for faults go on from where they stopped" {
  var sketch = healthy()
  for number in 0..600 {
    sketch.files.push(File { kind: if number % 150 < 70 { :file } else { :unused } })
  }

  opened = sketch.open()
  expect faults_in(crowded(opened, each(1, 2, 3), 100, 10)) == fault_lines(sketch)
}

test "every fault that's planted in a simulated archive is found" {
  items = each(1, 3, 250, 1001)
  planted = min(each(0, 5, 500), archive.max_faults(items))
  Archive(items, planted, 7).save("test.vol")
  expect faults_of(volume.open("test.vol"), 8 << 10).count(is_fault) == planted
}

test "a run list that's longer than a shelf gets all the workers' room, to save passes" {
  extents = List.filled_by(6000, i => Extent { owner: 0, start: i << 30, length: 1 })
  volume = Sketch { blocks: 1 << 48, files: [File { kind: :folder, links: 0 }], extents }.open()
  job = prepare(volume, budget.divide(32 << 10).shared_by(each(1, 2, 4)))
  expect job.blocks.outline.passes <= 3
}

test "the budget has a fault's real size" {
  var faults = List<fault.PackedFault>()
  expect sim.bytes_allocated(() => faults.reserve_exact(64)) == 64 * budget.fault_bytes
}

test "a damaged volume is refused, or has the same faults under any allowance" (
  seed: u32,
  position: u16,
  byte: u8,
) {
  var image = random_sketch(seed).image()
  image[Int(position) % image.size] = byte
  [least, plenty] = [budget.minimum, 1 << 20].map(allowance => {
    faults_of(open_image(image), allowance).join("\n") catch volume.Damage(damage) { "{damage}" }
  }) else panic("there are two allowances")

  expect least == plenty
}

test "an impossible file or owner is named before anything is printed, however full the queue gets" {
  var sketch = healthy()
  sketch.extents[0].length = 3
  sketch.files.grow_to(300, File { links: 1 })
  sketch.extents.push(Extent { owner: 299, start: 0, length: 1 })
  (section, index, word) = each(
    (volume.Section.files, 298, u64(3) << 32),
    (:owners, 3, 4),
    (:owners, 3, 2),
    (:owners, 3, 300),
  )
  var image = sketch.image()
  image.store_le64(sketch.open().counts.place(section).start + index * section.record_bytes, word)
  opened = open_image(image)
  job = crowded(opened, each(1, 3), 100, each(1, 50, 1000))
  var is_announced = false, is_printed = false
  expect print_faults(
    job,
    () => is_announced = true,
    _ => is_printed = true,
  ) fails volume.Damage.bad_record(section, index)
  expect not is_announced and not is_printed
}
