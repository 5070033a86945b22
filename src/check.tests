import system { FakeDisk }
import ./archive { Archive }
import ./job { prepare }
import ./model { fault_lines, random_sketch }
import ./plan { outline }
import ./sketch { Entry, Extent, healthy }

with Fs, Disk, FileInfo, FileControl = FakeDisk.new()

// Returns the faults, and expects the check to keep to its plan.
fn faults_of(volume: Volume, allowance: Int) -> List<Text> {
  job = prepare(volume, budget.divide(allowance))
  var lines = List<Text>()
  block_passes = find_block_faults(volume, job, fault => lines.push(fault.describe()))
  file_passes = find_link_faults(volume, job, fault => lines.push(fault.describe()))
  expect block_passes <= outline(job.blocks, job.budget.table_words).passes
  expect file_passes <= outline(job.files, job.budget.table_words).passes
  lines
}

test "a healthy volume has no faults" {
  expect faults_of(healthy().open(), each(budget.minimum, 1 << 20)).is_empty()
}

test "each kind of fault is found" {
  var sketch = healthy()
  sketch.extents[2] = Extent { owner: 3, start: 5, length: 27 }
  sketch.extents.push(Extent { owner: 3, start: 31, length: 1 })
  sketch.entries[2] = Entry { folder: 1, name: "ghost", target: 4 }
  sketch.files[2].links = 1
  sketch.files[3].links = 0
  expect faults_of(sketch.open(), each(budget.minimum, 1 << 20)) == [
    "blocks 0-4: leaked",
    "blocks 10-29: claimed twice",
    "block 30: claimed but marked free",
    "block 31: claimed twice and marked free",
    "file 2: link count 1, but 2 names",
    "file 3: in use, but 0 names",
    "file 4: unused, but 1 name",
  ]
}

test "the faults are the model's, under any allowance" (seed: u32, spare: u8) {
  sketch = random_sketch(seed)
  volume = sketch.open()
  expected = fault_lines(sketch)
  for scale in [0, 1, 16, 4096] {
    expect faults_of(volume, budget.minimum + scale * spare) == expected
  }
}

test "every fault that's planted in a simulated archive is found" {
  items = each(1, 3, 250, 1001)
  planted = min(each(0, 5, 500), archive.max_faults(items))
  Archive(items, planted, 7).save("test.vol")
  expect faults_of(volume.open("test.vol"), 8 << 10).size == planted
}
