import system { FakeDisk }
import ./budget
import ./buffers { Buffers }
import ./job { prepare }
import ./sketch { Entry, healthy }

with Fs, Disk, FileInfo, FileControl = FakeDisk.new()

test "each of a file's faults in the tree is followed by its own entries" {
  var sketch = healthy()
  sketch.entries.push(Entry { folder: 2, name: "x", target: 1 })
  sketch.entries.push(Entry { folder: 2, name: "y", target: 3 })
  opened = sketch.open()
  job = prepare(opened, budget.divide(each(budget.minimum, 1 << 20)).shared_by(each(1, 3)))
  faults: [Fault; 4] = [
    :tree(:extra_names, 1, 2),
    :tree(:circle, 1, 1000),
    :tree(:not_a_folder, 2, 2),
    :tree(:wrong_home, 2, 0),
  ]
  var report = Report(job, :valid), printed = List<u8>()
  with Buffers = job.budget.pool() {
    for fault in faults { report.add(fault, bytes => printed.extend(bytes)) }

    report.flush(bytes => printed.extend(bytes))
  }

  expect printed.utf8_lossy() == """
    file 1: folder, but 2 names
      /m31
      /m31/a.fits/x
    file 1: in a circle of 1,000 folders
    file 2: not a folder, but holds 2 names
      /m31/a.fits/x
      /m31/a.fits/y
    file 2: wrong home
      /m31/a.fits
      /latest

    """
}
