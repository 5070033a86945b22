import system { FakeDisk }
import ./budget
import ./job { prepare }

with Fs, Disk, FileInfo, FileControl = FakeDisk.new()

test "a simulated volume keeps to the format" {
  items = each(1, 2, 3, 64, 101, 102, 700)
  Archive(items, each(0, max_faults(items)), 5).save("test.vol")
  opened = volume.open("test.vol")
  expect prepare(opened, budget.divide(1 << 18)).validate_files() succeeds
}

test "each slot has one item" (size: u8, seed: u32) {
  archive = Archive(Int(size) + 1, 0, seed)
  slots = List.filled_by(archive.items, item => archive.slot_of(item))
  expect slots.sorted() == List.filled_by(archive.items, slot => slot)
}

test "the largest archive's numbers fit the format" {
  archive = Archive(1 << 39, 0, 1)
  expect archive.slot_room(archive.items - 1).end <= 1 << 48
  expect archive.file_number(archive.items) <= 1 << 40
}
