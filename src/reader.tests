import io
import system { FakeDisk }
import ./sketch { healthy }

with Fs, Disk, FileInfo, FileControl = FakeDisk.new()

test "every record is read once, in order, whatever the buffer's size" {
  volume = healthy().open()
  var reader = Reader.over(List.filled(each(16, 32, 48, 4096), u8(0))), seen = List<(Int, u64)>()
  reader.scan(
    volume,
    :owners,
    volume.counts.all(:owners),
    (index, word) => seen.push((index, word)),
  )
  expect seen == [(0, 2), (1, 3), (2, 3)]

  reader.start(:free_runs)
  expect reader.next_pair(volume) == [30, 40]
  expect reader.next_pair(volume) == [45, 100]
}

test "a volume that's cut short after it was opened isn't read as zeros" {
  volume = healthy().open()
  io.open_to_write("test.vol").resize(60)
  var reader = Reader.over(List.filled(16, u8(0)))
  expect reader.scan(volume, :owners, volume.counts.all(:owners), (_, _) => {}) fails io.Error {
    reason: :changed,
    ..,
  }
}
