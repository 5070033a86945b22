import system { FakeDisk }
import ./sketch { healthy, open_image }

with Fs, Disk, FileInfo, FileControl = FakeDisk.new()

test "a header gives the counts, and they give each section's place" {
  volume = healthy().open()
  counts = Counts { blocks: 100, files: 5, free_runs: 2, extents: 3, entries: 4, name_bytes: 21 }
  expect volume.counts == counts
  expect counts.header() == healthy().image()[..header_bytes]

  var name = [u8(0); 6], word = [u8(0); 8]
  volume.read(:names, 3, edit name)
  expect name[..] == "a.fits".bytes
  volume.read(:extents, 1, edit word)
  expect extent_blocks(word.load_le64(0)) == Span { start: 40, end: 45 }
}

test "a file that's cut short or too long is refused" {
  image = healthy().image()
  for size in 0..header_bytes { expect open_image(image[..size]) fails Damage.not_a_volume }
  for size in header_bytes..image.size { expect open_image(image[..size]) fails :wrong_size(_, _) }
  expect open_image(image + [0]) fails :wrong_size(_, _)
}

test "a header with the wrong magic or an impossible count is refused" {
  var image = healthy().image()
  image[each(0..7) * word_bytes + 7] = 1
  expect open_image(image) fails Damage.not_a_volume
}

test "an extent reads back, at the limits of its start and length" {
  start = each(0, 1, (1 << 48) - 1)
  blocks = Span { start, end: start + each(1, 2, max_extent_length) }
  expect extent_blocks(extent_word(blocks)) == blocks
}

test "a file's record reads back" (record: FileRecord) {
  expect parse_file(1, record.words()) == record
}
