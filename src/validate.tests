import system { FakeDisk }
import ./buffers { Buffers, Pool }
import ./model { random_sketch }
import ./sketch { healthy, open_image }
import ./volume { Section }

with Fs, Disk, FileInfo, FileControl = FakeDisk.new()

// Validates the healthy volume, with one word of a section replaced.
fn validate_with(section: Section, position: Int, word: u64) {
  var image = healthy().image()
  image.store_le64(healthy().open().counts.place(section).start + 8 * position, word)
  volume = open_image(image)
  buffer_bytes = each(16, 32)
  with Buffers = Pool(3, buffer_bytes, 16) { validate(Crew(volume, each(1, 3)), buffer_bytes) }
}

test "free runs have to be in order, and inside the volume" {
  expect validate_with(:free_runs, 1, 45) succeeds
  expect validate_with(:free_runs, 1, 46) fails :bad_record(:free_runs, 1)
  expect validate_with(:free_runs, 1, 30) fails :bad_record(:free_runs, 0)
  expect validate_with(:free_runs, 3, each(101, u64.max_value())) fails :bad_record(:free_runs, 1)
}

test "a file has a known kind, and the root is a folder" {
  expect validate_with(:files, 8, 3 << 32) fails :bad_record(:files, 4)
  expect validate_with(:files, 0, 1 << 32) fails :bad_record(:files, 0)
}

test "owners have to be in order, and in use" {
  expect validate_with(:owners, 0, 0) succeeds
  expect validate_with(:owners, 2, each(2, 4, 5)) fails :bad_record(:owners, 2)
}

test "a label has a folder and a name that exist" {
  expect validate_with(:labels, 2, 5) fails :bad_record(:labels, 1)
  expect validate_with(:labels, 3, (20 << 8) + 1) succeeds
  expect validate_with(:labels, 3, each(0, (20 << 8) + 2)) fails :bad_record(:labels, 1)
}

test "screening passes exactly the volumes that are valid record by record" (
  seed: u32,
  section: Section,
  position: u16,
  word: u64,
  buffer_size: u8,
) {
  sketch = random_sketch(seed)
  var image = sketch.image()
  var first = Reader.over(List.filled(4096, u8(0)))
  var second = Reader.over(List.filled(4096, u8(0)))
  place = sketch.open().counts.place(section)
  if place.size() >= 8 {
    at = place.start + 8 * (Int(position) % (place.size() / 8))
    nearby = image.load_le64(at) +% (word % 5) -% 2
    image.store_le64(at, [word, nearby, (word % 4) << 32][seed % 3])
  }

  volume = open_image(image)
  is_valid = {
    plain_validate(volume, edit first, edit second)
    true
  } catch Damage(_) {
    false
  }

  crew = Crew(volume, 1 + Int(buffer_size) % 3)
  buffer_bytes = 16 * (1 + Int(buffer_size))
  with Buffers = Pool(3, buffer_bytes, 48) {
    expect passes_screening(crew, buffer_bytes) == is_valid
  }
}
