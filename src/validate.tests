import system { FakeDisk }
import ./buffers { Buffers }
import ./random_sketches { random_sketch }
import ./sketch { healthy, open_image }

with Fs, Disk, FileInfo, FileControl = FakeDisk.new()

fn screen_all(volume: Volume, allowed: Budget) {
  crew = Crew(volume, allowed.workers)
  with Buffers = allowed.pool() {
    screen_free_runs_and_labels(crew, allowed)
    screen_files_and_owners(crew, allowed)
  }
}

// Validates the healthy volume, with one word of a section replaced.
fn validate_with(section: Section, position: Int, word: u64) {
  var image = healthy().image()
  image.store_le64(healthy().open().counts.place(section).start + 8 * position, word)
  volume = open_image(image)
  allowed = budget.divide(each(budget.minimum, 1500, 1 << 20)).shared_by(3)
  naming_first_damage(volume, allowed, () => screen_all(volume, allowed))
}

test "free runs have to be in order, and inside the volume" {
  expect validate_with(:free_runs, 1, 45) succeeds
  expect validate_with(:free_runs, 1, 46) fails :bad_record(:free_runs, 1)
  expect validate_with(:free_runs, 1, 30) fails :bad_record(:free_runs, 0)
  expect validate_with(:free_runs, 3, each(101, u64.max_value())) fails :bad_record(:free_runs, 1)
}

test "two free runs can't overlap, even where one buffer or one worker's job ends" {
  var sketch = healthy()
  (sketch.blocks, sketch.free) = (1000, List.filled_by(70, i => (10 * i, 10 * i + 5)))
  index = each(1..70)
  sketch.free[index].0 -= 6
  volume = sketch.open()
  allowed = budget.divide(budget.minimum + each(0, 1024))
  expect naming_first_damage(volume, allowed, () => screen_all(volume, allowed)) fails :bad_record(
    :free_runs, index,
  )
}

test "a file has a known kind, and the root is a folder" {
  expect validate_with(:files, 8, 3 << 32) fails :bad_record(:files, 4)
  expect validate_with(:files, 0, 1 << 32) fails :bad_record(:files, 0)
}

test "owners have to be in order, and in use" {
  expect validate_with(:owners, 0, 0) succeeds
  expect validate_with(:owners, 2, each(2, 4, 5)) fails :bad_record(:owners, 2)
}

test "a label has a folder and a name that exist" {
  expect validate_with(:labels, 2, 5) fails :bad_record(:labels, 1)
  expect validate_with(:labels, 3, (20 << 8) + 1) succeeds
  expect validate_with(:labels, 3, each(0, (20 << 8) + 2)) fails :bad_record(:labels, 1)
}

test "screening passes exactly the volumes that are valid record by record" (
  seed: u32,
  section: Section,
  position: u16,
  word: u64,
  buffer_size: u8,
) {
  sketch = random_sketch(seed)
  var image = sketch.image()
  place = sketch.open().counts.place(section)
  if place.size() >= 8 {
    at = place.start + 8 * (Int(position) % (place.size() / 8))
    nearby = image.load_le64(at) +% (word % 5) -% 2
    image.store_le64(at, [word, nearby, (word % 4) << 32][seed % 3])
  }

  volume = open_image(image)
  is_valid = {
    plain_validate(volume, budget.divide(1 << 20))
    true
  } catch Damage(_) {
    false
  }

  allowed = budget.divide(budget.minimum + 100 * Int(buffer_size)).shared_by(3)
  passes = {
    screen_all(volume, allowed)
    true
  } catch Unsound(_) {
    false
  }

  expect passes == is_valid
}
