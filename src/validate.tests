import system { FakeDisk }
import ./sketch { healthy, open_image }
import ./volume { Section }

with Fs, Disk, FileInfo, FileControl = FakeDisk.new()

// Validates the healthy volume, with one word of a section replaced.
fn validate_with(section: Section, position: Int, word: u64) {
  var image = healthy().image(), first = Reader(16), second = Reader(32)
  image.store_le64(healthy().open().counts.place(section).start + 8 * position, word)
  validate(open_image(image), edit first, edit second)
}

test "free runs have to be in order, and inside the volume" {
  expect validate_with(:free_runs, 1, 45) succeeds
  expect validate_with(:free_runs, 1, 46) fails :bad_record(:free_runs, 1)
  expect validate_with(:free_runs, 1, 30) fails :bad_record(:free_runs, 0)
  expect validate_with(:free_runs, 3, each(101, u64.max_value())) fails :bad_record(:free_runs, 1)
}

test "a file has a known kind, and the root is a folder" {
  expect validate_with(:files, 8, 3 << 32) fails :bad_record(:files, 4)
  expect validate_with(:files, 0, 1 << 32) fails :bad_record(:files, 0)
}

test "owners have to be in order, and in use" {
  expect validate_with(:owners, 0, 0) succeeds
  expect validate_with(:owners, 2, each(2, 4, 5)) fails :bad_record(:owners, 2)
}

test "a label has a folder and a name that exist" {
  expect validate_with(:labels, 2, 5) fails :bad_record(:labels, 1)
  expect validate_with(:labels, 3, (20 << 8) + 1) succeeds
  expect validate_with(:labels, 3, each(0, (20 << 8) + 2)) fails :bad_record(:labels, 1)
}
