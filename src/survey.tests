import sim
import system { FakeDisk }
import ./budget
import ./sketch { Sketch, healthy }

with Fs, Disk, FileInfo, FileControl = FakeDisk.new()

fn survey_of(sketch: Sketch, subject: Subject) -> Survey {
  var reader = Reader(16)
  take_survey(sketch.open(), subject, 4, edit reader)
}

fn region(references: Size, start: Size, end: Size) -> Region {
  Region { references, occupied: Span { start, end } }
}

test "an extent counts in the region where it starts" {
  survey = survey_of(healthy(), :blocks)
  expect survey.region_bits == 5
  expect survey.regions == [region(2, 0, 11), region(1, 40, 41), Region {}, Region {}]
}

test "each name of a file counts" {
  expect survey_of(healthy(), :files).regions == [region(1, 1, 2), region(3, 2, 4), Region {}]
}

test "a reference to a block or a file that doesn't exist is refused" {
  var sketch = healthy()
  sketch.extents[1].length = 60
  expect survey_of(sketch, :blocks) succeeds
  sketch.extents[1].length = 61
  expect survey_of(sketch, :blocks) fails :bad_record(:extents, 1)
  sketch.entries[3].target = 5
  expect survey_of(sketch, :files) fails :bad_record(:targets, 3)
}

test "the budget has a region's real size" {
  var regions = List<Region>()
  expect sim.bytes_allocated(() => regions.reserve_exact(64)) == 64 * budget.region_bytes
}
