import sim
import system { FakeDisk }
import ./budget
import ./buffers { Buffers, Pool }
import ./random_sketches { random_sketch }
import ./sketch { Entry, Sketch, healthy }

with Fs, Disk, FileInfo, FileControl = FakeDisk.new(), Buffers = Pool(3, 48, 16)

fn survey_of(sketch: Sketch, subject: Subject) -> Survey {
  volume = sketch.open()
  take_survey(Crew(volume, each(1, 3)), subject, 4, 4)
}

fn region(references: Size, start: Size, end: Size, bits: u8 = 0) -> Region {
  Region { references, occupied: Span { start, end }, length_bits: bits }
}

test "an extent counts in the region where it starts" {
  survey = survey_of(healthy(), :blocks)
  expect survey.region_bits == 5
  expect survey.regions == [region(2, 0, 11, 5), region(1, 40, 41, 3), Region {}, Region {}]
}

test "each name of a file counts" {
  expect survey_of(healthy(), :files).regions == [region(1, 1, 2), region(3, 2, 4), Region {}]
}

test "a reference to a block or a file that doesn't exist is refused" {
  var sketch = healthy()
  sketch.extents[1].length = 60
  expect survey_of(sketch, :blocks) succeeds
  sketch.extents[1].length = 61
  expect survey_of(sketch, :blocks) fails :bad_record(:extents, 1)
  sketch.entries[3].target = 5
  expect survey_of(sketch, :files) fails :bad_record(:targets, 3)
}

test "the first impossible reference is the one that's named, whichever worker finds it" {
  var sketch = healthy()
  for index in [1, 2, 3] { sketch.entries[index].target = 5 }
  expect survey_of(sketch, :files) fails :bad_record(:targets, 1)
}

test "each reference is counted in its region, and starts among its zone's numbers" (
  seed: u32,
  size: u8,
) {
  sketch = random_sketch(seed)
  volume = sketch.open()
  survey = take_survey(Crew(volume, 1 + size % 3), :blocks, 1 + Int(size), 1 + size % 40)
  starts = sketch.extents.map(extent => extent.start)
  for index, found in survey.regions {
    own = sketch.extents.filter(extent => extent.start >> survey.region_bits == index)
    own_starts = own.map(extent => extent.start)
    var expected = region(own.size, own_starts.min() else 0, (own_starts.max() else -1) + 1)
    for extent in own {
      expected.length_bits = max(expected.length_bits, u8((extent.length - 1).bit_width()))
      expected.ragged += u32((extent.start | extent.length) % (1 << survey.grain) != 0)
    }

    expect found == expected
  }

  var end = 0
  for zone in 0..survey.zones.size {
    records = survey.zone_records(zone)
    expect records.start == end
    expect starts[end..records.end].all(start => survey.zone_numbers(zone).has(start))
    end = records.end
  }

  expect end == starts.size
}

test "targets are counted alike, whether or not their neighbors are in the same region" {
  var sketch = healthy()
  sketch.files.grow_to(1000, sketch.files[4])
  targets = List.filled_by(900, i => if i < 700 { 100 + i } else { i * 37 % 1000 })
  sketch.entries = targets.map(target => Entry { folder: 0, name: "x", target })
  volume = sketch.open()
  with Buffers = Pool(1, 8192, 16) {
    for index, found in take_survey(Crew(volume, 1), :files, 2, 1).regions {
      own = targets.filter(target => target / 512 == index).sorted()
      expect found == region(own.size, own[0], own[own.size - 1] + 1)
    }
  }
}

test "the budget has the real sizes of a region and a zone" {
  var regions = List<Region>(), zones = List<Zone>()
  expect sim.bytes_allocated(() => regions.reserve_exact(64)) == 64 * budget.region_bytes
  expect sim.bytes_allocated(() => zones.reserve_exact(64)) == 64 * budget.zone_bytes
}
