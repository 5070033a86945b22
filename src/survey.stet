// Finds where references are dense, by counting them in regions of equal size.

import ./reader { Reader }
import ./span { Span }
import ./volume { Counts, Damage, Section, Volume, extent_blocks, length_bits }

// The two sets of numbers that are checked. Each has a section with a word for each reference. The
// word has the number above its low bits, and an extent's number is that of its first block.
pub table Subject | noun: Str | references: Section | low_bits: Int {
  blocks          | "block"   | :extents            | length_bits
  files           | "file"    | :targets            | 0
}

pub fn Subject.total(self, counts: Counts) -> Size {
  match self {
    :blocks => counts.blocks
    :files => counts.files
  }
}

pub fn Subject.number(self, reference: u64) -> u64 { reference >> @low_bits }

// Returns all the numbers that a reference claims or names.
pub fn Subject.parse(self, counts: Counts, index: Int, reference: u64) -> Span {
  match self {
    :blocks => {
      blocks = extent_blocks(reference)
      if blocks.end > counts.blocks { fail Damage.bad_record(:extents, index) }
      blocks
    }
    :files => {
      file = counts.parse_file_number(:targets, index, reference)
      Span { start: file, end: file + 1 }
    }
  }
}

// `occupied` reaches from the lowest number that's referred to, to the highest.
pub data Region { references: Size = 0, occupied: Span = Span { start: 0, end: 0 } }

pub type RegionBits = Int where 0 <= it <= 48

// Region i has the numbers that are i when their lowest `region_bits` bits are dropped.
pub type Survey {
  pub readonly subject: Subject,
  pub readonly total: Size,
  pub readonly region_bits: RegionBits,
  pub readonly regions: List<Region>,
}
  // The last number has a region.
  claim (@total - 1) >> @region_bits < @regions.size

// Returns a survey with no references yet, whose regions are as small as their count allows.
pub fn Survey.new(subject: Subject, total: Size, max_regions: Size) -> Survey {
  require 1 <= total <= 1 << 48, max_regions >= 1
  claim result.regions.size <= max_regions

  var region_bits = 0
  while (total - 1) >> region_bits >= max_regions { region_bits += 1 }
  count = ((total - 1) >> region_bits) + 1
  Survey { subject, total, region_bits, regions: List.filled(count, Region {}) }
}

pub fn Survey.add(edit self, number: Size) {
  claim never allocates

  edit region = @regions[number >> @region_bits]
  start = if region.references == 0 { number } else { min(region.occupied.start, number) }
  region.occupied = Span { start, end: max(region.occupied.end, number + 1) }
  region.references += 1
}

pub fn take_survey(
  volume: Volume,
  subject: Subject,
  max_regions: Size,
  edit reader: Reader,
) -> Survey {
  claim if succeeds { result.regions.size <= max_regions }

  var survey = Survey(subject, subject.total(volume.counts), max_regions)
  reader.scan(volume, subject.references, (index, reference) => {
    survey.add(subject.parse(volume.counts, index, reference).start)
  })

  survey
}
