// A Bloom filter that rules out nearly all the references that don't mention some faults.
//
// Each region is divided into cells as long as its longest reference, so a fault marks only the few
// cells where a reference to it could start. A cell has two bits, and the first is quick to find.

import ./fault { PackedFault }
import ./span { Span }
import ./survey { Region, RegionBits, Survey }
import ./volume { word_bytes }

pub type Sieve { survey: read Survey, words: List<u64> }  // With no words, it rules nothing out.

// More words than this for each fault would rule out little more, and be slower to look in.
const words_per_fault = 4

pub fn Sieve.new(survey: Survey, faults: [PackedFault], max_bytes: Size) -> Sieve {
  claim result.words.size * word_bytes <= max_bytes

  room = min(max_bytes / word_bytes, 2 * words_per_fault * faults.size)
  size = if room == 0 { 0 } else { 1 << (room.bit_width() - 1) }
  var sieve = Sieve { survey, words: List.filled(size, u64(0)) }
  var bits_left = 64 * size
  for fault in faults {
    if fault.unpacked().least_mentions() == 0 { continue }
    each_row_of_cells(survey, fault.numbers(), cells => {
      bits_left -= cells.size()
      if bits_left >= 0 {
        for cell in cells.start..cells.end { sieve.mark(u64(cell)) }
      }
    })

    if bits_left < 0 { return Sieve { survey, words: [] } }
  }

  sieve
}

// Visits the cells of each region in which a reference that reaches `numbers` could start.
inline fn each_row_of_cells(survey: Survey, numbers: Span, visit: fn(Span)) {
  earliest = max(numbers.start - survey.subject.reach(), 0)
  for region in survey.regions[
    earliest >> survey.region_bits..=(numbers.end - 1) >> survey.region_bits
  ] {
    starts = region.occupied.overlap(Span {
      ..numbers,
      start: max(numbers.start - ((1 << region.length_bits) - 1), 0),
    })

    cell_bits = region.length_bits
    if starts.size() > 0 {
      visit(Span { start: starts.start >> cell_bits, end: ((starts.end - 1) >> cell_bits) + 1 })
    }
  }
}

fn scattered(cell: u64) -> u64 { (cell *% 0x9e37_79b9_7f4a_7c15) >> 32 }

inline fn word_of(words: [u64], bit: u64) -> Size { Int(bit >> 6) & (words.size - 1) }

fn Sieve.mark(edit self, cell: u64) {
  for bit in [cell, scattered(cell)] { @words[word_of(@words, bit)] |= u64(1) << Int(bit & 63) }
}

// `chosen` has a bit for some of up to 64 references. This returns it without most of those that
// mention none of the faults.
pub simd fn Sieve.sift(self, references: [u8], chosen: u64) -> u64 {
  claim never allocates

  words = @words[..]
  regions = @survey.regions[..]
  if words.is_empty() { return chosen }
  (low_bits, region_bits) = (@survey.subject.low_bits & 63, @survey.region_bits)
  likely = if references.size == 64 * word_bytes and chosen.count_ones() >= min_dense {
    chosen & @first_bits(references)
  } else {
    with_bit(chosen, words, position => {
      cell_of(regions, region_bits, references.load_le64(position * word_bytes) >> low_bits)
    })
  }

  with_bit(likely, words, position => {
    scattered(
      cell_of(regions, region_bits, references.load_le64(position * word_bytes) >> low_bits)
    )
  })
}

// With this many chosen, it's quicker to look up all 64.
const min_dense = 24

// Returns the first bit of each of 64 references' cells. Only the two lookups go one at a time.
simd fn Sieve.first_bits(self, group: [u8]) -> u64 {
  require group.size == 64 * word_bytes

  words = @words[..]
  regions = @survey.regions[..]
  (low_bits, region_bits) = (@survey.subject.low_bits & 63, @survey.region_bits)
  (last_region, word_mask) = (u64(regions.size - 1), u64(words.size - 1))
  var numbers = [u64(0); 64], places = [u64(0); 64], found = [u64(0); 64], bits = u64(0)
  for first in 0..64 by 8 {
    for k in 0..8 {
      numbers[first + k] = group.load_le64((first + k) * word_bytes) >> low_bits
    }

    for k in 0..8 {
      places[first + k] = min(numbers[first + k] >> region_bits, last_region)
    }
  }

  for k in 0..64 { found[k] = u64(regions[places[k]].length_bits) }
  for first in 0..64 by 8 {
    for k in 0..8 { numbers[first + k] >>= Int(found[first + k] & 63) }
    for k in 0..8 { places[first + k] = (numbers[first + k] >> 6) & word_mask }
  }

  for k in 0..64 { found[k] = words[places[k]] }
  for first in 0..64 by 8 {
    var eight = u8(0)
    for k in 0..8 {
      eight |= if (found[first + k] >> Int(numbers[first + k] & 63)) & 1 == 1 {
        u8(1) << k
      } else {
        0
      }
    }

    bits |= u64(eight) << first
  }

  bits
}

// Returns those of the chosen positions whose bit in the sieve is set.
inline fn with_bit(chosen: u64, words: [u64], bit_for: fn(Int) -> u64) -> u64 {
  var left = chosen, passed = u64(0)
  while left != 0 {
    position = left.trailing_zeros() & 63
    left &= left - 1
    passed |= bit_at(words, bit_for(position)) << position
  }

  passed
}

inline fn bit_at(words: [u64], bit: u64) -> u64 {
  (words[word_of(words, bit)] >> Int(bit & 63)) & 1
}

inline fn cell_of(regions: [Region], region_bits: RegionBits, number: u64) -> u64 {
  number >> regions[number >> region_bits].length_bits
}
