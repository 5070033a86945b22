// A Bloom filter that rules out nearly all the references that don't mention some faults.
//
// Each region is divided into cells as long as its longest reference, so a fault marks only the few
// cells where a reference to it could start. A cell has two bits, and the first is quick to find.

import ./fault { PackedFault, end_of, start_of }
import ./scatter { scattered }
import ./span { Span }
import ./survey { Region, RegionBits, Survey }
import ./volume { word_bytes, words_in }

pub type Sieve { survey: read Survey, words: List<u64> }  // With no words, it rules nothing out.

// More words than this for each fault would rule out little more, and be slower to look in.
const words_per_fault = 4

// Whether a reference is sure to get through.
spec fn passes(survey: Survey, words: [u64], reference: u64) -> Bool {
  words.is_empty() or is_marked(words, cell_for(survey, reference))
}

spec fn cell_for(survey: Survey, reference: u64) -> u64 {
  number = survey.subject.number(reference)
  region = survey.regions.get(number >> survey.region_bits) else return 0
  number >> region.length_bits
}

spec fn is_set(words: [u64], bit: u64) -> Bool {
  has_bit(words.get(Int(bit >> 6) & (words.size - 1)) else 0, bit & 63)
}

spec fn is_marked(words: [u64], cell: u64) -> Bool {
  is_set(words, cell) and is_set(words, scattered(cell))
}

spec fn keeps_marks(before: [u64], after: [u64]) -> Bool {
  after.size == before.size and every bit: u64 { not is_set(before, bit) or is_set(after, bit) }
}

// Whether a reference that the survey has seen has any of the numbers from `start` up to `end`.
spec fn reaches(survey: Survey, reference: u64, start: Int, end: Int) -> Bool {
  number = survey.subject.number(reference)
  survey.allows(reference)
    and number < end
    and start <= number + (reference & u64(survey.subject.reach()))
}

// A leak has no mentions to look for, and nor does a file with no names.
fn is_mentioned(fault: PackedFault) -> Bool { fault.unpacked().least_mentions() > 0 }

pub fn Sieve.new(survey: Survey, faults: [PackedFault], max_bytes: Size) -> Sieve {
  claim result.words.size * word_bytes <= max_bytes
  claim identical(result.survey, survey)
  claim every fault in faults, reference: u64 {
    if reaches(survey, reference, start_of(fault), end_of(fault)) and is_mentioned(fault) {
      passes(survey, result.words, reference)
    }
  }

  room = min(max_bytes / word_bytes, 2 * words_per_fault * faults.size)
  size = if room == 0 { 0 } else { 1 << (room.bit_width() - 1) }
  var words = List.filled(size, u64(0)), bits_left = 64 * size
  for at, fault in faults {
    invariant every i in 0..at, reference: u64 {
      if reaches(survey, reference, start_of(faults[i]), end_of(faults[i]))
          and is_mentioned(faults[i]) {
        is_marked(words, cell_for(survey, reference))
      }
    }

    if is_mentioned(fault)
        and not mark_around(edit words, survey, fault.numbers(), edit bits_left) {
      return Sieve { survey, words: [] }
    }
  }

  Sieve { survey, words }
}

// Marks the cells in which a reference that reaches `numbers` could start. Returns false if there
// are more of those than `bits_left`.
fn mark_around(edit words: [u64], survey: Survey, numbers: Span, edit bits_left: Int) -> Bool {
  claim keeps_marks(old words, words)
  claim every reference: u64 {
    if result and reaches(survey, reference, numbers.start, numbers.end) {
      is_marked(words, cell_for(survey, reference))
    }
  }

  first = max(numbers.start - survey.subject.reach(), 0) >> survey.region_bits
  last = (numbers.end - 1) >> survey.region_bits

  for index in first..last + 1 {
    invariant every reference: u64 {
      if reaches(survey, reference, numbers.start, numbers.end)
          and survey.subject.number(reference) >> survey.region_bits < index {
        is_marked(words, cell_for(survey, reference))
      }
    }

    cells = cells_near(survey.regions[index], numbers)

    bits_left -= cells.size()
    if bits_left < 0 { return false }
    mark_cells(edit words, cells)
  }

  true
}

fn cells_near(region: Region, numbers: Span) -> Span {
  claim every number: u64, extra: u64 {
    if region.allows(number, extra) and numbers.start <= number + extra and number < numbers.end {
      result.start <= number >> region.length_bits < result.end
    }
  }

  cell_bits = region.length_bits
  starts = region.occupied.overlap(Span {
    ..numbers,
    start: max(numbers.start - ((1 << cell_bits) - 1), 0),
  })

  if starts.size() == 0 { return Span { start: 0, end: 0 } }
  Span { start: starts.start >> cell_bits, end: ((starts.end - 1) >> cell_bits) + 1 }
}

fn mark_cells(edit words: [u64], cells: Span) {
  claim keeps_marks(old words, words)
  claim every cell: u64 {
    if cells.start <= cell < cells.end { is_marked(words, cell) }
  }

  for next in cells.start..cells.end {
    set_bit(edit words, u64(next))
    set_bit(edit words, scattered(u64(next)))
  }
}

inline fn set_bit(edit words: [u64], bit: u64) {
  claim keeps_marks(old words, words) and is_set(words, bit)

  words[word_of(words, bit)] |= u64(1) << Int(bit & 63)
}

inline fn word_of(words: [u64], bit: u64) -> Size { Int(bit >> 6) & (words.size - 1) }

// `chosen` has a bit for some of up to 64 references. This returns it without most of those that
// mention none of the faults.
pub simd fn Sieve.sift(self, references: [u8], chosen: u64) -> u64 {
  claim never allocates
  claim every k in 0..min(words_in(references).size, 64) {
    if has_bit(chosen, k)
        and passes(@survey, @words, words_in(references)[k])
        and @survey.allows(words_in(references)[k]) {
      has_bit(result, k)
    }
  }

  words = @words[..]
  regions = @survey.regions[..]
  if words.is_empty() { return chosen }
  (low_bits, region_bits) = (@survey.subject.low_bits & 63, @survey.region_bits)
  likely = if references.size == 64 * word_bytes and chosen.count_ones() >= min_dense {
    chosen & @first_bits(references)
  } else {
    with_bit(chosen, words, position => {
      cell_of(regions, region_bits, references.load_le64(position * word_bytes) >> low_bits)
    })
  }

  with_bit(likely, words, position => {
    scattered(
      cell_of(regions, region_bits, references.load_le64(position * word_bytes) >> low_bits)
    )
  })
}

// With this many chosen, it's quicker to look up all 64.
const min_dense = 24

// Returns the first bit of each of 64 references' cells. Only the two lookups go one at a time.
simd fn Sieve.first_bits(self, group: [u8]) -> u64 {
  require group.size == 64 * word_bytes
  claim every k in 0..64 {
    if @survey.allows(words_in(group)[k]) {
      has_bit(result, k) == is_set(@words, cell_for(@survey, words_in(group)[k]))
    }
  }

  words = @words[..]
  regions = @survey.regions[..]
  (low_bits, region_bits) = (@survey.subject.low_bits & 63, @survey.region_bits)
  (last_region, word_mask) = (u64(regions.size - 1), u64(words.size - 1))
  var numbers = [u64(0); 64], places = [u64(0); 64], found = [u64(0); 64]
  for first in 0..64 by 8 {
    invariant every j in 0..first {
      numbers[j] == words_in(group)[j] >> low_bits
        and places[j] == min(numbers[j] >> region_bits, last_region)
    }

    for k in 0..8 {
      numbers[first + k] = group.load_le64((first + k) * word_bytes) >> low_bits
    }

    for k in 0..8 {
      places[first + k] = min(numbers[first + k] >> region_bits, last_region)
    }
  }

  for k in 0..64 {
    invariant every j in 0..k {
      regions.get(Int(places[j])) is some(region) and found[j] == region.length_bits
    }

    found[k] = u64(regions[places[k]].length_bits)
  }

  to_cells(edit numbers, found, word_mask, edit places)
  prove every k in 0..64 {
    if @survey.allows(words_in(group)[k]) { numbers[k] == cell_for(@survey, words_in(group)[k]) }
  }

  for k in 0..64 { found[k] = words[places[k]] }

  bit_of_each(found, numbers)
}

// Turns numbers into their cells, and finds which word each cell's first bit is in.
inline fn to_cells(
  edit numbers: [u64; 64],
  cell_bits: [u64; 64],
  word_mask: u64,
  edit places: [u64; 64],
) {
  claim every k in 0..64 {
    numbers[k] == (old numbers)[k] >> (cell_bits[k] & 63)
      and places[k] == (numbers[k] >> 6) & word_mask
  }

  for first in 0..64 by 8 {
    invariant every j in 0..64 {
      if j < first {
        numbers[j] == (old numbers)[j] >> (cell_bits[j] & 63)
          and places[j] == (numbers[j] >> 6) & word_mask
      } else {
        numbers[j] == (old numbers)[j]
      }
    }

    for k in 0..8 { numbers[first + k] >>= Int(cell_bits[first + k] & 63) }
    for k in 0..8 { places[first + k] = (numbers[first + k] >> 6) & word_mask }
  }
}

inline fn bit_of_each(words: [u64; 64], positions: [u64; 64]) -> u64 {
  claim every k in 0..64 { has_bit(result, k) == has_bit(words[k], positions[k] & 63) }

  var bits = u64(0)
  for first in 0..64 by 8 {
    invariant every j in 0..64 {
      has_bit(bits, j) == (j < first and has_bit(words[j], positions[j] & 63))
    }

    var eight = u8(0)
    for k in 0..8 {
      invariant every j in 0..64 {
        has_bit(eight, j) == (j < k and has_bit(words[first + j], positions[first + j] & 63))
      }

      eight |= if (words[first + k] >> Int(positions[first + k] & 63)) & 1 == 1 {
        u8(1) << k
      } else {
        0
      }
    }

    bits |= u64(eight) << first
  }

  bits
}

// Returns those of the chosen positions whose bit in the sieve is set.
inline fn with_bit(chosen: u64, words: [u64], bit_for: fn(Int) -> u64) -> u64 {
  claim every k in 0..64 {
    has_bit(result, k) == (has_bit(chosen, k) and is_set(words, bit_for(k)))
  }

  var left = chosen, passed = u64(0)
  spec var from = 0
  while left != 0 {
    invariant 0 <= from <= 64
    invariant every k in 0..64 { has_bit(left, k) == (k >= from and has_bit(chosen, k)) }
    invariant every k in 0..64 {
      has_bit(passed, k) == (k < from and has_bit(chosen, k) and is_set(words, bit_for(k)))
    }

    position = left.trailing_zeros() & 63
    left &= left - 1
    spec from = position + 1
    passed |= bit_at(words, bit_for(position)) << position
  }

  passed
}

inline fn bit_at(words: [u64], bit: u64) -> u64 {
  claim result == u64(is_set(words, bit))

  (words[word_of(words, bit)] >> Int(bit & 63)) & 1
}

inline fn cell_of(regions: [Region], region_bits: RegionBits, number: u64) -> u64 {
  number >> regions[number >> region_bits].length_bits
}
