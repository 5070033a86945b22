// A run list with half a word for each reference, for a window that's narrow enough and whose
// extents are short enough. It's never split, so it has room for all its region's references.
//
//   0    how many references it has
//   1…   two in each word, lowest first. Each is its offset in the window << length_bits | length - 1

import sorted
import ./span { Span }
import ./survey { Region }

const header_words = 1
const entry_bits = 32

pub type LengthBits = u8 where it <= 16

// `start` is the number that offsets are counted from.
pub data Layout { start: Size, length_bits: LengthBits }

// Returns the bits that a region's lengths need, or none if its references can't be packed.
pub fn length_bits_for(region: Region) -> LengthBits? {
  length_bits = region.lengths.bit_width()
  if max(region.occupied.size() - 1, 0).bit_width() + length_bits > entry_bits { return none }
  u8(length_bits)
}

pub fn words_for(references: Size) -> Size { header_words + references.ceil_div(2) }

pub fn count(table: [u64]) -> Size { Int(table[0]) }

// Adds a reference that starts in the window. Returns false if it's too long or the list is full.
pub inline fn Layout.add(self, edit table: [u64], numbers: Span) -> Bool {
  (position, extra) = (count(table), numbers.size() - 1)
  if extra >> @length_bits != 0 or header_words + position / 2 == table.size { return false }
  entry = u32(((numbers.start - @start) << @length_bits) | extra)
  table[header_words + position / 2] |= u64(entry) << shift_of(position)
  table[0] += 1
  true
}

inline fn shift_of(position: Size) -> Int { entry_bits * (position % 2) }

inline fn entry_at(table: [u64], position: Size) -> u32 {
  u32.wrap(table[header_words + position / 2] >> shift_of(position))
}

pub inline fn Layout.get(self, table: [u64], position: Size) -> Span {
  entry = Int(entry_at(table, position))
  start = @start + (entry >> @length_bits)
  Span { start, end: start + (entry & ((1 << @length_bits) - 1)) + 1 }
}

// The entries are sorted by moving them between two copies.
pub const sorting_bytes_per_entry = 2 * entry_bits / 8

const digit_bits = 11
const min_radix_entries = 200

// Puts the entries in order of their starts. The usual sorts are slower, or need more memory.
pub fn Layout.finish(self, edit table: [u64]) {
  var entries = List.filled_by(count(table), position => entry_at(table, position))
  if entries.size < min_radix_entries {
    sorted.sort_unstable(edit entries, (a, b) => a < b)
  } else {
    var spare = List.filled(entries.size, u32(0))
    for shift in Int(@length_bits)..entry_bits by digit_bits {
      sort_by_digit(entries, shift, edit spare)
      swap(edit entries, edit spare)
    }
  }

  table[header_words..].fill(0)
  for position, entry in entries {
    table[header_words + position / 2] |= u64(entry) << shift_of(position)
  }
}

fn sort_by_digit(entries: [u32], shift: Int, edit into: [u32]) {
  require 0 <= shift < entry_bits

  var places = [u32(0); 1 << digit_bits], total = u32(0)
  for entry in entries { places[(entry >> shift) % (1 << digit_bits)] += 1 }
  for edit place in places { (place, total) = (total, total + place) }
  for entry in entries {
    edit place = places[(entry >> shift) % (1 << digit_bits)]
    into[place] = entry
    place += 1
  }
}
