// A run list with half a word for each reference, for a window that's narrow enough and whose
// extents are short enough. It's never split, so it has room for all its region's references.
//
//   0    how many references it has, and above that a copy of the latest
//   1…   two in each word, lowest first. Each is its offset in the window << length_bits | length - 1

import ./halves
import ./span { Span }
import ./survey { LengthBits, Region }

const header_words = 1
const entry_bits = 32

// `start` is the number that offsets are counted from.
pub data Layout { start: Size, length_bits: LengthBits }

pub fn can_hold(region: Region) -> Bool {
  region.occupied.size() <= 1 << (entry_bits - region.length_bits)
}

pub fn words_for(references: Size) -> Size { header_words + references.ceil_div(2) }

pub fn count(table: [u64]) -> Size { Int(u32.wrap(table[0])) }

// Adds a reference that starts in the window. Returns false if it's too long or the list is full.
pub inline fn Layout.add(self, edit table: [u64], numbers: Span) -> Bool {
  (position, extra) = (count(table), numbers.size() - 1)
  if extra >> @length_bits != 0 or header_words + position / 2 == table.size { return false }
  entry = u32(((numbers.start - @start) << @length_bits) | extra)

  // Writing whole words means that nothing has to wait for the list's end to be fetched.
  table[header_words + position / 2] = if position % 2 == 0 {
    u64(entry)
  } else {
    (u64(entry) << entry_bits) | (table[0] >> entry_bits)
  }

  table[0] = (u64(entry) << entry_bits) | u64(u32(position + 1))
  true
}

inline fn entry_at(table: [u64], position: Size) -> u32 {
  halves.get(table[header_words..], position)
}

pub inline fn Layout.get(self, table: [u64], position: Size) -> Span {
  entry = Int(entry_at(table, position))
  start = @start + (entry >> @length_bits)
  Span { start, end: start + (entry & ((1 << @length_bits) - 1)) + 1 }
}

// The entries are sorted by moving them between two copies.
const entry_bytes = entry_bits / 8
pub const sorting_bytes_per_entry = 2 * entry_bytes

// Puts the entries in order of their starts, by a radix sort. The usual sorts would allocate.
pub fn Layout.finish(self, edit table: [u64], edit scratch: [u8]) {
  claim never allocates

  size = count(table) * entry_bytes
  edit copies = scratch[..2 * size]
  for position in 0..count(table) {
    copies.store_le32(position * entry_bytes, entry_at(table, position))
  }

  // A short list isn't worth many buckets.
  digit_bits = (count(table).bit_width() + 1).clamp(4, max_digit_bits)
  var from = 0
  for shift in Int(@length_bits)..entry_bits by digit_bits {
    if from == 0 {
      sort_by_digit(copies[..size], shift, digit_bits, edit copies[size..])
    } else {
      sort_by_digit(copies[size..], shift, digit_bits, edit copies[..size])
    }

    from = size - from
  }

  for position in 0..count(table) {
    entry = copies.load_le32(from + position * entry_bytes)
    halves.set(edit table[header_words..], position, entry)
  }
}

const max_digit_bits = 11

fn sort_by_digit(entries: [u8], shift: Int, digit_bits: Int, edit into: [u8]) {
  require 0 <= shift < entry_bits, 1 <= digit_bits <= max_digit_bits

  mask = (1 << digit_bits) - 1
  var places = [u32(0); 1 << max_digit_bits], total = u32(0)
  for at in 0..entries.size by entry_bytes {
    places[Int(entries.load_le32(at) >> shift) & mask] += entry_bytes
  }

  for edit place in places[..=mask] { (place, total) = (total, total + place) }
  for at in 0..entries.size by entry_bytes {
    entry = entries.load_le32(at)
    edit place = places[Int(entry >> shift) & mask]
    into.store_le32(place, entry)
    place += entry_bytes
  }
}
