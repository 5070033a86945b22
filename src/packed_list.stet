// A run list with half a word for each reference, for a window that's narrow enough and whose
// extents are short enough. It's never split, so it has room for all its region's references.
//
//   0    how many references it has, and above that a copy of the latest
//   1…   two in each word, lowest first. Each is its offset in the window << length_bits | length - 1

import ./halves
import ./span { Span }
import ./survey { LengthBits, Region }

part proofs/packed_list

const header_words = 1
const entry_bits = 32

// `start` is the number that offsets are counted from.
pub data Layout { start: Size, length_bits: LengthBits }

pub fn can_hold(region: Region) -> Bool {
  region.occupied.size() <= 1 << (entry_bits - region.length_bits)
}

pub fn words_for(references: Size) -> Size { header_words + references.ceil_div(2) }

pub fn count(table: [u64]) -> Size { Int(u32.wrap(table[0])) }

spec fn fits(table: [u64]) -> Bool {
  table.size >= header_words and table[0] & 0xffff_ffff <= 2 * (table.size - header_words)
}

spec fn entries_of(table: [u64]) -> [u64] {
  require fits(table)

  halves.all(table[header_words..])[..table[0] & 0xffff_ffff]
}

// Whether a table can still be added to, which takes the copy of its latest entry.
spec fn is_filling(table: [u64]) -> Bool {
  fits(table) and (entries_of(table).size % 2 == 0 or entries_of(table).last() == table[0] >> 32)
}

pub proof fn starts_empty(table: [u64]) {
  require table.size >= header_words, table[0] == 0
  claim is_filling(table) and entries_of(table).is_empty()
}

// Whether an entry stands for a reference.
spec fn Layout.means(self, entry: u64, numbers: Span) -> Bool {
  numbers.start == @start + (entry >> @length_bits)
    and numbers.end == numbers.start + entry % (1 << @length_bits) + 1
}

// Adds a reference that starts in the window. Returns false if it's too long or the list is full.
pub inline fn Layout.add(self, edit table: [u64], numbers: Span) -> Bool {
  claim if is_filling(old table) {
    is_filling(table)
      and if result {
        entries_of(table).size == entries_of(old table).size + 1
          and entries_of(old table).is_prefix_of(entries_of(table))
          and @means(entries_of(table)[entries_of(old table).size], numbers)
      } else {
        table == old table
      }
  }

  claim if is_filling(old table) and 1 <= numbers.end - numbers.start <= 1 << @length_bits {
    result == (entries_of(old table).size < 2 * (table.size - header_words))
  }

  (position, extra) = (count(table), numbers.size() - 1)
  if extra >> @length_bits != 0 or header_words + position / 2 == table.size { return false }
  entry = u32(((numbers.start - @start) << @length_bits) | extra)
  prove @means(entry, numbers)

  // Writing whole words means that nothing has to wait for the list's end to be fetched.
  table[header_words + position / 2] = if position % 2 == 0 {
    u64(entry)
  } else {
    (u64(entry) << entry_bits) | (table[0] >> entry_bits)
  }

  table[0] = (u64(entry) << entry_bits) | u64(u32(position + 1))
  true
}

inline fn entry_at(table: [u64], position: Size) -> u32 {
  halves.get(table[header_words..], position)
}

pub inline fn Layout.get(self, table: [u64], position: Size) -> Span {
  claim if fits(table) and position < entries_of(table).size {
    @means(entries_of(table)[position], result)
  }

  entry = Int(entry_at(table, position))
  start = @start + (entry >> @length_bits)
  Span { start, end: start + (entry & ((1 << @length_bits) - 1)) + 1 }
}

// The entries are sorted by moving them between two copies.
const entry_bytes = entry_bits / 8
pub const sorting_bytes_per_entry = 2 * entry_bytes

spec fn entries_in(bytes: [u8]) -> [u64] {
  opaque

  claim result.size == bytes.size / entry_bytes
  claim every i in 0..result.size { result[i] == bytes.load_le32(i * entry_bytes) }

  range_list(0, bytes.size / entry_bytes).map(i => u64(bytes.load_le32(i * entry_bytes)))
}

inline fn store_entry(edit bytes: [u8], at: Int, entry: u32) {
  require 0 <= at <= bytes.size - entry_bytes
  claim if at % entry_bytes == 0 {
    entries_in(bytes) == entries_in(old bytes).with_item_at(at / entry_bytes, entry)
  }

  bytes.store_le32(at, entry)
}

// Puts the entries in order of their starts, by a radix sort. The usual sorts would allocate.
pub fn Layout.finish(self, edit table: [u64], edit scratch: [u8]) {
  claim never allocates
  claim if fits(old table) {
    fits(table)
      and is_permutation(entries_of(table), entries_of(old table))
      and is_ordered(entries_of(table), @length_bits, entry_bits)
  }

  size = count(table) * entry_bytes
  edit copies = scratch[..2 * size]
  for position in 0..count(table) {
    invariant every i in 0..position {
      entries_in(copies[..size])[i] == halves.all(table[header_words..]).get(i)
    }

    store_entry(edit copies[..size], position * entry_bytes, entry_at(table, position))
  }

  // A short list isn't worth many buckets.
  digit_bits = (count(table).bit_width() + 1).clamp(4, max_digit_bits)
  spec unsorted = entries_in(copies[..size])
  prove if fits(table) { unsorted == entries_of(table) }
  var from = 0, shift = Int(@length_bits)
  while shift < entry_bits {
    invariant (from == 0 or from == size) and @length_bits <= shift <= entry_bits + max_digit_bits
    invariant is_permutation(entries_in(copies[from..from + size]), unsorted)

    // They're in order of the digits so far, and each later digit keeps that order among its ties.
    invariant is_ordered(entries_in(copies[from..from + size]), @length_bits, shift)

    if from == 0 {
      sort_by_digit(copies[..size], shift, digit_bits, edit copies[size..])
    } else {
      sort_by_digit(copies[size..], shift, digit_bits, edit copies[..size])
    }

    (from, shift) = (size - from, shift + digit_bits)
  }

  spec sorted = entries_in(copies[from..from + size])
  for position in 0..count(table) {
    invariant table[0] == (old table)[0]
    invariant every i in 0..position { halves.all(table[header_words..]).get(i) == sorted[i] }

    entry = copies.load_le32(from + position * entry_bytes)
    halves.set(edit table[header_words..], position, entry)
  }

  prove if fits(table) { entries_of(table) == sorted }
  proof all_bits_are_ordered(sorted, @length_bits, shift)
}

// Whether the entries are in order of their bits from `low` up to `high`.
spec fn is_ordered(entries: [u64], low: Int, high: Int) -> Bool {
  require 0 <= low <= high < 64

  every j in 0..entries.size {
    every i in 0..j {
      bits_of(entries[i], low, high) <= bits_of(entries[j], low, high)
    }
  }
}

spec fn bits_of(entry: u64, low: Int, high: Int) -> u64 {
  opaque

  require 0 <= low <= high < 64
  claim result < 1 << (high - low)

  (entry & ((u64(1) << high) - 1)) >> low
}

const max_digit_bits = 11

fn sort_by_digit(entries: [u8], shift: Int, digit_bits: Int, edit into: [u8]) {
  require 0 <= shift < entry_bits, 1 <= digit_bits <= max_digit_bits
  require into.size == entries.size
  claim is_permutation(entries_in(into), entries_in(entries))
  claim every low in 0..=shift {
    if is_ordered(entries_in(entries), low, shift) {
      is_ordered(entries_in(into), low, shift + digit_bits)
    }
  }

  spec (all, digit) = (entries_in(entries), Digit { shift, bits: digit_bits })
  mask = (1 << digit_bits) - 1
  var places = [u32(0); 1 << max_digit_bits], total = u32(0)
  for position in 0..entries.size / entry_bytes {
    invariant every value in 0..=mask {
      places[value] == entry_bytes * digit.bucket(all[..position], value).size
    }

    entry = entries.load_le32(position * entry_bytes)
    proof one_more(digit, all, position)
    prove digit.of(all[position]) == Int(entry >> shift) & mask
    places[Int(entry >> shift) & mask] += entry_bytes
  }

  for value in 0..mask + 1 {
    invariant total == entry_bytes * digit.below(all, value)
    invariant every other in 0..=mask {
      places[other]
        == entry_bytes
          * if other < value { digit.below(all, other) } else { digit.bucket(all, other).size }
    }

    proof next_bucket(digit, all, value)
    (places[value], total) = (total, total + places[value])
  }

  for position in 0..entries.size / entry_bytes {
    invariant every value in 0..=mask {
      places[value]
        == entry_bytes * (digit.below(all, value) + digit.bucket(all[..position], value).size)
    }

    entry = entries.load_le32(position * entry_bytes)
    spec before = entries_in(into)
    proof one_more(digit, all, position)
    prove digit.of(all[position]) == Int(entry >> shift) & mask
    edit place = places[Int(entry >> shift) & mask]
    store_entry(edit into, place, entry)
    place += entry_bytes
    proof deal_one(digit, all, position, before, entries_in(into))
  }

  proof buckets_have_all(digit, all, entries_in(into), mask + 1)
  prove every low in 0..=shift {
    if is_ordered(all, low, shift) { is_ordered(entries_in(into), low, shift + digit_bits) }
  } by {
    buckets_are_ordered(digit, all, entries_in(into), low, mask + 1)
  }
}
