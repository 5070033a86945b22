// Picks out the references that start among some numbers, with vector code.

import ./span { Span }
import ./survey { Subject }
import ./volume { word_bytes }

// The references from `first` to `first + extra`.
pub data Wanted { first: u64, extra: u64 }

pub fn Wanted.new(subject: Subject, numbers: Span) -> Wanted {
  require numbers.size() >= 1

  Wanted {
    first: u64(numbers.start) << subject.low_bits,
    extra: (u64(numbers.size() - 1) << subject.low_bits) | u64(subject.reach()),
  }
}

// A reference below the first wraps to a large number, so that one comparison tests both ends.
pub inline fn Wanted.has(self, reference: u64) -> Bool { reference -% @first <= @extra }

pub const group_bytes = 64 * word_bytes

// Returns a bit for each of 64 references, which is set if it's wanted.
pub inline fn Wanted.among(self, group: [u8]) -> u64 {
  require group.size == group_bytes

  var found = u64(0)
  for first in 0..64 by 8 {
    var eight = u8(0)
    for k in 0..8 {
      eight |= if @has(group.load_le64((first + k) * word_bytes)) { u8(1) << k } else { 0 }
    }

    found |= u64(eight) << first
  }

  found
}

// The same, for fewer than 64.
pub fn Wanted.among_few(self, references: [u8]) -> u64 {
  var found = u64(0)
  for k in 0..references.size / word_bytes {
    found |= u64(@has(references.load_le64(k * word_bytes))) << k
  }

  found
}

// Moves the wanted references to the front, in order, and returns how many bytes they take.
pub simd fn pick(edit references: [u8], wanted: Wanted) -> Size {
  claim never allocates

  var at: Size = 0, kept: Size = 0
  while at + group_bytes <= references.size {
    var found = wanted.among(references[at..at + group_bytes])
    var to = kept
    kept += found.count_ones() * word_bytes
    if kept == at + group_bytes { found = 0 }  // They're all wanted, and all in place.

    // Moving eight at a time saves guessing how many there are. Any extra ones land past `kept`.
    while found != 0 {
      for k in 0..8 {
        from = at + (found.trailing_zeros() & 63) * word_bytes
        references.store_le64(to + k * word_bytes, references.load_le64(from))
        found &= found -% 1
      }

      to += 8 * word_bytes
    }

    at += group_bytes
  }

  while at + word_bytes <= references.size {
    reference = references.load_le64(at)
    references.store_le64(kept, reference)
    kept += Int(wanted.has(reference)) * word_bytes
    at += word_bytes
  }

  kept
}

test "the wanted references are kept, in order" (numbers: List<u8>, start: u8, size: u8) {
  span = Span { start: Int(start), end: Int(start) + 1 + size }
  extents = numbers.repeat(9).map(number => u64(number) * 0x1_0100 + 255)
  var references = List<u8>()
  references.put_le64s(extents, extent => extent)
  kept = pick(edit references, Wanted(:blocks, span))
  expect references[..kept].load_le64s(extent => extent)
    == extents.filter(extent => span.has(Int(extent >> 16)))
}
