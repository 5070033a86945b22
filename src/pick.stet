// Picks out the references that start among some numbers, with vector code.

import ./span { Span }
import ./survey { Subject }
import ./volume { store_word, word_bytes, words_after, words_in }

part proofs/pick

// The references from `first` to `first + extra`.
pub data Wanted { first: u64, extra: u64 }

pub fn Wanted.new(subject: Subject, numbers: Span) -> Wanted {
  require numbers.size() >= 1
  claim every reference: u64 {
    if numbers.end <= 1 << 48 {
      result.has(reference) == (numbers.start <= subject.number(reference) < numbers.end)
    }
  }

  Wanted {
    first: u64(numbers.start) << subject.low_bits,
    extra: (u64(numbers.size() - 1) << subject.low_bits) | u64(subject.reach()),
  }
}

// A reference below the first wraps to a large number, so that one comparison tests both ends.
pub inline fn Wanted.has(self, reference: u64) -> Bool { reference -% @first <= @extra }

spec fn Wanted.only(self, references: [u64]) -> [u64] {
  opaque

  claim result.size <= references.size

  references.filter(reference => reference -% @first <= @extra)
}

pub const group_bytes = 64 * word_bytes

// Returns a bit for each of 64 references, which is set if it's wanted.
pub inline fn Wanted.among(self, group: [u8]) -> u64 {
  require group.size == group_bytes
  claim every k in 0..64 { has_bit(result, k) == @has(words_in(group)[k]) }

  var found = u64(0)
  for first in 0..64 by 8 {
    var eight = u8(0)
    for k in 0..8 {
      eight |= if @has(group.load_le64((first + k) * word_bytes)) { u8(1) << k } else { 0 }
    }

    found |= u64(eight) << first
  }

  found
}

// The same, for fewer than 64.
pub fn Wanted.among_few(self, references: [u8]) -> u64 {
  claim every k in 0..64 {
    has_bit(result, k) == (k < words_in(references).size and @has(words_in(references)[k]))
  }

  var found = u64(0)
  for k in 0..references.size / word_bytes {
    invariant every j in 0..64 {
      has_bit(found, j) == (j < k and @has(words_in(references)[j]))
    }

    found |= u64(@has(references.load_le64(k * word_bytes))) << k
  }

  found
}

// Moves the wanted references to the front, in order, and returns how many bytes they take.
pub simd fn pick(edit references: [u8], wanted: Wanted) -> Size {
  claim never allocates
  claim result % word_bytes == 0 and result <= references.size
  claim words_in(references)[..result / word_bytes] == wanted.only(words_in(old references))

  spec all = words_in(references)
  var at: Size = 0, kept: Size = 0
  while at + group_bytes <= references.size {
    // The wanted ones before `at` are at the front, and those from there on haven't been touched.
    invariant is_picked(wanted, all, at / word_bytes, words_in(references), kept / word_bytes)

    found = wanted.among(references[at..at + group_bytes])
    kept = move_group(edit references, at, found, kept, proof_only(wanted), proof_only(all))
    at += group_bytes
  }

  while at + word_bytes <= references.size {
    invariant at % word_bytes == 0 and kept % word_bytes == 0 and at <= references.size
    invariant is_picked(wanted, all, at / word_bytes, words_in(references), kept / word_bytes)

    reference = references.load_le64(at)
    proof one_more(wanted, all, at / word_bytes)
    store_word(edit references, kept, reference)
    kept += Int(wanted.has(reference)) * word_bytes
    at += word_bytes
  }

  kept
}

// Moves those of a group that are `found` to `kept`, and returns where they end.
inline fn move_group(
  edit references: [u8],
  at: Size,
  found: u64,
  kept: Size,
  wanted: ProofOnly<Wanted>,
  all: ProofOnly<List<u64>>,
) -> Size {
  require at + group_bytes <= references.size
  spec first = at / word_bytes
  proved require at % word_bytes == 0 and kept % word_bytes == 0
  proved require is_picked(wanted, all, first, words_in(references), kept / word_bytes)
  proved require is_left(wanted, all, first, first, found)
  claim result % word_bytes == 0
  claim is_picked(wanted, all, first + 64, words_in(references), result / word_bytes)

  end = kept + found.count_ones() * word_bytes
  if end == at + group_bytes {  // They're all wanted, and all in place.
    proof all_in_place(wanted, all, first, found, words_in(references))
    return end
  }

  // Moving eight at a time saves guessing how many there are. Any extra ones land past `end`.
  var left = found, to = kept
  spec var next = first
  while left != 0 {
    invariant to >= kept and (to - kept) % (8 * word_bytes) == 0
    invariant is_moving(
      wanted,
      all,
      first,
      next,
      left,
      words_in(references),
      to / word_bytes,
      end / word_bytes,
    )

    prove to + 8 * word_bytes <= at + group_bytes
    for k in 0..8 {
      invariant is_moving(
        wanted,
        all,
        first,
        next,
        left,
        words_in(references),
        to / word_bytes + k,
        end / word_bytes,
      )

      from = at + (left.trailing_zeros() & 63) * word_bytes
      prove references.load_le64(from) == words_in(references)[from / word_bytes]
      proof move_one(
        wanted,
        all,
        first,
        next,
        left,
        words_in(references),
        to / word_bytes + k,
        end / word_bytes,
      )
      store_word(edit references, to + k * word_bytes, references.load_le64(from))
      spec next = if left == 0 { next } else { from / word_bytes + 1 }
      left &= left -% 1
    }

    to += 8 * word_bytes
  }

  proof none_between(wanted, all, next, first + 64)
  end
}

test "the wanted references are kept, in order" (numbers: List<u8>, start: u8, size: u8) {
  span = Span { start: Int(start), end: Int(start) + 1 + size }
  extents = numbers.repeat(9).map(number => u64(number) * 0x1_0100 + 255)
  var references = List<u8>()
  references.put_le64s(extents, extent => extent)
  kept = pick(edit references, Wanted(:blocks, span))
  expect references[..kept].load_le64s(extent => extent)
    == extents.filter(extent => span.has(Int(extent >> 16)))
}
