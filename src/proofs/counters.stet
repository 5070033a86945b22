// Why changing one counter leaves the others in its word alone.

part of counters

proof fn raised_field(word: u64, bits: Bits, shift: Int, other: Int) {
  require 0 <= shift < 64, 0 <= other < 64, shift & (bits - 1) == 0, other & (bits - 1) == 0
  require field(word, shift, bits) != (u64(1) << bits) - 1
  claim field(word +% (u64(1) << shift), other, bits)
    == field(word, other, bits) + Int(other == shift)

  (mask, after) = ((u64(1) <<% bits) -% 1, word +% (u64(1) <<% shift))
  prove (after >> shift) & mask == ((word >> shift) & mask) +% 1 by bits
  prove if other != shift { (after >> other) & mask == (word >> other) & mask } by bits
}

proof fn cleared_field(word: u64, bits: Bits, shift: Int, other: Int) {
  require 0 <= shift < 64, 0 <= other < 64, shift & (bits - 1) == 0, other & (bits - 1) == 0
  claim field(word & ~(((u64(1) << bits) - 1) <<% shift), other, bits)
    == (if other == shift { 0 } else { field(word, other, bits) }) by bits
}

proof fn raised(layout: Layout, before: [u64], after: [u64], position: Int) {
  spec at = position * layout.bits / 64
  spec shift = position * layout.bits % 64

  require position >= 0, at < before.size, after.size == before.size
  require field(before[at], shift, layout.bits) != (u64(1) << layout.bits) - 1
  require after == before.with_item_at(at, before[at] +% (u64(1) << shift))

  claim every other in 0..layout.count {
    layout.counter(after, other) == layout.counter(before, other) + Int(other == position)
  } by {
    raised_field(before[at], layout.bits, shift, other * layout.bits % 64)
  }
}

proof fn cleared(layout: Layout, before: [u64], after: [u64], position: Int) {
  spec at = position * layout.bits / 64
  spec shift = position * layout.bits % 64

  require position >= 0, at < before.size, after.size == before.size
  require after == before.with_item_at(at, before[at] & ~(((u64(1) << layout.bits) - 1) <<% shift))

  claim layout.counter(before, position) == field(before[at], shift, layout.bits)
  claim every other in 0..layout.count {
    layout.counter(after, other)
      == if other == position { 0 } else { layout.counter(before, other) }
  } by {
    cleared_field(before[at], layout.bits, shift, other * layout.bits % 64)
  }
}

// The list of overflows is apart from the counters.
proof fn unmoved(layout: Layout, before: [u64], after: [u64]) {
  require after.size == before.size
  require every i in 0..min((layout.count * layout.bits + 63) / 64, before.size) {
    after[i] == before[i]
  }

  claim every position in 0..layout.count {
    layout.counter(after, position) == layout.counter(before, position)
  }
}

proof fn totals_follow(layout: Layout, before: [u64], after: [u64]) {
  require layout.fits(before), after.size == before.size, after[0] == before[0]
  require every i in layout.overflows_start()..before.size { after[i] == before[i] }
  claim layout.fits(after)
  claim every position in 0..layout.count {
    layout.total(after, position) - layout.total(before, position)
      == layout.counter(after[header_words..], position)
        - layout.counter(before[header_words..], position)
  }
}

// Counters of up to a byte can be read from a word that's made of the two that they may be in.
proof fn among_eight(layout: Layout, words: [u64], first: Int, k: Int) {
  spec at = first * layout.bits / 64
  spec shift = first * layout.bits % 64

  require first >= 0, 0 <= k < 8, layout.bits <= 8, at + 1 < words.size

  claim layout.counter(words, first + k) == field(
    (words[at] >> shift) | ((words[at + 1] <<% 1) <<% (63 - shift)),
    k * layout.bits,
    layout.bits,
  )

  joined_field(words[at], words[at + 1], layout.bits, shift, k * layout.bits)
}

proof fn joined_field(low: u64, high: u64, bits: Bits, shift: Int, offset: Int) {
  require 0 <= shift < 64, 0 <= offset < 64, shift & (bits - 1) == 0, offset & (bits - 1) == 0
  claim field((low >> shift) | ((high <<% 1) <<% (63 - shift)), offset, bits)
    == field(if shift + offset < 64 { low } else { high }, (shift + offset) % 64, bits) by bits
}
