// Why dealing entries into buckets, by one digit after another, sorts them.

part of packed_list

spec data Digit { shift: Int, bits: Int } where 0 <= shift < entry_bits, 1 <= bits <= max_digit_bits

spec fn Digit.of(self, entry: u64) -> Int { bits_of(entry, @shift, @shift + @bits) }

spec fn Digit.bucket(self, entries: [u64], value: Int) -> [u64] {
  opaque

  entries.filter(entry => @of(entry) == value)
}

// Returns where a value's bucket starts.
spec fn Digit.below(self, entries: [u64], value: Int) -> Int {
  opaque

  claim 0 <= result <= entries.size
  claim if value <= 0 { result == 0 }
  claim if value >= 1 << @bits { result == entries.size }

  entries.count(entry => @of(entry) < value)
}

// Whether the first `count` entries are at the starts of their buckets in `into`, in order.
spec fn is_dealt(digit: Digit, entries: [u64], count: Int, into: [u64]) -> Bool {
  require 0 <= count <= entries.size

  into.size == entries.size and every value in 0..1 << digit.bits {
    every k in 0..digit.bucket(entries[..count], value).size {
      into.get(digit.below(entries, value) + k) == digit.bucket(entries[..count], value)[k]
    }
  }
}

proof fn one_more(digit: Digit, entries: [u64], count: Int) {
  require 0 <= count < entries.size
  claim every value in 0..1 << digit.bits {
    digit.bucket(entries[..count + 1], value)
      == digit.bucket(entries[..count], value)
        + if digit.of(entries[count]) == value { [entries[count]] } else { [] }
  }
}

proof fn next_bucket(digit: Digit, entries: [u64], value: Int) {
  claim digit.below(entries, value + 1)
    == digit.below(entries, value) + digit.bucket(entries, value).size
}

// Whatever has been dealt to a bucket lies before any higher one.
proof fn ends_before(digit: Digit, entries: [u64], count: Int, value: Int, higher: Int) {
  require 0 <= count <= entries.size, value < higher
  claim digit.below(entries, value) + digit.bucket(entries[..count], value).size
    <= digit.below(entries, higher)

  next_bucket(digit, entries, value)
}

proof fn deal_one(digit: Digit, entries: [u64], count: Int, before: [u64], after: [u64]) {
  require 0 <= count < entries.size, is_dealt(digit, entries, count, before)

  spec own = digit.of(entries[count])
  spec place = digit.below(entries, own) + digit.bucket(entries[..count], own).size

  require place < before.size, after == before.with_item_at(place, entries[count])

  claim is_dealt(digit, entries, count + 1, after)

  prove every value in 0..1 << digit.bits {
    every k in 0..digit.bucket(entries[..count + 1], value).size {
      after.get(digit.below(entries, value) + k) == digit.bucket(entries[..count + 1], value)[k]
    }
  } by {
    if value < own { ends_before(digit, entries, count, value, own) }
    if value > own { ends_before(digit, entries, count + 1, own, value) }
  }
}

proof fn one_more_bucket(digit: Digit, entries: [u64], into: [u64], value: Int) {
  require is_dealt(digit, entries, entries.size, into), 0 <= value < 1 << digit.bits
  claim into[..digit.below(entries, value + 1)]
    == into[..digit.below(entries, value)] + digit.bucket(entries, value)

  next_bucket(digit, entries, value)
}

proof fn buckets_have_all(digit: Digit, entries: [u64], into: [u64], end: Int) {
  require is_dealt(digit, entries, entries.size, into), 0 <= end <= 1 << digit.bits
  decreases end
  claim every entry: u64 {
    into[..digit.below(entries, end)].count_of(entry)
      == if digit.of(entry) < end { entries.count_of(entry) } else { 0 }
  }

  if end > 0 {
    buckets_have_all(digit, entries, into, end - 1)
    one_more_bucket(digit, entries, into, end - 1)
  }
}

proof fn bucket_is_ordered(digit: Digit, entries: [u64], low: Int, value: Int) {
  require 0 <= low <= digit.shift, is_ordered(entries, low, digit.shift)
  claim is_ordered(digit.bucket(entries, value), low, digit.shift)
  claim every entry in digit.bucket(entries, value) { digit.of(entry) == value }

  unfold digit.bucket(entries, value)
}

proof fn digit_comes_first(digit: Digit, low: Int, a: u64, b: u64) {
  require 0 <= low <= digit.shift
  require digit.of(a) < digit.of(b)
    or digit.of(a) == digit.of(b) and bits_of(a, low, digit.shift) <= bits_of(b, low, digit.shift)
  claim bits_of(a, low, digit.shift + digit.bits) <= bits_of(b, low, digit.shift + digit.bits)

  higher_bits_come_first(a, b, low, digit.shift, digit.shift + digit.bits)
}

proof fn higher_bits_come_first(a: u64, b: u64, low: Int, middle: Int, high: Int) {
  require 0 <= low <= middle <= high < 64
  claim if bits_of(a, middle, high) < bits_of(b, middle, high) {
    bits_of(a, low, high) <= bits_of(b, low, high)
  } by bits

  claim if bits_of(a, middle, high) == bits_of(b, middle, high)
      and bits_of(a, low, middle) <= bits_of(b, low, middle) {
    bits_of(a, low, high) <= bits_of(b, low, high)
  } by bits
}

proof fn buckets_are_ordered(digit: Digit, entries: [u64], into: [u64], low: Int, end: Int) {
  require is_dealt(digit, entries, entries.size, into), 0 <= end <= 1 << digit.bits
  require 0 <= low <= digit.shift, is_ordered(entries, low, digit.shift)
  decreases end
  claim is_ordered(into[..digit.below(entries, end)], low, digit.shift + digit.bits)
  claim every entry in into[..digit.below(entries, end)] { digit.of(entry) < end }

  if end > 0 {
    buckets_are_ordered(digit, entries, into, low, end - 1)
    one_more_bucket(digit, entries, into, end - 1)
    bucket_is_ordered(digit, entries, low, end - 1)
    joined_is_ordered(
      digit,
      into[..digit.below(entries, end - 1)],
      digit.bucket(entries, end - 1),
      low,
      end - 1,
    )
  }
}

proof fn joined_is_ordered(digit: Digit, earlier: [u64], bucket: [u64], low: Int, value: Int) {
  spec high = digit.shift + digit.bits

  require 0 <= low <= digit.shift,
    is_ordered(earlier, low, high),
    is_ordered(bucket, low, digit.shift)
  require every entry in earlier { digit.of(entry) < value }
  require every entry in bucket { digit.of(entry) == value }

  claim is_ordered(earlier + bucket, low, high)

  both = earlier + bucket
  prove every j in 0..both.size, i in 0..j {
    bits_of(both[i], low, high) <= bits_of(both[j], low, high)
  } by {
    if j >= earlier.size { digit_comes_first(digit, low, both[i], both[j]) }
  }
}

// An entry has no bits above its 32.
proof fn all_bits_are_ordered(entries: [u64], low: Int, high: Int) {
  require 0 <= low <= entry_bits <= high < 64, is_ordered(entries, low, high)
  require every entry in entries { entry < 1 << entry_bits }
  claim is_ordered(entries, low, entry_bits)
}
