// A table with a small counter for each file, for a window where names are dense. A counter that
// overflows starts again from zero and its file is listed, so every count is exact. The words are:
//
//   0         how many overflows there have been
//   1…        the counters, each of the same number of bits, lowest first
//   the rest  for each overflow, its counter's position, in half a word

import ./halves
import ./volume { word_bytes, words_after, words_in }

part proofs/counters

pub const header_words = 1

pub type Bits = u8 where it is 1 | 2 | 4 | 8 | 16 | 32

// A position fits 32 bits, since an allowance with room for 2^32 counters has far smaller regions.
pub data Layout { bits: Bits, count: Size }

fn Layout.overflows_start(self) -> Int { header_words + (@count * @bits + 63) / 64 }

fn Layout.mask(self) -> u64 { (u64(1) << @bits) - 1 }

spec fn field(word: u64, shift: Int, bits: Bits) -> Int {
  require 0 <= shift < 64

  (word >> shift) & ((u64(1) << bits) - 1)
}

// `words` is a table without its header.
spec fn Layout.counter(self, words: [u64], position: Int) -> Int {
  opaque

  require position >= 0

  field(words.get(position * @bits / 64) else 0, position * @bits % 64, @bits)
}

// Whether a table has room for its counters, and for the overflows that it says it has.
spec fn Layout.fits(self, table: [u64]) -> Bool {
  @count <= 1 << 48
    and @overflows_start() <= table.size
    and table[0] <= 2 * (table.size - @overflows_start())
}

spec fn Layout.overflows(self, table: [u64]) -> [u64] {
  require @fits(table)

  halves.all(table[@overflows_start()..])[..table[0]]
}

// Returns the count that a table has for a position.
spec fn Layout.total(self, table: [u64], position: Int) -> Int {
  opaque

  require @fits(table), 0 <= position < @count

  @counter(table[header_words..], position) + (@overflows(table).count_of(u64(position)) << @bits)
}

pub proof fn counts_start_at_zero(layout: Layout, table: [u64]) {
  require layout.fits(table), every word in table { word == 0 }
  claim every position in 0..layout.count { layout.total(table, position) == 0 }
}

// Adds one to a counter. Returns false if it overflows and the list of overflows is full.
inline fn Layout.add(self, edit table: [u64], position: Size) -> Bool {
  claim never allocates
  claim if @fits(old table) and position < @count {
    @fits(table) and every other in 0..@count {
      @total(table, other) == @total(old table, other) + Int(result and other == position)
    }
  }

  claim result or @overflows_start() + table[0] / 2 == table.size

  at = header_words + ((position * @bits) >> 6)
  shift = (position * @bits) & 63
  if (table[at] >> shift) & @mask() != @mask() {
    table[at] += u64(1) << shift
    proof raised(self, (old table)[header_words..], table[header_words..], position)
    return true
  }

  overflows = overflow_count(table)
  if @overflows_start() + overflows / 2 == table.size { return false }
  table[at] &= ~(@mask() << shift)
  proof cleared(self, (old table)[header_words..], table[header_words..], position)
  spec before = table
  halves.set(edit table[@overflows_start()..], overflows, u32(position))
  table[0] += 1
  proof if @fits(old table) and position < @count {
    unmoved(self, before[header_words..], table[header_words..])
    prove @overflows(table) == @overflows(old table) + [u64(position)]
  }

  true
}

spec fn times(targets: [u64], file: Int) -> Int { targets.count(target => target == file) }

// Adds to the counters of a row of targets, up to the first that has none here. `first` is the file
// of the first counter. Returns how many it added, or none if the list of overflows is full.
pub fn Layout.add_row(self, edit table: [u64], first: Size, targets: [u8]) -> Size? {
  claim never allocates
  claim if @fits(old table) and result is some(added) {
    @fits(table) and added <= words_in(targets).size and every position in 0..@count {
      @total(table, position)
        == @total(old table, position) + times(words_in(targets)[..added], first + position)
    }
  }

  claim match result {
    some(added) =>
      words_in(targets).get(added) is none or words_in(targets)[added] -% u64(first) >= @count
    none => @overflows_start() + table[0] / 2 == table.size
  }

  var added: Size = 0
  loop {
    invariant if @fits(old table) {
      @fits(table) and every position in 0..@count {
        @total(table, position)
          == @total(old table, position) + times(words_in(targets)[..added], first + position)
      }
    }

    spec (before, done) = (table, added)
    proof words_after(targets, added)
    added += @add_until_stopped(
      edit table[header_words..],
      u64(first),
      targets[added * word_bytes..],
    )
    proof if @fits(old table) {
      totals_follow(self, before, table)
      prove every position in 0..@count {
        @total(table, position)
          == @total(old table, position) + times(words_in(targets)[..added], first + position)
      }
    }

    position = (targets.le64(added * word_bytes) else return added) -% u64(first)
    if position >= @count { return added }
    if not @add(edit table, Int(position)) { return none }
    added += 1
  }
}

// Returns how many targets it added before one that has no counter, or would overflow it. Neighbors
// often share a word, so that's kept in a register until another is needed.
simd fn Layout.add_until_stopped(self, edit words: [u64], first: u64, targets: [u8]) -> Size {
  proved require first <= 1 << 56
  claim result <= words_in(targets).size
  claim every i in @overflows_start() - header_words..words.size { words[i] == (old words)[i] }
  claim every position in 0..@count {
    @counter(words, position)
      == @counter(old words, position) + times(words_in(targets)[..result], first + position)
  }

  (count, mask, width_bits) = (u64(@count), @mask(), @bits.trailing_zeros())
  var at = u64(0), word = words[0], added: Size = 0
  while added < targets.size / word_bytes {
    // With the word in the register put back, the counters have all the targets so far.
    invariant at < words.size and every position in 0..@count {
      @counter(words.with_item_at(at, word), position)
        == @counter(old words, position) + times(words_in(targets)[..added], first + position)
    }

    spec before = words.with_item_at(at, word)

    // A number below the first wraps to a large one, so that one comparison tests both ends.
    position = targets.load_le64(added * word_bytes) -% first
    if position >= count { break }
    bit = position << width_bits
    prove bit == position * @bits
    if bit >> 6 != at {
      words[at] = word
      at = bit >> 6
      word = words[at]
    }

    if (word >> Int(bit & 63)) & mask == mask { break }
    word += u64(1) << Int(bit & 63)
    proof raised(self, before, words.with_item_at(at, word), position)
    added += 1
  }

  words[at] = word
  added
}

pub fn Layout.finish(self, edit table: [u64]) {
  claim never allocates
  claim if @fits(old table) {
    @fits(table)
      and every position in 0..@count { @total(table, position) == @total(old table, position) }
  }

  claim if @fits(table) {
    every i in 1..table[0] { @overflows(table)[i - 1] <= @overflows(table)[i] }
  }

  overflows = overflow_count(table)
  halves.sort(edit table[@overflows_start()..], overflows)
  proof unmoved(self, (old table)[header_words..], table[header_words..])
}

// A finished table's overflows are in order. Each adds 2^bits to the count at its position.
pub fn overflow_count(table: [u64]) -> Size { Int(table[0]) }

pub fn Layout.overflow(self, table: [u64], index: Size) -> Size {
  claim if @fits(table) and index < table[0] { result == @overflows(table)[index] }

  Int(halves.get(table[@overflows_start()..], index))
}

// Fills `into` with the counters from a position on, without their overflows.
pub simd fn Layout.read(self, table: [u64], first: Size, edit into: [u64]) {
  claim every i in 0..into.size { into[i] == @counter(table[header_words..], first + i) }

  words = table[header_words..@overflows_start()]
  mask = @mask()
  var done: Size = 0

  // Eight counters of up to a byte each fit in one word, though they may come from two.
  var shifts = [u64(0); 8]
  for k in 0..8 { shifts[k] = u64(k * @bits) }
  while @bits <= 8 and done + 8 <= into.size and (((first + done) * @bits) >> 6) + 1 < words.size {
    (at, shift) = (((first + done) * @bits) >> 6, ((first + done) * @bits) & 63)
    eight = (words[at] >> shift) | ((words[at + 1] <<% 1) <<% (63 - shift))
    prove every k in 0..8 {
      (eight >> Int(shifts[k] & 63)) & mask == @counter(table[header_words..], first + done + k)
    } by {
      among_eight(self, table[header_words..], first + done, k)
    }

    edit row = into[done..done + 8]
    for k in 0..8 { row[k] = (eight >> Int(shifts[k] & 63)) & mask }
    done += 8
  }

  for i in done..into.size {
    invariant every j in 0..i { into[j] == @counter(table[header_words..], first + j) }

    into[i] = (words[((first + i) * @bits) >> 6] >> (((first + i) * @bits) & 63)) & mask
  }
}

test "counts are exact, however often they overflow" (draws: List<(u8, u8)>) {
  layout = Layout { bits: each(1, 2, 4, 8, 16, 32), count: 70 }
  total = draws.sum(((_, times)) => Int(times))
  var table = List.filled(layout.overflows_start() + (total >> layout.bits).ceil_div(2), u64(0))
  var expected = [u64(0); 70], found = [u64(99); 70]
  for (draw, times) in draws {
    for _ in 0..times { expect layout.add(edit table, draw % 70) }
    expected[draw % 70] += times
  }

  layout.finish(edit table)
  cut = each(0, 3)
  layout.read(table, 0, edit found[..cut])
  layout.read(table, cut, edit found[cut..])
  for index in 0..overflow_count(table) {
    found[layout.overflow(table, index)] += u64(1) << layout.bits
  }

  expect found == expected
}

test "an overflow that there's no room for is refused" {
  layout = Layout { bits: 1, count: 1 }
  var table = [u64(0); 2]
  expect layout.add(edit table, 0)
  expect not layout.add(edit table, 0)
}

test "a row is added up to its first target that has no counter" {
  (layout, size) = (Layout { bits: 4, count: 50 }, each(0, 63, 64, 200))
  var table = List.filled(layout.overflows_start(), u64(0))
  var targets = List<u8>()
  var found = [u64(0); 50]
  targets.put_le64s(List.filled_by(size, i => 100 + i / 4) + [each(99, 150)], file => u64(file))
  targets.put_le64s([u64(100); 70], file => file)
  expect layout.add_row(edit table, 100, targets) == size
  layout.read(table, 0, edit found)
  for position, count in found { expect count == (size - 4 * position).clamp(0, 4) }
}
