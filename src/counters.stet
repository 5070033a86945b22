// A table with a small counter for each file, for a window where names are dense. A counter that
// overflows starts again from zero and its file is listed, so every count is exact. The words are:
//
//   0         how many overflows there have been
//   1…        the counters, each of the same number of bits, lowest first
//   the rest  for each overflow, its counter's position

import arrays
import ./select { sort_kept }
import ./volume { word_bytes }

pub const header_words = 1

pub type Bits = u8 where it is 1 | 2 | 4 | 8 | 16 | 32

pub data Layout { bits: Bits, count: Size }

fn Layout.overflows_start(self) -> Int { header_words + (@count * @bits + 63) / 64 }

fn Layout.mask(self) -> u64 { (u64(1) << @bits) - 1 }

// Adds one to a counter. Returns false if it overflows and the list of overflows is full.
inline fn Layout.add(self, edit table: [u64], position: Size) -> Bool {
  claim never allocates

  at = header_words + ((position * @bits) >> 6)
  shift = (position * @bits) & 63
  if (table[at] >> shift) & @mask() != @mask() {
    table[at] += u64(1) << shift
    return true
  }

  overflow_at = @overflows_start() + Int(table[0])
  if overflow_at == table.size { return false }
  table[at] &= ~(@mask() << shift)
  table[overflow_at] = u64(position)
  table[0] += 1
  true
}

// Adds to the counters of a row of targets, up to the first that has none here. `first` is the file
// of the first counter. Returns how many it added, or none if the list of overflows is full.
pub fn Layout.add_row(self, edit table: [u64], first: Size, targets: [u8]) -> Size? {
  claim never allocates

  for i in 0..targets.size / word_bytes {
    // A number below the first wraps to a large one, so that one comparison tests both ends.
    position = targets.load_le64(i * word_bytes) -% u64(first)
    if position >= @count { return i }
    if not @add(edit table, Int(position)) { return none }
  }

  targets.size / word_bytes
}

pub fn Layout.finish(self, edit table: [u64]) {
  claim never allocates

  overflows = Int(table[0])
  sort_kept(edit table[@overflows_start()..], overflows)
}

// A finished table's overflows are in order. Each adds 2^bits to the count at its position.
pub fn overflow_count(table: [u64]) -> Size { Int(table[0]) }

pub fn Layout.overflow(self, table: [u64], index: Size) -> Size {
  Int(table[@overflows_start() + index])
}

// Fills `into` with the counters from a position on, without their overflows.
pub simd fn Layout.read(self, table: [u64], first: Size, edit into: [u64]) {
  words = table[header_words..@overflows_start()]
  mask = @mask()
  var done: Size = 0

  // Eight counters of up to a byte each fit in one word, though they may come from two.
  shifts = arrays.map([0, 1, 2, 3, 4, 5, 6, 7], k => u64(k * @bits) & 63)
  while @bits <= 8 and done + 8 <= into.size and (((first + done) * @bits) >> 6) + 1 < words.size {
    (at, shift) = (((first + done) * @bits) >> 6, ((first + done) * @bits) & 63)
    eight = (words[at] >> shift) | ((words[at + 1] <<% 1) <<% (63 - shift))
    edit row = into[done..done + 8]
    for k in 0..8 { row[k] = (eight >> Int(shifts[k] & 63)) & mask }
    done += 8
  }

  for i in done..into.size {
    into[i] = (words[((first + i) * @bits) >> 6] >> (((first + i) * @bits) & 63)) & mask
  }
}

test "counts are exact, however often they overflow" (draws: List<(u8, u8)>) {
  layout = Layout { bits: each(1, 2, 4, 8, 16, 32), count: 70 }
  total = draws.sum(((_, times)) => Int(times))
  var table = List.filled(layout.overflows_start() + (total >> layout.bits), u64(0))
  var expected = [u64(0); 70], found = [u64(99); 70]
  for (draw, times) in draws {
    for _ in 0..times { expect layout.add(edit table, draw % 70) }
    expected[draw % 70] += times
  }

  layout.finish(edit table)
  cut = each(0, 3)
  layout.read(table, 0, edit found[..cut])
  layout.read(table, cut, edit found[cut..])
  for index in 0..overflow_count(table) {
    found[layout.overflow(table, index)] += u64(1) << layout.bits
  }

  expect found == expected
}

test "an overflow that there's no room for is refused" {
  layout = Layout { bits: 1, count: 1 }
  var table = [u64(0); 2]
  expect layout.add(edit table, 0)
  expect not layout.add(edit table, 0)
}
