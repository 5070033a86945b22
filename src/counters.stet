// A table with a small counter for each file, for a window where names are dense. A counter that
// overflows starts again from zero and its file is listed, so every count is exact. The words are:
//
//   0         how many overflows there have been
//   1…        the counters, each of the same number of bits, lowest first
//   the rest  for each overflow, its counter's position

import ./select { sort_kept }
import ./volume { word_bytes }

pub const header_words = 1

pub type Bits = u8 where it is 1 | 2 | 4 | 8 | 16 | 32

pub data Layout { bits: Bits, count: Size }

fn Layout.overflows_start(self) -> Int { header_words + (@count * @bits + 63) / 64 }

fn Layout.mask(self) -> u64 { (u64(1) << @bits) - 1 }

// Adds one to a counter. Returns false if it overflows and the list of overflows is full.
inline fn Layout.add(self, edit table: [u64], position: Size) -> Bool {
  claim never allocates

  at = header_words + ((position * @bits) >> 6)
  shift = (position * @bits) & 63
  if (table[at] >> shift) & @mask() != @mask() {
    table[at] += u64(1) << shift
    return true
  }

  overflow_at = @overflows_start() + Int(table[0])
  if overflow_at == table.size { return false }
  table[at] &= ~(@mask() << shift)
  table[overflow_at] = u64(position)
  table[0] += 1
  true
}

// Adds to the counters of a row of targets, up to the first that has none here. `first` is the file
// of the first counter. Returns how many it added, or none if the list of overflows is full.
pub fn Layout.add_row(self, edit table: [u64], first: Size, targets: [u8]) -> Size? {
  claim never allocates

  for i in 0..targets.size / word_bytes {
    // A number below the first wraps to a large one, so that one comparison tests both ends.
    position = targets.load_le64(i * word_bytes) -% u64(first)
    if position >= @count { return i }
    if not @add(edit table, Int(position)) { return none }
  }

  targets.size / word_bytes
}

pub fn Layout.finish(self, edit table: [u64]) {
  claim never allocates

  overflows = Int(table[0])
  sort_kept(edit table[@overflows_start()..], overflows)
}

// Visits each position of a finished table, in order, with its count.
pub inline fn Layout.each_count<E>(self, table: [u64], visit: fn(Int, Int) fails E) {
  overflows = table[@overflows_start()..][..Int(table[0])]
  var next = 0
  for position in 0..@count {
    word = table[header_words + ((position * @bits) >> 6)]
    var count = Int((word >> ((position * @bits) & 63)) & @mask())
    while next < overflows.size and overflows[next] == position {
      count += 1 << @bits
      next += 1
    }

    visit(position, count)
  }
}

test "counts are exact, however often they overflow" (draws: List<(u8, u8)>) {
  layout = Layout { bits: each(1, 2, 4, 8, 16, 32), count: 70 }
  total = draws.sum(((_, times)) => Int(times))
  var table = List.filled(layout.overflows_start() + (total >> layout.bits), u64(0))
  var expected = [0; 70], found = [-1; 70]
  for (draw, times) in draws {
    for _ in 0..times { expect layout.add(edit table, draw % 70) }
    expected[draw % 70] += times
  }

  layout.finish(edit table)
  layout.each_count(table, (position, count) => found[position] = count)
  expect found == expected
}

test "an overflow that there's no room for is refused" {
  layout = Layout { bits: 1, count: 1 }
  var table = [u64(0); 2]
  expect layout.add(edit table, 0)
  expect not layout.add(edit table, 0)
}
