// A table with a small counter for each file, for a window where names are dense. A counter that
// overflows starts again from zero and its file is listed, so every count is exact. The words are:
//
//   0         how many overflows there have been
//   1…        the counters, each of the same number of bits, lowest first
//   the rest  for each overflow, its counter's position, in half a word

import ./halves
import ./volume { word_bytes }

pub const header_words = 1

pub type Bits = u8 where it is 1 | 2 | 4 | 8 | 16 | 32

// A position fits 32 bits, since an allowance with room for 2^32 counters has far smaller regions.
pub data Layout { bits: Bits, count: Size }

fn Layout.overflows_start(self) -> Int { header_words + (@count * @bits + 63) / 64 }

fn Layout.mask(self) -> u64 { (u64(1) << @bits) - 1 }

// Adds one to a counter. Returns false if it overflows and the list of overflows is full.
inline fn Layout.add(self, edit table: [u64], position: Size) -> Bool {
  claim never allocates

  at = header_words + ((position * @bits) >> 6)
  shift = (position * @bits) & 63
  if (table[at] >> shift) & @mask() != @mask() {
    table[at] += u64(1) << shift
    return true
  }

  overflows = overflow_count(table)
  if @overflows_start() + overflows / 2 == table.size { return false }
  table[at] &= ~(@mask() << shift)
  halves.set(edit table[@overflows_start()..], overflows, u32(position))
  table[0] += 1
  true
}

// Adds to the counters of a row of targets, up to the first that has none here. `first` is the file
// of the first counter. Returns how many it added, or none if the list of overflows is full.
pub fn Layout.add_row(self, edit table: [u64], first: Size, targets: [u8]) -> Size? {
  claim never allocates

  var added: Size = 0
  loop {
    added += @add_until_stopped(
      edit table[header_words..],
      u64(first),
      targets[added * word_bytes..],
    )
    position = (targets.le64(added * word_bytes) else return added) -% u64(first)
    if position >= @count { return added }
    if not @add(edit table, Int(position)) { return none }
    added += 1
  }
}

// Returns how many targets it added before one that has no counter, or would overflow it. Neighbors
// often share a word, so that's kept in a register until another is needed.
simd fn Layout.add_until_stopped(self, edit words: [u64], first: u64, targets: [u8]) -> Size {
  (count, mask, width_bits) = (u64(@count), @mask(), @bits.trailing_zeros())
  var at = u64(0), word = words[0], added: Size = 0
  while added < targets.size / word_bytes {
    // A number below the first wraps to a large one, so that one comparison tests both ends.
    position = targets.load_le64(added * word_bytes) -% first
    if position >= count { break }
    bit = position << width_bits
    if bit >> 6 != at {
      words[at] = word
      at = bit >> 6
      word = words[at]
    }

    if (word >> Int(bit & 63)) & mask == mask { break }
    word += u64(1) << Int(bit & 63)
    added += 1
  }

  words[at] = word
  added
}

pub fn Layout.finish(self, edit table: [u64]) {
  claim never allocates

  overflows = overflow_count(table)
  halves.sort(edit table[@overflows_start()..], overflows)
}

// A finished table's overflows are in order. Each adds 2^bits to the count at its position.
pub fn overflow_count(table: [u64]) -> Size { Int(table[0]) }

pub fn Layout.overflow(self, table: [u64], index: Size) -> Size {
  Int(halves.get(table[@overflows_start()..], index))
}

// Fills `into` with the counters from a position on, without their overflows.
pub simd fn Layout.read(self, table: [u64], first: Size, edit into: [u64]) {
  words = table[header_words..@overflows_start()]
  mask = @mask()
  var done: Size = 0

  // Eight counters of up to a byte each fit in one word, though they may come from two.
  var shifts = [u64(0); 8]
  for k in 0..8 { shifts[k] = u64(k * @bits) }
  while @bits <= 8 and done + 8 <= into.size and (((first + done) * @bits) >> 6) + 1 < words.size {
    (at, shift) = (((first + done) * @bits) >> 6, ((first + done) * @bits) & 63)
    eight = (words[at] >> shift) | ((words[at + 1] <<% 1) <<% (63 - shift))
    edit row = into[done..done + 8]
    for k in 0..8 { row[k] = (eight >> Int(shifts[k] & 63)) & mask }
    done += 8
  }

  for i in done..into.size {
    into[i] = (words[((first + i) * @bits) >> 6] >> (((first + i) * @bits) & 63)) & mask
  }
}

test "counts are exact, however often they overflow" (draws: List<(u8, u8)>) {
  layout = Layout { bits: each(1, 2, 4, 8, 16, 32), count: 70 }
  total = draws.sum(((_, times)) => Int(times))
  var table = List.filled(layout.overflows_start() + (total >> layout.bits).ceil_div(2), u64(0))
  var expected = [u64(0); 70], found = [u64(99); 70]
  for (draw, times) in draws {
    for _ in 0..times { expect layout.add(edit table, draw % 70) }
    expected[draw % 70] += times
  }

  layout.finish(edit table)
  cut = each(0, 3)
  layout.read(table, 0, edit found[..cut])
  layout.read(table, cut, edit found[cut..])
  for index in 0..overflow_count(table) {
    found[layout.overflow(table, index)] += u64(1) << layout.bits
  }

  expect found == expected
}

test "an overflow that there's no room for is refused" {
  layout = Layout { bits: 1, count: 1 }
  var table = [u64(0); 2]
  expect layout.add(edit table, 0)
  expect not layout.add(edit table, 0)
}

test "a row is added up to its first target that has no counter" {
  (layout, size) = (Layout { bits: 4, count: 50 }, each(0, 63, 64, 200))
  var table = List.filled(layout.overflows_start(), u64(0))
  var targets = List<u8>()
  var found = [u64(0); 50]
  targets.put_le64s(List.filled_by(size, i => 100 + i / 4) + [each(99, 150)], file => u64(file))
  targets.put_le64s([u64(100); 70], file => file)
  expect layout.add_row(edit table, 100, targets) == size
  layout.read(table, 0, edit found)
  for position, count in found { expect count == (size - 4 * position).clamp(0, 4) }
}
