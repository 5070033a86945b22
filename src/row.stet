// A row of small numbers, packed end to end. Its words run on from one shelf to the next, so the
// tree's tables can use the shelves that the blocks and files have finished with.

pub type Width = Int where 1 <= it <= 48

// `start` is its first word, counting through shelves that are all of one size.
pub data Row { start: Size, bits: Width, size: Size }

// Returns the first word after the row.
pub fn Row.end(self) -> Int { @start + (@size * @bits + 63) / 64 }

inline fn word_at(shelves: [List<u64>], at: Size) -> edit u64 {
  shelves[at / shelves[0].size][at % shelves[0].size]
}

inline fn Row.mask(self) -> u64 { (u64(1) << @bits) - 1 }

pub inline fn Row.get(self, shelves: [List<u64>], index: Size) -> u64 {
  require index < @size

  (at, shift) = (@start + index * @bits / 64, index * @bits % 64)
  var number = word_at(shelves, at) >> shift
  if shift + @bits > 64 { number |= word_at(shelves, at + 1) <<% (64 - shift) }
  number & @mask()
}

pub inline fn Row.set(self, edit shelves: [List<u64>], index: Size, number: u64) {
  require index < @size, number <= @mask()

  (at, shift) = (@start + index * @bits / 64, index * @bits % 64)
  edit low = word_at(edit shelves, at)
  low = (low & ~(@mask() <<% shift)) | (number <<% shift)
  if shift + @bits > 64 {
    edit high = word_at(edit shelves, at + 1)
    high = (high & ~(@mask() >> (64 - shift))) | (number >> (64 - shift))
  }
}

pub fn Row.clear(self, edit shelves: [List<u64>]) {
  for at in @start..@end() { word_at(edit shelves, at) = 0 }
}

test "a row keeps each number apart, and leaves the other words alone" (edits: List<(u8, u64)>) {
  row = Row { start: 2, bits: each(1, 3, 31, 32, 48), size: 9 }
  var shelves = List.filled(4, List.filled(3, u64.max_value())), expected = [u64(0); 9]
  row.clear(edit shelves)
  for (index, number) in edits {
    expected[index % 9] = number & row.mask()
    row.set(edit shelves, index % 9, expected[index % 9])
  }

  for index, number in expected { expect row.get(shelves, index) == number }
  for at in 0..12 {
    expect row.start <= at < row.end() or word_at(shelves, at) == u64.max_value()
  }
}
