// A list of 32-bit numbers that's kept in words, two in each, lowest first.

inline fn shift_of(position: Size) -> Int { 32 * (position % 2) }

pub inline fn get(words: [u64], position: Size) -> u32 {
  u32.wrap(words[position / 2] >> shift_of(position))
}

pub inline fn set(edit words: [u64], position: Size, number: u32) {
  edit word = words[position / 2]
  word = (word & (u64(0xffff_ffff_0000_0000) >> shift_of(position)))
    | (u64(number) << shift_of(position))
}

// Sorts the first `count` numbers in place, by a heap sort unless they're in order already.
pub fn sort(edit words: [u64], count: Size) {
  claim never allocates

  var in_order: Size = 1
  while in_order < count and get(words, in_order - 1) <= get(words, in_order) { in_order += 1 }
  if in_order >= count { return }
  for at in reverse 0..count / 2 { sift_down(edit words, count, at, get(words, at)) }
  for size in reverse 1..count {
    last = get(words, size)
    set(edit words, size, get(words, 0))
    sift_down(edit words, size, 0, last)
  }
}

// Replaces the number at `start` in a heap of `size` numbers, and restores the heap below it.
fn sift_down(edit words: [u64], size: Size, start: Size, number: u32) {
  var at = start
  while 2 * at + 1 < size {
    left = 2 * at + 1
    child = left + Int(left + 1 < size and get(words, left + 1) > get(words, left))
    if get(words, child) <= number { break }
    set(edit words, at, get(words, child))
    at = child
  }

  set(edit words, at, number)
}

test "numbers are sorted, and those after them are left alone" (numbers: List<u32>, last: u32) {
  var words = List.filled(numbers.size / 2 + 1, u64.max_value())
  for position, number in numbers + [last] { set(edit words, position, number) }
  sort(edit words, numbers.size)
  expect List.filled_by(numbers.size + 1, position => get(words, position))
    == numbers.sorted() + [last]
}
