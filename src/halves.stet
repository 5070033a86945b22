// A list of 32-bit numbers that's kept in words, two in each, lowest first.

import ./heap { is_heap, is_heap_around, top_is_highest }

spec fn half(word: u64, position: Int) -> u64 {
  if position % 2 == 0 { word & 0xffff_ffff } else { word >> 32 }
}

// Returns all the numbers that there's room for.
pub spec fn all(words: [u64]) -> [u64] {
  opaque

  claim result.size == 2 * words.size
  claim every position in 0..result.size { result[position] == half(words[position / 2], position) }

  range_list(0, 2 * words.size).map(position => half(words[position / 2], position))
}

inline fn shift_of(position: Size) -> Int { 32 * (position % 2) }

pub inline fn get(words: [u64], position: Size) -> u32 {
  require position / 2 < words.size
  claim result == all(words)[position]

  u32.wrap(words[position / 2] >> shift_of(position))
}

pub inline fn set(edit words: [u64], position: Size, number: u32) {
  require position / 2 < words.size
  claim all(words) == all(old words).with_item_at(position, number)

  words[position / 2] = with_half(words[position / 2], position, number)
}

inline fn with_half(word: u64, position: Size, number: u32) -> u64 {
  claim half(result, position) == number
  claim half(result, position + 1) == half(word, position + 1)

  (word & (u64(0xffff_ffff_0000_0000) >> shift_of(position))) | (u64(number) << shift_of(position))
}

// Sorts the first `count` numbers in place, by a heap sort unless they're in order already.
pub fn sort(edit words: [u64], count: Size) {
  claim never allocates
  require count <= 2 * words.size
  claim is_permutation(all(words)[..count], all(old words)[..count])
  claim every i in 1..count { all(words)[i - 1] <= all(words)[i] }

  var in_order: Size = 1
  while in_order < count and get(words, in_order - 1) <= get(words, in_order) { in_order += 1 }
  if in_order >= count { return }
  for at in reverse 0..count / 2 {
    invariant is_permutation(all(words)[..count], all(old words)[..count])

    sift_down(edit words, count, at, get(words, at))
  }

  for size in reverse 1..count {
    invariant is_heap(all(words)[..size], 0)
    invariant is_permutation(all(words)[..count], all(old words)[..count])
    invariant every i in size + 1..count { all(words)[i - 1] <= all(words)[i] }
    invariant size == count or every number in all(words)[..size] { number <= all(words)[size] }

    spec before = all(words)
    proof top_is_highest(before[..size + 1])
    last = get(words, size)
    set(edit words, size, get(words, 0))
    spec moved = all(words)
    sift_down(edit words, size, 0, last)
    spec swapped = before[..count].with_item_at(size, before[0]).with_item_at(0, before[size])
    prove is_permutation(swapped, before[..count])
    prove swapped == moved[..size].with_item_at(0, last) + moved[size..count]
    prove all(words)[..count] == all(words)[..size] + moved[size..count]
  }
}

// Replaces the number at `start` in a heap of `size` numbers, and restores the heap below it.
fn sift_down(edit words: [u64], size: Size, start: Size, number: u32) {
  require start < size <= 2 * words.size
  spec wanted = all(old words)[..size].with_item_at(start, number)
  claim is_permutation(all(words)[..size], wanted)
  claim all(words)[size..] == all(old words)[size..]
  claim if is_heap(all(old words)[..size], start + 1) { is_heap(all(words)[..size], start) }

  var at = start
  while 2 * at + 1 < size {
    invariant start <= at < size and all(words)[size..] == all(old words)[size..]
    invariant is_permutation(all(words)[..size].with_item_at(at, number), wanted)
    invariant if is_heap(all(old words)[..size], start + 1) {
      is_heap_around(all(words)[..size].with_item_at(at, number), start, at)
    }

    left = 2 * at + 1
    child = left + Int(left + 1 < size and get(words, left + 1) > get(words, left))
    if get(words, child) <= number { break }
    set(edit words, at, get(words, child))
    at = child
  }

  set(edit words, at, number)
}

test "numbers are sorted, and those after them are left alone" (numbers: List<u32>, last: u32) {
  var words = List.filled(numbers.size / 2 + 1, u64.max_value())
  for position, number in numbers + [last] { set(edit words, position, number) }
  sort(edit words, numbers.size)
  expect List.filled_by(numbers.size + 1, position => get(words, position))
    == numbers.sorted() + [last]
}
