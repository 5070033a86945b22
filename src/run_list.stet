// A table that lists a window's references, for a window where they're sparse. Its words are:
//
//   0     how many references were offered to the list
//   1     how many refer to the window's first number
//   2, 3  the highest two of those, which are the longest if they're extents
//   4…    the list: the lowest of all the other references
//
// If the list overflows, the window is cut short at the highest number in it. The first number's
// references are kept apart, so that the window has at least one number however many they are.

import ./select { keep_lowest, keep_two_highest, sort_kept }

pub const header_words = 4

pub fn add(edit table: [u64], reference: u64, is_first_number: Bool) {
  require table.size > header_words
  claim never allocates

  if is_first_number {
    table[1] += 1
    keep_two_highest(edit table[2..header_words], reference)
  } else {
    seen = Int(table[0])
    keep_lowest(edit table[header_words..], seen, reference)
    table[0] += 1
  }
}

// Sorts the list. If it overflowed, this returns the highest reference in it. The list has all the
// references to lower numbers, but may lack some to that one's.
pub fn finish(edit table: [u64]) -> u64? {
  require table.size > header_words
  claim never allocates

  seen = Int(table[0])
  sort_kept(edit table[header_words..], seen)
  if seen > table.size - header_words { table[table.size - 1] } else { none }
}

pub fn first_number_count(table: [u64]) -> Int { Int(table[1]) }

pub fn first_number_highest(table: [u64]) -> [u64] {
  table[2..header_words].first_items(first_number_count(table))
}

pub fn listed(table: [u64]) -> [u64] { table[header_words..].first_items(Int(table[0])) }

test "a list that overflows says how far it reaches" {
  var table = [u64(0); header_words + 3]
  for reference in [u64(9), 5, 7] { add(edit table, reference, false) }
  var full = copy table
  expect finish(edit full) is none and listed(full) == [5, 7, 9]

  add(edit table, 6, false)
  expect finish(edit table) == 7 and listed(table) == [5, 6, 7]
}

test "the first number's references take no room, however many there are" {
  var table = [u64(0); header_words + 1]
  add(edit table, 0, true)
  expect first_number_highest(table) == [0]

  for reference in [u64(3), 8, 2, 4] { add(edit table, reference, true) }
  expect finish(edit table) is none and listed(table).is_empty()
  expect first_number_count(table) == 5 and first_number_highest(table) == [8, 4]
}
