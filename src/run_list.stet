// A table that lists a window's references, for a window where they're sparse. Its words are:
//
//   0     how many references were offered to the list
//   1     how many refer to the window's first number
//   2, 3  the highest two of those, which are the longest if they're extents
//   4…    the list: the lowest of all the other references
//
// If the list overflows, the window is cut short at the highest number in it. The first number's
// references are kept apart, so that the window has at least one number however many they are.

import ./select {
  has_lowest, has_two_highest, is_keeping, keep_lowest, keep_two_highest, sort_kept,
}

pub const header_words = 4

// Whether a table is right for the references that it has been given: those to its first number,
// and the others.
spec fn holds(table: [u64], firsts: [u64], others: [u64]) -> Bool {
  table.size > header_words
    and table[0] == others.size
    and table[1] == firsts.size
    and has_two_highest(table[2..header_words], firsts)
    and is_keeping(table[header_words..], others)
}

pub proof fn starts_empty(table: [u64]) {
  require table.size > header_words, every word in table { word == 0 }
  claim holds(table, [], [])
}

pub fn add(edit table: [u64], reference: u64, is_first_number: Bool) {
  require table.size > header_words
  claim never allocates
  claim every firsts: List<u64>, others: List<u64> {
    if holds(old table, firsts, others) {
      if is_first_number {
        holds(table, firsts + [reference], others)
      } else {
        holds(table, firsts, others + [reference])
      }
    }
  }

  if is_first_number {
    table[1] += 1
    keep_two_highest(edit table[2..header_words], reference)
  } else {
    seen = Int(table[0])
    keep_lowest(edit table[header_words..], seen, reference)
    table[0] += 1
  }
}

// Sorts the list. If it overflowed, this returns the highest reference in it. The list has all the
// references to lower numbers, but may lack some to that one's.
pub fn finish(edit table: [u64]) -> u64? {
  require table.size > header_words
  claim never allocates
  claim table[..header_words] == (old table)[..header_words]
  claim (result is none) == (table[0] <= table.size - header_words)
  claim every firsts: List<u64>, others: List<u64>, reference: u64 {
    if holds(old table, firsts, others)
        and (result is none or result is some(end) and reference < end) {
      listed(table).count_of(reference) == others.count_of(reference)
    }
  }

  seen = Int(table[0])
  sort_kept(edit table[header_words..], seen)
  prove every firsts: List<u64>, others: List<u64>, reference: u64 {
    if holds(old table, firsts, others)
        and (seen <= table.size - header_words or reference < table[table.size - 1]) {
      listed(table).count_of(reference) == others.count_of(reference)
    }
  } by {
    prove has_lowest(table[header_words..], others)
    select.lowest_are_all_kept(table[header_words..], others, reference)
  }

  if seen > table.size - header_words { table[table.size - 1] } else { none }
}

pub fn first_number_count(table: [u64]) -> Int { Int(table[1]) }

pub fn first_number_highest(table: [u64]) -> [u64] {
  table[2..header_words].first_items(first_number_count(table))
}

pub fn listed(table: [u64]) -> [u64] { table[header_words..].first_items(Int(table[0])) }

test "a list that overflows says how far it reaches" {
  var table = [u64(0); header_words + 3]
  for reference in [u64(9), 5, 7] { add(edit table, reference, false) }
  var full = copy table
  expect finish(edit full) is none and listed(full) == [5, 7, 9]

  add(edit table, 6, false)
  expect finish(edit table) == 7 and listed(table) == [5, 6, 7]
}

test "the first number's references take no room, however many there are" {
  var table = [u64(0); header_words + 1]
  add(edit table, 0, true)
  expect first_number_highest(table) == [0]

  for reference in [u64(3), 8, 2, 4] { add(edit table, reference, true) }
  expect finish(edit table) is none and listed(table).is_empty()
  expect first_number_count(table) == 5 and first_number_highest(table) == [8, 4]
}
