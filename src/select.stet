// Keeps the lowest or the highest of a stream of words, in a fixed amount of memory.

import sorted

// Offers one more word, after `seen` others. `kept` holds the lowest of them, as many as fit. It's
// filled in order, and only becomes a heap, with the highest on top, if it overflows.
pub fn keep_lowest(edit kept: [u64], seen: Int, word: u64) {
  require kept.size > 0, seen >= 0
  claim never allocates

  if seen < kept.size {
    kept[seen] = word
    return
  }

  if seen == kept.size {
    for at in reverse 0..kept.size / 2 { sift_down(edit kept, at, kept[at]) }
  }

  if word < kept[0] { sift_down(edit kept, 0, word) }
}

// Replaces the word at `start`, and restores the heap below it.
fn sift_down(edit heap: [u64], start: Size, word: u64) {
  var at = start
  while 2 * at + 1 < heap.size {
    left = 2 * at + 1
    child = left + Int(left + 1 < heap.size and heap[left + 1] > heap[left])
    if heap[child] <= word { break }
    heap[at] = heap[child]
    at = child
  }

  heap[at] = word
}

// Sorts what `keep_lowest` has kept. The usual sort would need memory that isn't in the budget.
pub fn sort_kept(edit kept: [u64], seen: Size) {
  claim never allocates

  sorted.sort_unstable(edit kept[..min(seen, kept.size)], (a, b) => a < b)
}

// Keeps the highest word so far, and then the next highest, which may be equal to it.
pub fn keep_two_highest(edit pair: [u64], word: u64) {
  require pair.size == 2
  claim never allocates

  // Counting no further than two, nothing is forgotten about how many words are above any level.
  claim if old pair[0] >= old pair[1] {
    pair[0] >= pair[1] and every level: u64 {
      Int(pair[0] > level) + Int(pair[1] > level)
        == min(2, Int(old pair[0] > level) + Int(old pair[1] > level) + Int(word > level))
    }
  }

  pair[1] = max(pair[1], min(pair[0], word))
  pair[0] = max(pair[0], word)
}

test "the lowest words are kept, in order" (words: List<u8>, room: u8) {
  var kept = List.filled(Int(room) % 12 + 1, u64(0))
  for seen, word in words { keep_lowest(edit kept, seen, word) }
  sort_kept(edit kept, words.size)
  expected = words.map(word => u64(word)).sorted()
  expect kept.first_items(words.size) == expected.first_items(kept.size)
}
