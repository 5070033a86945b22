// Keeps the lowest or the highest of a stream of words, in a fixed amount of memory.

import sorted
import ./heap { is_heap, is_heap_around, top_is_highest }

spec fn count_up_to(words: [u64], level: Int) -> Int { words.count(word => word <= level) }

// Whether `kept` begins with the lowest of the offered words, as many as fit: up to any level it
// has all that were offered, unless it's full of them.
pub spec fn has_lowest(kept: [u64], offered: [u64]) -> Bool {
  every level: u64 {
    count_up_to(kept[..min(offered.size, kept.size)], level)
      == min(count_up_to(offered, level), kept.size)
  }
}

pub spec fn is_keeping(kept: [u64], offered: [u64]) -> Bool {
  has_lowest(kept, offered) and (offered.size <= kept.size or is_heap(kept, 0))
}

// Offers one more word, after `seen` others. `kept` holds the lowest of them, as many as fit. It's
// filled in order, and only becomes a heap, with the highest on top, if it overflows.
pub fn keep_lowest(edit kept: [u64], seen: Int, word: u64) {
  require kept.size > 0, seen >= 0
  claim never allocates
  claim every offered: List<u64> {
    if offered.size == seen and is_keeping(old kept, offered) { is_keeping(kept, offered + [word]) }
  }

  if seen < kept.size {
    kept[seen] = word
    return
  }

  if seen == kept.size {
    for at in reverse 0..kept.size / 2 {
      invariant is_heap(kept, at) and is_permutation(kept, old kept)

      sift_down(edit kept, at, kept[at])
    }
  }

  proof if is_heap(kept, 0) { top_is_highest(kept) }
  if word < kept[0] { sift_down(edit kept, 0, word) }
}

// Replaces the word at `start`, and restores the heap below it.
fn sift_down(edit heap: [u64], start: Size, word: u64) {
  require start < heap.size
  claim is_permutation(heap, (old heap).with_item_at(start, word))
  claim if is_heap(old heap, start + 1) { is_heap(heap, start) }

  var at = start
  while 2 * at + 1 < heap.size {
    invariant start <= at < heap.size
    invariant if is_heap(old heap, start + 1) {
      is_heap_around(heap.with_item_at(at, word), start, at)
    }

    left = 2 * at + 1
    child = left + Int(left + 1 < heap.size and heap[left + 1] > heap[left])
    if heap[child] <= word { break }
    heap[at] = heap[child]
    at = child
  }

  heap[at] = word
}

// Sorts what `keep_lowest` has kept. The usual sort would need memory that isn't in the budget.
// This one's library doesn't claim that it's in order, so that's only tested.
pub fn sort_kept(edit kept: [u64], seen: Size) {
  claim never allocates
  spec size = min(seen, (old kept).size)
  claim is_permutation(kept[..size], (old kept)[..size]) and kept[size..] == (old kept)[size..]

  sorted.sort_unstable(edit kept[..min(seen, kept.size)], (a, b) => a < b)
}

// A word is kept as often as it was offered, if there was room for all or a higher one is kept.
pub proof fn lowest_are_all_kept(kept: [u64], offered: [u64], word: u64) {
  require has_lowest(kept, offered)
  require offered.size <= kept.size or any higher in kept { word < higher }
  claim kept[..min(offered.size, kept.size)].count_of(word) == offered.count_of(word)

  own = kept[..min(offered.size, kept.size)]

  count_at_level(own, word)
}

proof fn count_at_level(words: [u64], word: u64) {
  claim words.count_of(word) == count_up_to(words, word) - count_up_to(words, word - 1)
}

// Whether a pair has the two highest of some words, or zeros in place of any that are lacking.
pub spec fn has_two_highest(pair: [u64], words: [u64]) -> Bool {
  pair.size == 2 and pair[0] >= pair[1] and every level: u64 {
    Int(pair[0] > level) + Int(pair[1] > level) == min(2, words.count(word => word > level))
  }
}

// Keeps the highest word so far, and then the next highest, which may be equal to it.
pub fn keep_two_highest(edit pair: [u64], word: u64) {
  require pair.size == 2
  claim never allocates

  // Counting no further than two, nothing is forgotten about how many words are above any level.
  claim if old pair[0] >= old pair[1] {
    pair[0] >= pair[1] and every level: u64 {
      Int(pair[0] > level) + Int(pair[1] > level)
        == min(2, Int(old pair[0] > level) + Int(old pair[1] > level) + Int(word > level))
    }
  }

  pair[1] = max(pair[1], min(pair[0], word))
  pair[0] = max(pair[0], word)
}

test "the lowest words are kept, in order" (words: List<u8>, room: u8) {
  var kept = List.filled(Int(room) % 12 + 1, u64(0))
  for seen, word in words { keep_lowest(edit kept, seen, word) }
  sort_kept(edit kept, words.size)
  expected = words.map(word => u64(word)).sorted()
  expect kept.first_items(words.size) == expected.first_items(kept.size)
}
