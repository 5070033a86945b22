// What the proofs say of a heap, which has its highest word on top.

// Whether no word is above its parent, among those whose parents are at `start` or later.
pub spec fn is_heap(words: [u64], start: Int) -> Bool {
  every i in 1..words.size {
    if (i - 1) / 2 >= start { words[i] <= words[(i - 1) / 2] }
  }
}

// The same, while a word is on its way down, and has got to `at`.
pub spec fn is_heap_around(words: [u64], start: Int, at: Int) -> Bool {
  require 0 <= start <= at < words.size

  every i in 1..words.size {
    if (i - 1) / 2 == at {
      at == start or words[i] <= words[(at - 1) / 2]
    } else {
      (i - 1) / 2 < start or words[i] <= words[(i - 1) / 2]
    }
  }
}

pub proof fn top_is_highest(words: [u64]) {
  require is_heap(words, 0)
  claim every word in words { word <= words[0] }
}
