// Why references can be picked in place.

part of pick

// Whether `words` begins with the `kept` that are wanted before `next`, and still has the rest.
spec fn is_picked(wanted: Wanted, all: [u64], next: Int, words: [u64], kept: Int) -> Bool {
  words.size == all.size
    and 0 <= kept <= next <= all.size
    and words[..kept] == wanted.only(all[..next])
    and every i in next..all.size { words[i] == all[i] }
}

// Whether a mask has those of the group at `first` that are wanted, from `next` on.
spec fn is_left(wanted: Wanted, all: [u64], first: Int, next: Int, mask: u64) -> Bool {
  0 <= first <= next <= first + 64 <= all.size and every i in first..first + 64 {
    has_bit(mask, i - first) == (i >= next and wanted.has(all[i]))
  }
}

// The same as both of those, partway through a group. Once none is left, `to` may be past `end`.
spec fn is_moving(
  wanted: Wanted,
  all: [u64],
  first: Int,
  next: Int,
  left: u64,
  words: [u64],
  to: Int,
  end: Int,
) -> Bool {
  kept = end - left.count_ones()
  is_left(wanted, all, first, next, left)
    and words.size == all.size
    and 0 <= kept <= next
    and words[..kept] == wanted.only(all[..next])
    and (if left == 0 { to >= kept } else { to == kept })
    and every i in (if left == 0 { first + 64 } else { next })..all.size { words[i] == all[i] }
}

proof fn one_more(wanted: Wanted, all: [u64], next: Int) {
  require 0 <= next < all.size
  claim wanted.only(all[..next + 1])
    == wanted.only(all[..next]) + if wanted.has(all[next]) { [all[next]] } else { [] }
}

proof fn none_between(wanted: Wanted, all: [u64], from: Int, to: Int) {
  require 0 <= from <= to <= all.size, every i in from..to { not wanted.has(all[i]) }
  decreases to - from
  claim wanted.only(all[..to]) == wanted.only(all[..from])

  if from < to { none_between(wanted, all, from, to - 1) }
}

proof fn all_between(wanted: Wanted, all: [u64], from: Int, to: Int) {
  require 0 <= from <= to <= all.size, every i in from..to { wanted.has(all[i]) }
  decreases to - from
  claim wanted.only(all[..to]) == wanted.only(all[..from]) + all[from..to]

  if from < to { all_between(wanted, all, from, to - 1) }
}

proof fn all_in_place(wanted: Wanted, all: [u64], first: Int, found: u64, words: [u64]) {
  require is_picked(wanted, all, first, words, first), is_left(wanted, all, first, first, found)
  require found.count_ones() == 64
  claim is_picked(wanted, all, first + 64, words, first + 64)

  all_between(wanted, all, first, first + 64)
}

proof fn lowest_bit(mask: u64) {
  require mask != 0
  claim 0 <= mask.trailing_zeros() < 64 and has_bit(mask, mask.trailing_zeros())
  claim every k in 0..64 { k >= mask.trailing_zeros() or not has_bit(mask, k) }
  claim every k in 0..64 {
    has_bit(mask & (mask -% 1), k) == (has_bit(mask, k) and k > mask.trailing_zeros())
  }

  claim (mask & (mask -% 1)).count_ones() == mask.count_ones() - 1
}

proof fn move_one(
  wanted: Wanted,
  all: [u64],
  first: Int,
  next: Int,
  left: u64,
  words: [u64],
  to: Int,
  end: Int,
) {
  spec from = first + (left.trailing_zeros() & 63)

  require is_moving(wanted, all, first, next, left, words, to, end), to < first + 64

  claim is_moving(
    wanted,
    all,
    first,
    if left == 0 { next } else { from + 1 },
    left & (left -% 1),
    words.with_item_at(to, words[from]),
    to + 1,
    end,
  )

  if left != 0 {
    lowest_bit(left)
    prove next <= from and wanted.has(all[from])
    none_between(wanted, all, next, from)
    one_more(wanted, all, from)
  }
}
