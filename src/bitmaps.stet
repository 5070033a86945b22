// A table with two bits for each block, for a window where extents are dense. Its words are:
//
//   0, 1  the ends of the two extents that reach furthest past the blocks that have bits
//   2…    for each 64 blocks, a word of those that are claimed, and one of those claimed again

import ./select { keep_two_highest }
import ./span { Span }

pub const header_words = 2

// Records an extent that starts among the `mapped` blocks.
pub fn add(edit table: [u64], mapped: Span, extent: Span) {
  claim never allocates

  if extent.end > mapped.end {
    keep_two_highest(edit table[..header_words], u64(extent.end))
  }

  last = min(extent.end, mapped.end) - 1 - mapped.start
  first = extent.start - mapped.start
  var mask = bits_from(first & 63)
  for group in first >> 6..last >> 6 {
    mark(edit table, group, mask)
    mask = u64.max_value()
  }

  mark(edit table, last >> 6, mask & bits_through(last & 63))
}

fn bits_from(position: Int) -> u64 { u64.max_value() <<% position }

fn bits_through(position: Int) -> u64 { u64.max_value() >> (63 - position) }

fn mark(edit table: [u64], group: Int, mask: u64) {
  at = header_words + 2 * group
  table[at + 1] |= table[at] & mask
  table[at] |= mask
}

// Visits runs, in order of their starts, that claim the same blocks as the extents did. They claim
// a block twice if the extents claimed it twice or more.
pub fn each_run<E>(table: [u64], mapped: Span, visit: fn(Span) fails E) {
  var start = mapped.start, claims = 0, last_once = u64(0), last_twice = u64(0)
  for group in 0..mapped.size().ceil_div(64) {
    (once, twice) = (table[header_words + 2 * group], table[header_words + 2 * group + 1])

    // These are the blocks that differ from the block before them.
    var edges = (once ^ ((once <<% 1) | last_once)) | (twice ^ ((twice <<% 1) | last_twice))
    (last_once, last_twice) = (once >> 63, twice >> 63)
    while edges != 0 {
      position = edges.trailing_zeros()
      edges &= edges - 1
      end = mapped.start + 64 * group + position
      for _ in 0..claims { visit(Span { start, end }) }
      start = end
      claims = Int((once >> position) & 1) + Int((twice >> position) & 1)
    }
  }

  for _ in 0..claims { visit(Span { start, end: mapped.end }) }
  for end in table[..header_words] {
    if end > mapped.end { visit(Span { start: mapped.end, end: Int(end) }) }
  }
}

test "the runs claim each block as often as the extents did, up to twice" (draws: List<(u8, u8)>) {
  mapped = Span { start: 1000, end: 1000 + each(1, 64, 65, 200) }
  var table = List.filled(header_words + 2 * mapped.size().ceil_div(64), u64(0))
  var expected = [0; 1500], found = [0; 1500], latest = 0
  for (offset, extra) in draws {
    start = mapped.start + Int(offset) % mapped.size()
    add(edit table, mapped, Span { start, end: start + 1 + extra })
    for block in start..=start + extra { expected[block] = min(expected[block] + 1, 2) }
  }

  each_run(table, mapped, run => {
    expect latest <= run.start < run.end
    latest = run.start
    for block in run.start..run.end { found[block] += 1 }
  })

  expect found == expected
}
