// A table with two bits for each cell of 2^grain blocks, for a window where extents are dense. The
// lower says that the cell is claimed, and the higher that it's claimed again. The words are:
//
//   0, 1      the ends of the two extents that reach furthest past the blocks that have bits
//   2         how many ragged extents there have been
//   3…        the cells' bits, lowest first
//   the rest  the ragged extents

import ./grain { Grain, is_ragged, raggedness }
import ./select { keep_two_highest, sort_kept }
import ./span { Span }
import ./volume { extent_blocks, length_bits, max_extent_length }

pub const header_words = 3
pub const cell_bits = 5
pub const cells_per_word = 1 << cell_bits
const ragged_count_at = 2
const lower_bits = u64(0x5555_5555_5555_5555)

// `mapped` is the blocks that have bits. It starts at the start of a cell.
pub data Layout { grain: Grain, mapped: Span }

fn Layout.ragged_start(self) -> Int {
  header_words + @mapped.size().ceil_div(cells_per_word << @grain)
}

// Returns the lower bits that an extent claims, if it's as simple as most are: it keeps to the
// grain, and its cells are all in one word. Otherwise it returns 0. This is for a bitmap that
// starts at a multiple of a word's blocks.
pub inline fn simple_claim(extent: u64, grain: Grain) -> u64 {
  first = (extent >> (length_bits + grain)) & (cells_per_word - 1)
  more = (extent & (max_extent_length - 1)) >> grain
  cells = (lower_bits >> Int((62 -% (more <<% 1)) & 63)) <<% Int((first <<% 1) & 63)
  if ((first +% more) >> cell_bits) | raggedness(extent, grain) == 0 { cells } else { 0 }
}

// Records an extent that starts among the mapped blocks. Returns false if it's ragged, and the list
// of those is full.
pub fn Layout.add(self, edit table: [u64], extent: u64) -> Bool {
  claim never allocates

  if is_ragged(extent, @grain) {
    at = @ragged_start() + Int(table[ragged_count_at])
    if at == table.size { return false }
    table[at] = extent
    table[ragged_count_at] += 1
    return true
  }

  blocks = extent_blocks(extent)
  if blocks.end > @mapped.end { keep_two_highest(edit table[..2], u64(blocks.end)) }
  first = (blocks.start - @mapped.start) >> @grain
  last = (min(blocks.end, @mapped.end) - 1 - @mapped.start) >> @grain
  var cells = lower_bits <<% (2 * (first % cells_per_word))
  for edit word in table[header_words..][first / cells_per_word..last / cells_per_word] {
    mark(edit word, cells)
    cells = lower_bits
  }

  mark(
    edit table[header_words + last / cells_per_word],
    cells & cells_through(last % cells_per_word),
  )
  true
}

inline fn cells_through(last: Int) -> u64 { lower_bits >> (62 - 2 * last) }

// Claims the cells whose lower bits are given.
pub inline fn mark(edit word: u64, cells: u64) { word |= cells | ((word & cells) <<% 1) }

pub fn Layout.finish(self, edit table: [u64]) {
  claim never allocates

  ragged = Int(table[ragged_count_at])
  sort_kept(edit table[@ragged_start()..], ragged)
}

// Visits runs of a finished table, in order of their starts, that claim the same blocks as the
// extents did. They claim a block twice or more exactly if the extents did.
pub fn Layout.each_run<E>(self, table: [u64], visit: fn(Span) fails E) {
  ragged = table[@ragged_start()..][..Int(table[ragged_count_at])]
  var next = 0
  @each_mapped_run(table, run => {
    while next < ragged.size and extent_blocks(ragged[next]).start < run.start {
      visit(extent_blocks(ragged[next]))
      next += 1
    }

    visit(run)
  })

  for extent in ragged[next..] { visit(extent_blocks(extent)) }
}

fn Layout.each_mapped_run<E>(self, table: [u64], visit: fn(Span) fails E) {
  var start = @mapped.start, claims = 0, previous = u64(0)
  for index, word in table[header_words..@ragged_start()] {
    // These are the cells that differ from the cell before them.
    changes = word ^ ((word <<% 2) | (previous >> 62))
    var edges = (changes | (changes >> 1)) & lower_bits
    previous = word
    while edges != 0 {
      position = edges.trailing_zeros()
      edges &= edges - 1
      end = @mapped.start + ((cells_per_word * index + position / 2) << @grain)
      for _ in 0..claims { visit(Span { start, end }) }
      start = end
      claims = ((word >> position) & 3).count_ones()
    }
  }

  for _ in 0..claims { visit(Span { start, end: @mapped.end }) }
  for end in table[..2] {
    if end > @mapped.end { visit(Span { start: @mapped.end, end: Int(end) }) }
  }
}

test "the runs claim each block as often as the extents did, up to twice" (draws: List<(u8, u8)>) {
  grain = each(0, 1, 3)
  layout = Layout {
    grain,
    mapped: Span { start: 1024, end: 1024 + (each(1, 32, 33, 200) << grain) },
  }

  var table = List.filled(layout.ragged_start() + draws.size, u64(0))
  var expected = [0; 1600], found = [0; 1600], latest = 0
  for index, (offset, extra) in draws {
    step = if index % 4 == 3 { 1 } else { 1 << grain }
    start = layout.mapped.start + Int(offset) % layout.mapped.size() / step * step
    blocks = Span { start, end: start + (Int(extra) + 1).round_up(step) }
    extent = volume.extent_word(blocks)
    if simple_claim(extent, grain) != 0 and blocks.end <= layout.mapped.end {
      mark(
        edit table[header_words + ((start - 1024) >> (cell_bits + grain))],
        simple_claim(extent, grain),
      )
    } else {
      expect layout.add(edit table, extent)
    }

    for block in start..blocks.end { expected[block] = min(expected[block] + 1, 2) }
  }

  layout.finish(edit table)
  layout.each_run(table, run => {
    expect latest <= run.start < run.end
    latest = run.start
    for block in run.start..run.end { found[block] = min(found[block] + 1, 2) }
  })

  expect found == expected
}

test "a ragged extent that there's no room for is refused" {
  layout = Layout { grain: 2, mapped: Span { start: 0, end: 8 } }
  var table = [u64(0); header_words + 2]
  ragged = volume.extent_word(Span { start: 4, end: 7 })
  expect layout.add(edit table, ragged)
  expect not layout.add(edit table, ragged)
}
