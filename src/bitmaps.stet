// A table with two bits for each cell of 2^grain blocks, for a window where extents are dense. The
// lower says that the cell is claimed, and the higher that it's claimed again. The words are:
//
//   0, 1      the ends of the two extents that reach furthest past the blocks that have bits
//   2         how many ragged extents there have been
//   3…        the cells' bits, lowest first
//   the rest  the ragged extents

import ./grain { Grain, is_ragged, raggedness }
import ./select { keep_two_highest, sort_kept }
import ./span { Span }
import ./volume { extent_blocks, has_block, length_bits, max_extent_length }

part proofs/bitmaps

pub const header_words = 3
pub const cell_bits = 5
pub const cells_per_word = 1 << cell_bits
const ragged_count_at = 2
const lower_bits = u64(0x5555_5555_5555_5555)

// `mapped` is the blocks that have bits. It starts at the start of a cell.
pub data Layout { grain: Grain, mapped: Span }

fn Layout.ragged_start(self) -> Int {
  header_words + @mapped.size().ceil_div(cells_per_word << @grain)
}

// Returns how many times one of a word's cells is claimed, counting no further than two.
spec fn level(word: u64, cell: Int) -> Int {
  if not has_bit(word, 2 * cell) { 0 } else if has_bit(word, 2 * cell + 1) { 2 } else { 1 }
}

// Whether no cell is claimed again without being claimed.
spec fn is_tidy(word: u64) -> Bool { (word >> 1) & lower_bits & ~word == 0 }

spec fn Layout.is_sound(self, table: [u64]) -> Bool {
  @mapped.start < @mapped.end
    and @mapped.start % (1 << @grain) == 0
    and header_words < @ragged_start() <= table.size
    and table[ragged_count_at] <= table.size - @ragged_start()
    and table[0] >= table[1]
    and every at in header_words..@ragged_start() { is_tidy(table[at]) }
}

spec fn Layout.ragged(self, table: [u64]) -> [u64] {
  require @is_sound(table)

  table[@ragged_start()..][..table[ragged_count_at]]
}

// This and the next say how many times a block is claimed, counting no further than two.
spec fn Layout.even_claims(self, table: [u64], block: Int) -> Int {
  require table.size >= header_words, block >= @mapped.start

  if block >= @mapped.end { return Int(table[0] > block) + Int(table[1] > block) }
  cell = (block - @mapped.start) >> @grain
  level(table.get(header_words + cell / cells_per_word) else 0, cell % cells_per_word)
}

spec fn Layout.claims(self, table: [u64], block: Int) -> Int {
  require @is_sound(table), block >= @mapped.start

  min(2, @even_claims(table, block) + @ragged(table).count(extent => has_block(extent, block)))
}

pub proof fn starts_empty(layout: Layout, table: [u64], block: Size) {
  require layout.is_sound(table), every word in table { word == 0 }, block >= layout.mapped.start
  claim layout.claims(table, block) == 0
}

// Returns the lower bits that an extent claims, if it's as simple as most are: it keeps to the
// grain, and its cells are all in one word. Otherwise it returns 0. This is for a bitmap that
// starts at a multiple of a word's blocks.
pub inline fn simple_claim(extent: u64, grain: Grain) -> u64 {
  spec start = extent >> length_bits
  spec word_bits = grain + cell_bits
  claim result & ~lower_bits == 0
  claim every block: Size {
    if result != 0 {
      has_block(extent, block)
        == (block >> word_bits == start >> word_bits
          and has_bit(result, 2 * ((block >> grain) & (cells_per_word - 1))))
    }
  }

  first = (extent >> (length_bits + grain)) & (cells_per_word - 1)
  more = (extent & (max_extent_length - 1)) >> grain
  cells = (lower_bits >> Int((62 -% (more <<% 1)) & 63)) <<% Int((first <<% 1) & 63)
  prove every block: Size {
    if (first +% more) >> cell_bits == 0 and not is_ragged(extent, grain) {
      has_block(extent, block)
        == (block >> word_bits == start >> word_bits
          and has_bit(cells, 2 * ((block >> grain) & (cells_per_word - 1))))
    }
  } by {
    cells_in_one_word(extent, grain, block)
    simple_cells(first, more, (block >> grain) & (cells_per_word - 1))
  }

  if ((first +% more) >> cell_bits) | raggedness(extent, grain) == 0 { cells } else { 0 }
}

// Records an extent that starts among the mapped blocks. Returns false if it's ragged, and the list
// of those is full.
pub fn Layout.add(self, edit table: [u64], extent: u64) -> Bool {
  claim never allocates
  spec applies = @is_sound(old table) and @mapped.start <= extent >> length_bits < @mapped.end
  claim if applies { @is_sound(table) }
  claim if applies {
    every block: Size {
      if block >= @mapped.start {
        @claims(table, block)
          == min(2, @claims(old table, block) + Int(result and has_block(extent, block)))
      }
    }
  }

  claim result
    or is_ragged(extent, @grain) and @ragged_start() + table[ragged_count_at] == table.size

  if is_ragged(extent, @grain) {
    at = @ragged_start() + Int(table[ragged_count_at])
    if at == table.size { return false }
    table[at] = extent
    table[ragged_count_at] += 1
    proof if applies { listed(self, old table, table, extent) }
    return true
  }

  blocks = extent_blocks(extent)
  if blocks.end > @mapped.end { keep_two_highest(edit table[..2], u64(blocks.end)) }
  first = (blocks.start - @mapped.start) >> @grain
  last = (min(blocks.end, @mapped.end) - 1 - @mapped.start) >> @grain
  spec before = table
  mark_cells(edit table[header_words..], first, last)
  proof if applies { marked(self, old table, before, table, extent, first, last) }
  true
}

// Claims the cells from `first` to `last`, and `last` itself.
inline fn mark_cells(edit words: [u64], first: Size, last: Size) {
  require first <= last, last / cells_per_word < words.size
  claim every at in 0..words.size { is_marked((old words)[at], words[at], at, first, last) }

  var cells = lower_bits <<% (2 * (first % cells_per_word))
  for at in first / cells_per_word..last / cells_per_word {
    invariant cells == cells_from(at, first)
    invariant every other in 0..words.size {
      if first / cells_per_word <= other < at {
        is_marked((old words)[other], words[other], other, first, last)
      } else {
        words[other] == (old words)[other]
      }
    }

    proof claimed_in_word(at, first, last, words[at], cells)
    mark(edit words[at], cells)
    cells = lower_bits
  }

  cells &= cells_through(last % cells_per_word)
  proof claimed_in_word(last / cells_per_word, first, last, words[last / cells_per_word], cells)
  mark(edit words[last / cells_per_word], cells)
}

inline fn cells_through(last: Int) -> u64 { lower_bits >> (62 - 2 * last) }

// Claims the cells whose lower bits are given.
pub inline fn mark(edit word: u64, cells: u64) {
  claim word == marked_word(old word, cells)

  word |= cells | ((word & cells) <<% 1)
}

pub fn Layout.finish(self, edit table: [u64]) {
  claim never allocates
  claim if @is_sound(old table) {
    @is_sound(table) and every block: Size {
      if block >= @mapped.start { @claims(table, block) == @claims(old table, block) }
    }
  }

  ragged = Int(table[ragged_count_at])
  sort_kept(edit table[@ragged_start()..], ragged)
  proof if @is_sound(old table) {
    same_cells(self, old table, table)
    prove is_permutation(@ragged(table), @ragged(old table))
  }
}

// Visits runs of a finished table, in order of their starts, that claim the same blocks as the
// extents did. They claim a block twice or more exactly if the extents did.
pub fn Layout.each_run<E>(self, table: [u64], visit: fn(Span) fails E) {
  ragged = table[@ragged_start()..][..Int(table[ragged_count_at])]
  var next = 0
  @each_mapped_run(table, run => {
    while next < ragged.size and extent_blocks(ragged[next]).start < run.start {
      visit(extent_blocks(ragged[next]))
      next += 1
    }

    visit(run)
  })

  for extent in ragged[next..] { visit(extent_blocks(extent)) }
}

fn Layout.each_mapped_run<E>(self, table: [u64], visit: fn(Span) fails E) {
  var start = @mapped.start, claims = 0, previous = u64(0)
  for index, word in table[header_words..@ragged_start()] {
    var edges = edges_in(word, previous)
    previous = word
    while edges != 0 {
      position = edges.trailing_zeros()
      edges &= edges - 1
      end = @mapped.start + ((cells_per_word * index + position / 2) << @grain)
      for _ in 0..claims { visit(Span { start, end }) }
      start = end
      claims = ((word >> position) & 3).count_ones()
    }
  }

  for _ in 0..claims { visit(Span { start, end: @mapped.end }) }
  for end in table[..2] {
    if end > @mapped.end { visit(Span { start: @mapped.end, end: Int(end) }) }
  }
}

// Returns the lower bits of the cells that differ from the cell before them.
inline fn edges_in(word: u64, previous: u64) -> u64 {
  claim result & ~lower_bits == 0
  claim every cell in 0..32 {
    if is_tidy(word) and is_tidy(previous) {
      has_bit(result, 2 * cell)
        == (level(word, cell)
          != if cell == 0 { level(previous, 31) } else { level(word, cell - 1) })
    }
  } by bits

  changes = word ^ ((word <<% 2) | (previous >> 62))
  (changes | (changes >> 1)) & lower_bits
}

test "the runs claim each block as often as the extents did, up to twice" (draws: List<(u8, u8)>) {
  grain = each(0, 1, 3)
  layout = Layout {
    grain,
    mapped: Span { start: 1024, end: 1024 + (each(1, 32, 33, 200) << grain) },
  }

  var table = List.filled(layout.ragged_start() + draws.size, u64(0))
  var expected = [0; 1600], found = [0; 1600], latest = 0
  for index, (offset, extra) in draws {
    step = if index % 4 == 3 { 1 } else { 1 << grain }
    start = layout.mapped.start + Int(offset) % layout.mapped.size() / step * step
    blocks = Span { start, end: start + (Int(extra) + 1).round_up(step) }
    extent = volume.extent_word(blocks)
    if simple_claim(extent, grain) != 0 and blocks.end <= layout.mapped.end {
      mark(
        edit table[header_words + ((start - 1024) >> (cell_bits + grain))],
        simple_claim(extent, grain),
      )
    } else {
      expect layout.add(edit table, extent)
    }

    for block in start..blocks.end { expected[block] = min(expected[block] + 1, 2) }
  }

  layout.finish(edit table)
  layout.each_run(table, run => {
    expect latest <= run.start < run.end
    latest = run.start
    for block in run.start..run.end { found[block] = min(found[block] + 1, 2) }
  })

  expect found == expected
}

test "a ragged extent that there's no room for is refused" {
  layout = Layout { grain: 2, mapped: Span { start: 0, end: 8 } }
  var table = [u64(0); header_words + 2]
  ragged = volume.extent_word(Span { start: 4, end: 7 })
  expect layout.add(edit table, ragged)
  expect not layout.add(edit table, ragged)
}
