// Why marking a bitmap's cells claims an extent's blocks, and no others.

part of bitmaps

spec fn marked_word(word: u64, cells: u64) -> u64 { word | cells | ((word & cells) <<% 1) }

// Marking raises just the given cells.
pub proof fn marking_counts(word: u64, cells: u64, cell: Int) {
  require is_tidy(word), cells & ~lower_bits == 0, 0 <= cell < cells_per_word
  claim is_tidy(marked_word(word, cells)) by bits
  claim level(marked_word(word, cells), cell)
    == min(2, level(word, cell) + Int(has_bit(cells, 2 * cell))) by bits
}

// Whether the word at `at` has had those of its cells raised that are from `first` to `last`.
spec fn is_marked(before: u64, after: u64, at: Int, first: Int, last: Int) -> Bool {
  if at < first / cells_per_word or at > last / cells_per_word { return after == before }
  not is_tidy(before)
    or is_tidy(after) and every cell in 0..cells_per_word {
      level(after, cell)
        == min(2, level(before, cell) + Int(first <= cells_per_word * at + cell <= last))
    }
}

spec fn cells_from(at: Int, first: Size) -> u64 {
  if at == first / cells_per_word {
    lower_bits <<% (2 * (first % cells_per_word))
  } else {
    lower_bits
  }
}

proof fn row_of_cells(from: Int, to: Int, cell: Int) {
  spec cells = (lower_bits <<% (2 * from)) & (lower_bits >> (62 - 2 * to))

  require 0 <= from < 32, 0 <= to < 32, 0 <= cell < 32

  claim cells & ~lower_bits == 0 and has_bit(cells, 2 * cell) == (from <= cell <= to) by bits
  claim to < 31 or cells == lower_bits <<% (2 * from) by bits
}

proof fn claimed_in_word(at: Int, first: Size, last: Size, word: u64, cells: u64) {
  require first / cells_per_word <= at <= last / cells_per_word
  require cells
    == if at < last / cells_per_word {
      cells_from(at, first)
    } else {
      cells_from(at, first) & (lower_bits >> (62 - 2 * (last % cells_per_word)))
    }

  claim is_marked(word, marked_word(word, cells), at, first, last)

  (from, to) = (max(first - cells_per_word * at, 0), min(last - cells_per_word * at, 31))
  row_of_cells(from, to, 0)
  if is_tidy(word) {
    marking_counts(word, cells, 0)
    prove every cell in 0..cells_per_word {
      level(marked_word(word, cells), cell) == min(2, level(word, cell) + Int(from <= cell <= to))
    } by {
      row_of_cells(from, to, cell)
      marking_counts(word, cells, cell)
    }
  }
}

// An extent that keeps to the grain has whole cells.
proof fn cells_of_extent(layout: Layout, extent: u64, block: Int) {
  spec start = extent >> length_bits
  spec end = (extent >> length_bits) + (extent & 0xffff) + 1
  spec base = layout.mapped.start
  spec limit = layout.mapped.end
  spec grain = layout.grain

  require not is_ragged(extent, grain), base % (1 << grain) == 0
  require base <= start < limit, base <= block < limit

  claim has_block(extent, block)
    == ((start - base) >> grain <= (block - base) >> grain <= (min(end, limit) - 1 - base) >> grain)
  claim header_words + ((block - base) >> grain) / cells_per_word < layout.ragged_start()

  whole_cells(start, end, base, limit, block, grain)
}

proof fn whole_cells(start: Int, end: Int, base: Int, limit: Int, block: Int, grain: Grain) {
  require start % (1 << grain) == 0, (end - start) % (1 << grain) == 0, base % (1 << grain) == 0
  require 0 <= base <= start < end, start < limit, base <= block < limit
  claim (start <= block) == ((start - base) >> grain <= (block - base) >> grain)
  claim (block < end) == ((block - base) >> grain <= (min(end, limit) - 1 - base) >> grain)
}

proof fn cells_in_one_word(extent: u64, grain: Grain, block: Size) {
  spec start = extent >> length_bits
  spec first = (extent >> (length_bits + grain)) & 31
  spec more = (extent & 0xffff) >> grain

  require not is_ragged(extent, grain), first + more < 32

  claim has_block(extent, block)
    == (block >> (grain + cell_bits) == start >> (grain + cell_bits)
      and first <= (block >> grain) & 31 <= first + more)

  end = start + (extent & 0xffff) + 1
  whole_cells(start, end, 0, max(end, block + 1), block, grain)
  prove (end - 1) >> grain == (start >> grain) + more
  prove first == (start >> grain) % 32
  prove block >> (grain + cell_bits) == (block >> grain) / 32
  prove start >> (grain + cell_bits) == (start >> grain) / 32
}

proof fn simple_cells(first: u64, more: u64, cell: Int) {
  require first < 32, more < 32, first +% more < 32, 0 <= cell < 32
  claim has_bit(
    (lower_bits >> Int((62 -% (more <<% 1)) & 63)) <<% Int((first <<% 1) & 63),
    2 * cell,
  ) == (first <= cell <= first +% more) by bits
}

proof fn marked(
  layout: Layout,
  original: [u64],
  before: [u64],
  after: [u64],
  extent: u64,
  first: Int,
  last: Int,
) {
  spec start = extent >> length_bits
  spec end = (extent >> length_bits) + (extent & 0xffff) + 1
  spec base = layout.mapped.start
  spec limit = layout.mapped.end

  require layout.is_sound(original), base <= start < limit, not is_ragged(extent, layout.grain)
  require first == (start - base) >> layout.grain
  require last == (min(end, limit) - 1 - base) >> layout.grain
  require before.size == original.size, after.size == original.size
  require every at in ragged_count_at..original.size { before[at] == original[at] }
  require every at in 0..header_words { after[at] == before[at] }
  require after[0] >= after[1],
    every block: Size {
      block < limit
        or Int(after[0] > block) + Int(after[1] > block)
          == min(2, Int(original[0] > block) + Int(original[1] > block) + Int(end > block))
    }

  require every at in 0..after.size - header_words {
    is_marked(before[header_words..][at], after[header_words..][at], at, first, last)
  }

  claim layout.is_sound(after)
  claim every block: Size {
    if block >= base {
      layout.claims(after, block)
        == min(2, layout.claims(original, block) + Int(has_block(extent, block)))
    }
  }

  cells_of_extent(layout, extent, min(end, limit) - 1)

  prove layout.ragged(after) == layout.ragged(original)
  prove every block: Size {
    if block >= base {
      layout.even_claims(after, block)
        == min(2, layout.even_claims(original, block) + Int(has_block(extent, block)))
    }
  } by {
    if block < limit { cells_of_extent(layout, extent, block) }
  }
}

proof fn listed(layout: Layout, before: [u64], after: [u64], extent: u64) {
  require layout.is_sound(before), after.size == before.size

  spec place = layout.ragged_start() + before[ragged_count_at]

  require place < before.size, after[place] == extent
  require after[ragged_count_at] == before[ragged_count_at] + 1
  require every at in 0..before.size {
    at == place or at == ragged_count_at or after[at] == before[at]
  }

  claim layout.is_sound(after)
  claim every block: Size {
    if block >= layout.mapped.start {
      layout.claims(after, block)
        == min(2, layout.claims(before, block) + Int(has_block(extent, block)))
    }
  }

  prove layout.ragged(after) == layout.ragged(before) + [extent]
  same_cells(layout, before, after)
}

proof fn same_cells(layout: Layout, before: [u64], after: [u64]) {
  require layout.is_sound(before), after.size == before.size
  require every at in 0..layout.ragged_start() { at == ragged_count_at or after[at] == before[at] }
  claim every block: Size {
    if block >= layout.mapped.start {
      layout.even_claims(after, block) == layout.even_claims(before, block)
    }
  } by {
    prove block >= layout.mapped.end
      or header_words + ((block - layout.mapped.start) >> layout.grain) / cells_per_word
        < layout.ragged_start()
  }
}
