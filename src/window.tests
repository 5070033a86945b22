import sim

fn region(references: Size, size: Size) -> Region {
  Region { references, occupied: Span { start: 500, end: 500 + size } }
}

test choose {
  :blocks, region(0, 0), 10_000         => :empty
  :blocks, region(1000, 4000), 10_000   => :bitmaps(0)
  :blocks, region(100, 4000), 10_000    => :run_list
  :files, region(10, 4000), 10_000      => :run_list
  :files, region(180, 4000), 10_000     => :counters(1)
  :files, region(500, 4000), 10_000     => :counters(2)
  :files, region(4000, 4000), 10_000    => :counters(4)
  :files, region(1 << 40, 4000), 10_000 => :counters(32)
}

test "a bitmap has a cell for each cluster, unless too many extents are ragged" {
  dense = region(1000, 4000)
  expect choose(:blocks, Region { ..dense, ragged: 90 }, 10_000, 2) == :bitmaps(2)
  expect choose(:blocks, Region { ..dense, ragged: each(100, too_ragged) }, 10_000, 2)
    == :bitmaps(0)
}

test "a run list is packed if its references fit in half a word, and there's room to sort them" {
  sparse = Region { ..region(100, 1 << 22), length_bits: 10 }
  expect choose(:blocks, sparse, 10_000, sortable: 100) == :packed_list(10)
  expect choose(:blocks, sparse, 10_000, sortable: 99) == :run_list
  expect choose(:blocks, Region { ..sparse, length_bits: 11 }, 10_000, sortable: 100) == :run_list
  expect choose(:blocks, sparse, 40, sortable: 100) == :run_list
}

test "counters are wider when each of many windows would need room for the overflows" {
  expect choose(:files, region(4000, 4000), 100) == :counters(8)
  expect choose(:files, region(4000, 4000), min_table_words) == :counters(16)
}

test "the budget has a window's real size" {
  var windows = List<Window>()
  expect sim.bytes_allocated(() => windows.reserve_exact(64)) == 64 * budget.window_bytes
}
