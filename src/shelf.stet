// A shelf holds the tables of a row of windows. During a pass it's mostly used by one worker, so
// that it stays in that core's cache, but any worker may add to it.

import ./bitmaps
import ./counters
import ./packed_list
import ./run_list
import ./span { Span }
import ./survey { Survey }
import ./volume { extent_blocks, word_bytes }
import ./window { Window }

// The first argument picks the shelf, and `windows` are that shelf's.
pub port Shelves {
  // Returns false if a reference has no place in the tables.
  add(shelf: Int, survey: Survey, windows: [Window], references: [u8]) -> Bool
  finish(shelf: Int, windows: [Window], edit scratch: [u8]) -> Finished
  release(shelf: Int) -> List<u64>
}

// `cut_short` holds the highest reference in an open run list that overflowed.
pub type Finished = whole | cut_short(u64) | overflowed

pub locked type Shelf { words: List<u64>, is_cleared: Bool = false }

pub fn Shelf.new(take words: List<u64>) -> Shelf { Shelf { words } }

pub Shelf is Shelves {
  fn add(edit self, _shelf: Int, survey: Survey, windows: [Window], references: [u8]) -> Bool {
    if not replace(edit @is_cleared, true) { clear(edit @words, windows) }
    match survey.subject {
      :blocks => add_extents(edit @words, survey, windows, references)
      :files => add_targets(edit @words, survey, windows, references)
    }
  }

  fn finish(edit self, _shelf: Int, windows: [Window], edit scratch: [u8]) -> Finished {
    if not replace(edit @is_cleared, true) { clear(edit @words, windows) }
    for window in windows {
      if finish_table(window, edit @words[window.table.start..window.table.end], edit scratch)
          is some(highest) {
        return if window.is_open { :cut_short(highest) } else { :overflowed }
      }
    }

    :whole
  }

  fn release(edit self, _shelf: Int) -> List<u64> { @words.take() }
}

fn clear(edit words: [u64], windows: [Window]) {
  if windows.last() is some(last) { words[..last.table.end].fill(0) }
}

// The simple claims of this many extents are worked out, and their words fetched, before any is
// made.
const batch_size = 128

fn add_extents(edit words: [u64], survey: Survey, windows: [Window], references: [u8]) -> Bool {
  claim never allocates

  region_bits = survey.region_bits
  first_region = windows[0].numbers.start >> region_bits
  var places: [Size; batch_size] = [0; batch_size], claims = [u64(0); batch_size]
  for batch in references.chunks(batch_size * word_bytes) {
    var count: Size = 0
    for i in 0..batch.size / word_bytes {
      extent = batch.load_le64(i * word_bytes)
      region = extent_blocks(extent).start >> region_bits
      window = windows.get(region - first_region) else return false
      if window.kind is :bitmaps(grain)
          and bitmaps.Layout { grain, mapped: window.occupied }.simple_claim(extent)
            is some((at, cells)) {
        (places[count], claims[count]) = (window.table.start + at, cells)
        words.prefetch(window.table.start + at)
        count += 1
      } else if not add_extent(edit words, window, extent, survey.total) {
        return false
      }
    }

    for i in 0..count { bitmaps.mark(edit words[places[i]], claims[i]) }
  }

  true
}

fn add_extent(edit words: [u64], window: Window, extent: u64, total: Size) -> Bool {
  blocks = extent_blocks(extent)
  if not window.occupied.has(blocks.start) or blocks.end > total { return false }
  edit table = words[window.table.start..window.table.end]
  match window.kind {
    :bitmaps(grain) => bitmaps.Layout { grain, mapped: window.occupied }.add(edit table, extent)
    :run_list => {
      run_list.add(edit table, extent, blocks.start == window.numbers.start)
      true
    }
    :packed_list(length_bits) =>
      packed_list.Layout { start: window.occupied.start, length_bits }.add(edit table, blocks)
    :empty | :counters(_) => false
  }
}

fn add_targets(edit words: [u64], survey: Survey, windows: [Window], references: [u8]) -> Bool {
  claim never allocates

  first_region = windows[0].numbers.start >> survey.region_bits
  var rest = references
  while not rest.is_empty() {
    file = Int.of(rest.load_le64(0)) else return false
    window = windows.get((file >> survey.region_bits) - first_region) else return false
    if not window.occupied.has(file) { return false }
    edit table = words[window.table.start..window.table.end]
    var added = 1
    match window.kind {
      :counters(bits) => {
        layout = counters.Layout { bits, count: window.occupied.size() }
        added = layout.add_row(edit table, window.occupied.start, rest) else return false
      }
      :run_list => run_list.add(edit table, u64(file), file == window.numbers.start)
      :packed_list(length_bits) => {
        layout = packed_list.Layout { start: window.occupied.start, length_bits }
        if not layout.add(edit table, Span { start: file, end: file + 1 }) { return false }
      }
      :empty | :bitmaps(_) => return false
    }

    rest = rest[added * word_bytes..]
  }

  true
}

// Puts a table in order. If it's a run list that overflowed, this returns its highest reference.
fn finish_table(window: Window, edit table: [u64], edit scratch: [u8]) -> u64? {
  claim never allocates

  match window.kind {
    :empty => {}
    :packed_list(length_bits) => packed_list.Layout {
      start: window.occupied.start,
      length_bits,
    }.finish(edit table, edit scratch)
    :bitmaps(grain) => bitmaps.Layout { grain, mapped: window.occupied }.finish(edit table)
    :run_list => return run_list.finish(edit table)
    :counters(bits) => counters.Layout { bits, count: window.occupied.size() }.finish(edit table)
  }

  none
}
