// A shelf holds the tables of a row of windows. During a pass it's mostly used by one worker, so
// that it stays in that core's cache, but any worker may add to it.

import ./bitmaps
import ./counters
import ./run_list
import ./survey { Survey }
import ./volume { extent_blocks, word_bytes }
import ./window { Window }

// The first argument picks the shelf, and `windows` are that shelf's.
pub port Shelves {
  // Returns false if a reference has no place in the tables.
  add(shelf: Int, survey: Survey, windows: [Window], references: [u8]) -> Bool
  finish(shelf: Int, windows: [Window]) -> Finished
  release(shelf: Int) -> List<u64>
}

// `cut_short` holds the highest reference in an open run list that overflowed.
pub type Finished = whole | cut_short(u64) | overflowed

pub locked type Shelf { words: List<u64>, is_cleared: Bool = false }

pub fn Shelf.new(take words: List<u64>) -> Shelf { Shelf { words } }

pub Shelf is Shelves {
  fn add(edit self, _shelf: Int, survey: Survey, windows: [Window], references: [u8]) -> Bool {
    if not replace(edit @is_cleared, true) { clear(edit @words, windows) }
    match survey.subject {
      :blocks => add_extents(edit @words, survey, windows, references)
      :files => add_targets(edit @words, survey, windows, references)
    }
  }

  fn finish(edit self, _shelf: Int, windows: [Window]) -> Finished {
    if not replace(edit @is_cleared, true) { clear(edit @words, windows) }
    for window in windows {
      if finish_table(window, edit @words[window.table.start..window.table.end]) is some(highest) {
        return if window.is_open { :cut_short(highest) } else { :overflowed }
      }
    }

    :whole
  }

  fn release(edit self, _shelf: Int) -> List<u64> { @words.take() }
}

fn clear(edit words: [u64], windows: [Window]) {
  if windows.last() is some(last) { words[..last.table.end].fill(0) }
}

fn add_extents(edit words: [u64], survey: Survey, windows: [Window], references: [u8]) -> Bool {
  claim never allocates

  first_region = windows[0].numbers.start >> survey.region_bits
  for i in 0..references.size / word_bytes {
    reference = references.load_le64(i * word_bytes)
    blocks = extent_blocks(reference)
    window = windows.get((blocks.start >> survey.region_bits) - first_region) else return false
    if not window.occupied.has(blocks.start) or blocks.end > survey.total { return false }
    edit table = words[window.table.start..window.table.end]
    match window.kind {
      :bitmaps => bitmaps.add(edit table, window.occupied, blocks)
      :run_list => run_list.add(edit table, reference, blocks.start == window.numbers.start)
      :empty | :counters(_) => return false
    }
  }

  true
}

fn add_targets(edit words: [u64], survey: Survey, windows: [Window], references: [u8]) -> Bool {
  claim never allocates

  first_region = windows[0].numbers.start >> survey.region_bits
  var rest = references
  while not rest.is_empty() {
    file = Int.of(rest.load_le64(0)) else return false
    window = windows.get((file >> survey.region_bits) - first_region) else return false
    if not window.occupied.has(file) { return false }
    edit table = words[window.table.start..window.table.end]
    var added = 1
    match window.kind {
      :counters(bits) => {
        layout = counters.Layout { bits, count: window.occupied.size() }
        added = layout.add_row(edit table, window.occupied.start, rest) else return false
      }
      :run_list => run_list.add(edit table, u64(file), file == window.numbers.start)
      :empty | :bitmaps => return false
    }

    rest = rest[added * word_bytes..]
  }

  true
}

// Puts a table in order. If it's a run list that overflowed, this returns its highest reference.
fn finish_table(window: Window, edit table: [u64]) -> u64? {
  claim never allocates

  match window.kind {
    :empty | :bitmaps => {}
    :run_list => return run_list.finish(edit table)
    :counters(bits) => counters.Layout { bits, count: window.occupied.size() }.finish(edit table)
  }

  none
}
