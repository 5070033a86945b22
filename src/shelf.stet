// A shelf holds the tables of a row of windows. During a pass it's mostly used by one worker, so
// that it stays in that core's cache, but any worker may add to it.

import ./bitmaps
import ./grain { Grain }
import ./pick { group_bytes }
import ./run_list
import ./span { Span }
import ./survey { Survey }
import ./volume { extent_blocks, max_extent_length, word_bytes }
import ./window { Window }

// The first argument picks the shelf, and `windows` are that shelf's.
pub port Shelves {
  // Returns false if a reference has no place in the tables.
  add(shelf: Int, survey: Survey, windows: [Window], references: [u8]) -> Bool
  finish(shelf: Int, windows: [Window], edit scratch: [u8]) -> Finished
  release(shelf: Int) -> List<u64>
}

// `cut_short` holds the highest reference in an open run list that overflowed.
pub type Finished = whole | cut_short(u64) | overflowed

pub locked type Shelf { words: List<u64>, is_cleared: Bool = false }

pub fn Shelf.new(take words: List<u64>) -> Shelf { Shelf { words } }

pub Shelf is Shelves {
  fn add(edit self, _shelf: Int, survey: Survey, windows: [Window], references: [u8]) -> Bool {
    claim never allocates

    if not replace(edit @is_cleared, true) { clear(edit @words, windows) }
    match survey.subject {
      :blocks => add_extents(edit @words, survey, windows, references)
      :files => add_targets(edit @words, survey, windows, references)
    }
  }

  fn finish(edit self, _shelf: Int, windows: [Window], edit scratch: [u8]) -> Finished {
    claim never allocates

    if not replace(edit @is_cleared, true) { clear(edit @words, windows) }
    for window in windows {
      if finish_table(window, edit @words[window.table.start..window.table.end], edit scratch)
          is some(highest) {
        return if window.is_open { :cut_short(highest) } else { :overflowed }
      }
    }

    :whole
  }

  fn release(edit self, _shelf: Int) -> List<u64> { @words.take() }
}

fn clear(edit words: [u64], windows: [Window]) {
  if windows.last() is some(last) { words[..last.table.end].fill(0) }
}

// Returns the window whose table has a place for references to a number.
inline fn window_for(windows: [Window], survey: Survey, number: Int) -> read Window? {
  first_region = windows[0].numbers.start >> survey.region_bits
  window = try windows.get((number >> survey.region_bits) - first_region)
  if window.occupied.has(number) { window } else { none }
}

// Extents are added 64 at a time. The words for one group are fetched while the last one is added.
simd fn add_extents(
  edit words: [u64],
  survey: Survey,
  windows: [Window],
  references: [u8],
) -> Bool {
  claim never allocates

  // A bitmap only starts at a multiple of a word's blocks if its region does.
  is_aligned = bitmaps.cell_bits + survey.grain <= survey.region_bits
  size = if is_aligned { references.size / group_bytes * group_bytes } else { 0 }
  var both = [Claims {}; 2], others = u64(0)
  for group in 0..=size / group_bytes {
    waiting = others
    if group < size / group_bytes {
      edit claims = both[group % 2]
      claims.work_out(references.chunk(group, group_bytes), survey, windows)
      others = claims.locate(words, windows, survey.grain)
    }

    if group == 0 { continue }
    both[(group - 1) % 2].make(edit words)
    var left = waiting
    while left != 0 {
      extent = references.load_le64((group - 1) * group_bytes + left.trailing_zeros() * word_bytes)
      left &= left - 1
      if not add_extent(edit words, survey, windows, extent) { return false }
    }
  }

  for rest in size..references.size by word_bytes {
    if not add_extent(edit words, survey, windows, references.load_le64(rest)) { return false }
  }

  true
}

// For each of 64 extents, its window's position, its start, and the cells that it claims in one
// word. If it isn't that simple, its start is one that no window has.
type Claims {
  windows: [u64; 64] = [0; 64],
  starts: [Int; 64] = [0; 64],
  cells: [u64; 64] = [0; 64],
  places: [Int; 64] = [0; 64],
}

simd fn Claims.work_out(edit self, group: [u8], survey: Survey, windows: [Window]) {
  require group.size == group_bytes

  (region_bits, grain, blocks) = (survey.region_bits, survey.grain, u64(survey.total))
  (first_region, last_window) =
    (u64(windows[0].numbers.start >> region_bits), u64(windows.size - 1))
  for first in 0..64 by 8 {
    var extents = [u64(0); 8], starts = [u64(0); 8], cells = [u64(0); 8]
    for k in 0..8 { extents[k] = group.load_le64((first + k) * word_bytes) }
    for k in 0..8 { starts[k] = extents[k] >> volume.length_bits }
    for k in 0..8 {
      last = starts[k] +% (extents[k] & (max_extent_length - 1))
      cells[k] = if last < blocks { bitmaps.simple_claim(extents[k], grain) } else { 0 }
    }

    for k in 0..8 {
      @windows[first + k] = min((starts[k] >> region_bits) -% first_region, last_window)
    }

    for k in 0..8 {
      @starts[first + k] = if cells[k] == 0 { -1 } else { Int.wrap(starts[k]) }
    }

    for k in 0..8 { @cells[first + k] = cells[k] }
  }
}

// Finds the words of the simple claims that fall in bitmaps of the usual grain, and starts to fetch
// them. Returns a bit for each of the other extents, which then claim nothing here.
// This is a shortcut past `Window.layout`, and has to find the word that its bitmap's `add` would.
simd fn Claims.locate(edit self, words: [u64], windows: [Window], grain: Grain) -> u64 {
  var others = u64(0)
  for k in 0..64 {
    window = windows[@windows[k]]
    var place = window.table.start
    if window.occupied.has(@starts[k]) and window.kind == :bitmaps(u8(grain)) {
      place += bitmaps.header_words
        + ((@starts[k] - window.occupied.start) >> (bitmaps.cell_bits + grain))
      @places[k] = place
    } else {
      (@places[k], @cells[k]) = (0, 0)
      others |= u64(1) << k
    }

    words.prefetch(place)
  }

  others
}

inline fn Claims.make(self, edit words: [u64]) {
  for k in 0..64 { bitmaps.mark(edit words[@places[k]], @cells[k]) }
}

inline fn add_extent(edit words: [u64], survey: Survey, windows: [Window], extent: u64) -> Bool {
  blocks = extent_blocks(extent)
  window = window_for(windows, survey, blocks.start) else return false
  if blocks.end > survey.total { return false }
  edit table = words[window.table.start..window.table.end]
  match window.layout() {
    :bitmaps(layout) => layout.add(edit table, extent)
    :run_list(first) => {
      run_list.add(edit table, extent, blocks.start == first)
      true
    }
    :packed_list(layout) => layout.add(edit table, blocks)
    :empty | :counters(_, _) => false
  }
}

simd fn add_targets(
  edit words: [u64],
  survey: Survey,
  windows: [Window],
  references: [u8],
) -> Bool {
  claim never allocates

  var rest = references
  while not rest.is_empty() {
    file = Int.of(rest.load_le64(0)) else return false
    window = window_for(windows, survey, file) else return false
    edit table = words[window.table.start..window.table.end]
    var added = 1
    match window.layout() {
      :counters(layout, first) => added = layout.add_row(edit table, first, rest) else return false
      :run_list(first) => run_list.add(edit table, u64(file), file == first)
      :packed_list(layout) => {
        if not layout.add(edit table, Span { start: file, end: file + 1 }) { return false }
      }
      :empty | :bitmaps(_) => return false
    }

    rest = rest[added * word_bytes..]
  }

  true
}

// Puts a table in order. If it's a run list that overflowed, this returns its highest reference.
fn finish_table(window: Window, edit table: [u64], edit scratch: [u8]) -> u64? {
  claim never allocates

  match window.layout() {
    :empty => {}
    :packed_list(layout) => layout.finish(edit table, edit scratch)
    :bitmaps(layout) => layout.finish(edit table)
    :run_list(_) => return run_list.finish(edit table)
    :counters(layout, _) => layout.finish(edit table)
  }

  none
}
