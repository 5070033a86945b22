// Lays out the tables for checking the folder tree, and so settles how many passes that takes.
//
// Files are taken in windows of one size, a pass for each, to find the tree's faults. If anything
// is cut off, they're taken again in wider windows, to list it.

import ./budget { min_table_words }
import ./row { Row }
import ./span { Span }
import ./volume { Counts }

// A file's tally has this many bits, and then an entry's number, a folder's or a count.
pub const tally_flag_bits = 6

const standing_bits = 2
const doubt_bits = 1
const verdict_bits = 2

// The standings and their doubts get up to one word in this many. They only save climbing, while
// the room that's left for the tallies sets the number of passes.
const standings_share = 4

// The zones' folders only save reading, so they're left out if they'd take over one in this many.
const zones_share = 8

pub type TreePlan {
  pub readonly files: Size,
  pub readonly spacing: Size,  // the standing of one file in this many can be remembered
  pub readonly standings: Row,
  pub readonly doubts: Row,  // for each run of that many files, whether any may be cut off

  // For each zone of the entries, the lowest folder that they're in and the one after the highest.
  // It's empty if there's no room.
  pub readonly zones: Row,

  // Each of these has an item for each file in a window. They take turns in the same words.
  pub readonly tallies: Row,
  pub readonly verdicts: Row,
}
  claim @spacing >= 1 and @standings.size * @spacing >= @files
  claim @doubts.size == @standings.size
  claim @tallies.size >= 1 and @verdicts.size >= 1
  claim @standings.end() <= @doubts.start and @doubts.end() <= @zones.start
  claim @zones.end() <= @tallies.start == @verdicts.start

pub fn TreePlan.new(counts: Counts, zone_count: Size, words: Int) -> TreePlan {
  require words >= min_table_words
  claim result.files == counts.files
  claim result.words() <= words

  files = counts.files
  spacing = files.ceil_div(fitting(words / standings_share, standing_bits + doubt_bits, files))
  standings = Row { start: 0, bits: standing_bits, size: files.ceil_div(spacing) }
  doubts = Row { start: standings.end(), bits: doubt_bits, size: standings.size }
  zone_items = if 2 * zone_count <= words / zones_share { 2 * zone_count } else { 0 }
  zones = Row { start: doubts.end(), bits: files.bit_width(), size: zone_items }
  start = zones.end()
  bits = tally_flag_bits + max(files, counts.entries).bit_width()
  TreePlan {
    files,
    spacing,
    standings,
    doubts,
    zones,
    tallies: Row { start, bits, size: window_size(words - start, bits, files) },
    verdicts: Row {
      start,
      bits: verdict_bits,
      size: window_size(words - start, verdict_bits, files),
    },
  }
}

// Returns how many items fit in some words, up to one for each file.
fn fitting(words: Int, bits: Int, files: Size) -> Size {
  require words >= 1, 1 <= bits <= 64, files >= 1
  claim 1 <= result <= files and result * bits <= 64 * words

  Int(min(i128(words) * 64 / bits, files))
}

// Windows are as small as they can be without another pass, which leaves more room for the faults.
fn window_size(words: Int, bits: Int, files: Size) -> Size {
  require words >= 1, 1 <= bits <= 64, files >= 1
  claim 1 <= result <= fitting(words, bits, files)
  claim files.ceil_div(result) <= files.ceil_div(fitting(words, bits, files))

  files.ceil_div(files.ceil_div(fitting(words, bits, files)))
}

pub fn TreePlan.words(self) -> Int { max(@tallies.end(), @verdicts.end()) }

pub fn TreePlan.passes(self) -> Int { @windows(@tallies) + @windows(@verdicts) }

// Returns how many windows the files make, if each has as many as a row.
pub fn TreePlan.windows(self, row: Row) -> Size { @files.ceil_div(row.size) }

pub fn TreePlan.window(self, row: Row, number: Size) -> Span {
  Span { start: number * row.size, end: min((number + 1) * row.size, @files) }
}

// Every file is in exactly one window, and no other number is in any.
claim every plan: TreePlan, row: Row, file: Size, number: Size {
  if row.size >= 1 and number < plan.windows(row) {
    plan.window(row, number).has(file) == (file < plan.files and number == file / row.size)
  }
}

claim every plan: TreePlan, row: Row, file: Size {
  if row.size >= 1 and file < plan.files { file / row.size < plan.windows(row) }
}

pub fn TreePlan.describe(self) -> Text { "tree: at most {@passes().with_noun("pass", "passes")}" }
