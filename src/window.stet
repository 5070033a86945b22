// A window is a range of block or file numbers that's checked with one table, in one pass. This
// module says how large each kind of table is, and chooses among them.

import ./bitmaps
import ./budget { min_table_words }
import ./counters
import ./grain { Grain, max_grain }
import ./packed_list
import ./run_list
import ./span { Span }
import ./survey { LengthBits, Region, Subject, too_ragged }

pub type SmallGrain = u8 where it <= max_grain

pub type Kind =
  | empty                    // nothing refers to the window, so it needs no table
  | run_list                 // each reference, sorted
  | packed_list(LengthBits)  // the same, in half the room
  | bitmaps(SmallGrain)      // for each cell, a bit for "claimed" and a bit for "claimed twice"
  | counters(counters.Bits)  // for each file, a count of its names, and a list of the overflows

pub data Window {
  numbers: Span,
  occupied: Span,  // the part of `numbers` in which the survey says that its references start
  kind: Kind,
  shelf: u8 = 0,
  table: Span,  // which of its shelf's words it has
  // Whether it's a run list with too little room for the rest of its region. The pass then decides
  // where it ends, by keeping the lowest references.
  is_open: Bool = false,
}

// Returns all the numbers of a row of windows.
pub fn numbers_of(windows: [Window]) -> Span {
  Span { start: windows[0].numbers.start, end: windows[windows.size - 1].numbers.end }
}

pub fn Window.table_in(self, shelves: [List<u64>]) -> [u64] {
  shelves[@shelf][@table.start..@table.end]
}

// How a window's table is laid out. `first` is the number that a run list keeps apart from the
// others, or the file that has the first counter.
pub type Layout =
  | empty
  | run_list(first: Size)
  | packed_list(packed_list.Layout)
  | bitmaps(bitmaps.Layout)
  | counters(counters.Layout, first: Size)

// A table doesn't record its layout, so the code that fills it and the code that reads it have to
// agree. They do by getting it from here.
pub inline fn Window.layout(self) -> Layout {
  match @kind {
    :empty => :empty
    :run_list => :run_list(@numbers.start)
    :packed_list(length_bits) =>
      :packed_list(packed_list.Layout { start: @occupied.start, length_bits })
    :bitmaps(grain) => :bitmaps(bitmaps.Layout { grain, mapped: @occupied })
    :counters(bits) => :counters(counters.Layout { bits, count: @occupied.size() }, @occupied.start)
  }
}

// A table has some fixed words, and each further word holds `word_items` references if it's a run
// list, and that many numbers otherwise.
pub data Shape { fixed_words: Int, word_items: Int }

pub fn Kind.shape(self, region: Region) -> Shape {
  claim result.fixed_words >= 0 and 1 <= result.word_items <= 32 << max_grain

  match self {
    :empty => Shape { fixed_words: 0, word_items: 1 }
    :run_list => Shape { fixed_words: run_list.header_words, word_items: 1 }
    :packed_list(_) => Shape {
      fixed_words: packed_list.words_for(region.references),
      word_items: 1,
    }
    :bitmaps(grain) => Shape {
      fixed_words: bitmaps.header_words + if grain == 0 { 0 } else { Int(region.ragged) },
      word_items: bitmaps.cells_per_word << grain,
    }

    // It takes 2^bits references to overflow a counter once, however they're spread.
    :counters(bits) => Shape {
      fixed_words: counters.header_words + (region.references >> bits).ceil_div(2),
      word_items: 64 / bits,
    }
  }
}

// Returns the numbers of a region that its table has to cover. A bitmap's are whole words.
pub fn Kind.covered(self, region: Region) -> Span {
  :bitmaps(grain) = self else return region.occupied
  Span { start, end } = region.occupied
  word_bits = bitmaps.cell_bits + grain
  Span { start: (start >> word_bits) << word_bits, end: end.round_up(1 << word_bits) }
}

// Returns how many items a table has to hold beyond its fixed words.
pub fn Kind.items(self, references: Int, numbers: Span) -> Int {
  match self {
    :empty | :packed_list(_) => 0
    :run_list => references
    :bitmaps(_) | :counters(_) => numbers.size()
  }
}

// Returns the words that a region's tables would take in all, if it's split into as many windows as
// it takes for each to fit a shelf. Returns none if a shelf has only room for the fixed words.
pub fn Kind.cost(self, region: Region, table_words: Int) -> Int? {
  shape = @shape(region)
  room = table_words - shape.fixed_words
  if room < 1 { return none }
  words = @items(region.references, @covered(region)).ceil_div(shape.word_items)
  words + if words <= room { shape.fixed_words } else { words.ceil_div(room) * shape.fixed_words }
}

const counter_sizes: [counters.Bits; 6] = [1, 2, 4, 8, 16, 32]

spec fn can_hold(kind: Kind, subject: Subject, region: Region, grain: Int, sortable: Int) -> Bool {
  match kind {
    :empty => region.references == 0
    :run_list => true
    :packed_list(bits) =>
      bits == region.length_bits and region.references <= sortable and packed_list.can_hold(region)
    :bitmaps(own) =>
      subject is :blocks and (own == 0 or own == grain and region.ragged < too_ragged)
    :counters(_) => subject is :files
  }
}

spec fn is_no_dearer(kind: Kind, other: Kind, region: Region, table_words: Int) -> Bool {
  other_cost = other.cost(region, table_words) else return true
  kind.cost(region, table_words) is some(cost) and cost <= other_cost
}

// Returns the kind of table that takes the least memory for a region. `sortable` is the most
// references that a packed list may have.
pub fn choose(
  subject: Subject,
  region: Region,
  table_words: Int,
  grain: Grain = 0,
  sortable: Int = 0,
) -> Kind {
  require table_words >= min_table_words

  // Each pass has room for some of the region, so a check always makes progress.
  claim result.shape(region).fixed_words < table_words

  // No kind that could hold the region would take fewer words.
  claim (result is :empty) == (region.references == 0)
  claim every kind: Kind {
    if region.references > 0 and can_hold(kind, subject, region, grain, sortable) {
      is_no_dearer(result, kind, region, table_words)
    }
  }

  claim region.references == 0 or can_hold(result, subject, region, grain, sortable)

  if region.references == 0 { return :empty }
  var best = Kind.run_list
  if region.references <= sortable and packed_list.can_hold(region) {
    best = cheaper(best, :packed_list(region.length_bits), region, table_words)
  }

  match subject {
    :blocks => {
      best = cheaper(best, :bitmaps(0), region, table_words)
      if region.ragged < too_ragged {
        best = cheaper(best, :bitmaps(u8(grain)), region, table_words)
      }
    }
    :files => for bits in counter_sizes {
      best = cheaper(best, :counters(bits), region, table_words)
    }
  }

  best
}

// Returns `other` if it fits and costs no more than `best`. It wins a tie, as it needs no sorting.
fn cheaper(best: Kind, other: Kind, region: Region, table_words: Int) -> Kind {
  best_cost = best.cost(region, table_words) else panic("the best kind so far always fits")
  if other.cost(region, table_words) is some(cost) and cost <= best_cost { other } else { best }
}
