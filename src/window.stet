// A window is a range of block or file numbers that's checked with one table, in one pass. This
// module says how large each kind of table is, and chooses among them.

import ./bitmaps
import ./budget { min_table_words }
import ./counters
import ./run_list
import ./span { Span }
import ./survey { Region, Subject }

pub type Kind =
  | empty                    // nothing refers to the window, so it needs no table
  | run_list                 // each reference, sorted
  | bitmaps                  // for each block, a bit for "claimed" and a bit for "claimed twice"
  | counters(counters.Bits)  // for each file, a count of its names, and a list of the overflows

pub data Window {
  numbers: Span,
  occupied: Span,  // the part of `numbers` in which the survey says that its references start
  kind: Kind,
  shelf: u8 = 0,
  table: Span,  // which of its shelf's words it has
  // Whether it's a run list with too little room for the rest of its region. The pass then decides
  // where it ends, by keeping the lowest references.
  is_open: Bool = false,
}

pub fn Window.table_in(self, shelves: [List<u64>]) -> [u64] {
  shelves[@shelf][@table.start..@table.end]
}

// A table has some fixed words, and grows in steps. Each step holds `step_items` more references if
// it's a run list, and that many more numbers otherwise.
pub data Shape { fixed_words: Int, step_words: Int, step_items: Int }

pub fn Kind.shape(self, references: Size) -> Shape {
  claim result.fixed_words >= 0 and 1 <= result.step_words <= 2 and 1 <= result.step_items <= 64

  match self {
    :empty => Shape { fixed_words: 0, step_words: 1, step_items: 1 }
    :run_list => Shape { fixed_words: run_list.header_words, step_words: 1, step_items: 1 }
    :bitmaps => Shape { fixed_words: bitmaps.header_words, step_words: 2, step_items: 64 }

    // It takes 2^bits references to overflow a counter once, however they're spread.
    :counters(bits) => Shape {
      fixed_words: counters.header_words + (references >> bits),
      step_words: 1,
      step_items: 64 / bits,
    }
  }
}

pub fn Shape.steps_within(self, words: Int) -> Int { (words - @fixed_words) / @step_words }

// Returns the words that a region's tables would take in all, if it's split into as many windows as
// it takes for each to fit a pass. Returns none if not even one step fits.
pub fn Kind.cost(self, region: Region, table_words: Int) -> Int? {
  shape = @shape(region.references)
  steps_per_pass = shape.steps_within(table_words)
  if steps_per_pass < 1 { return none }
  items = if self is :run_list { region.references } else { region.occupied.size() }
  steps = items.ceil_div(shape.step_items)
  steps * shape.step_words + steps.ceil_div(steps_per_pass) * shape.fixed_words
}

const counter_sizes: [counters.Bits; 6] = [1, 2, 4, 8, 16, 32]

// Returns the kind of table that takes the least memory for a region.
pub fn choose(subject: Subject, region: Region, table_words: Int) -> Kind {
  require table_words >= min_table_words

  // Each pass has room for some of the region, so a check always makes progress.
  claim result.shape(region.references).steps_within(table_words) >= 1

  if region.references == 0 { return :empty }
  match subject {
    :blocks => cheaper(:run_list, :bitmaps, region, table_words)
    :files => {
      var best = Kind.run_list
      for bits in counter_sizes { best = cheaper(best, :counters(bits), region, table_words) }
      best
    }
  }
}

// Returns `other` if it fits and costs no more than `best`. It wins a tie, as it needs no sorting.
fn cheaper(best: Kind, other: Kind, region: Region, table_words: Int) -> Kind {
  best_cost = best.cost(region, table_words) else panic("the best kind so far always fits")
  if other.cost(region, table_words) is some(cost) and cost <= best_cost { other } else { best }
}
