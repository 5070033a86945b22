// Divides the memory allowance among the working tables. Each is allocated at the size that's given
// here, and never grows.

import ./volume { word_bytes }

// The sizes of the records that are kept in lists. A test compares these with the real ones.
pub const region_bytes = 24
pub const window_bytes = 64
pub const fault_bytes = 32

// A region has a record in the survey of blocks, one in the survey of files, and a window.
const bytes_per_region = 2 * region_bytes + window_bytes

// Each fault that waits to be printed has room for this many of the records that mention it.
pub const mentions_per_fault = 4
const bytes_per_fault = fault_bytes + mentions_per_fault * word_bytes

// The least that a check can run with: a record of two words in each buffer, one region, one fault,
// and the smallest table of any kind that has room for something.
const min_buffer_bytes = 16
pub const min_table_words = 5

pub const minimum =
  2 * min_buffer_bytes + bytes_per_region + bytes_per_fault + min_table_words * word_bytes

// Larger buffers, or more regions, would only fall out of the processor's cache.
const max_buffer_bytes = 128 << 10
pub const max_regions = 4096

// A fault's position has to fit in a word beside a record's.
pub const max_faults = 1 << (64 - volume.record_bits)

pub type Budget {
  pub readonly allowance: Int,
  pub readonly buffer_bytes: Size,  // for each reader. At most two exist at once
  pub readonly regions: Size,
  pub readonly table_words: Int,  // for all the windows of one pass
  pub readonly faults: Size,
}
  claim 2 * @buffer_bytes
      + @regions * bytes_per_region
      + @table_words * word_bytes
      + @faults * bytes_per_fault
    <= @allowance
  claim @buffer_bytes >= min_buffer_bytes and @buffer_bytes % min_buffer_bytes == 0
  claim 1 <= @regions <= max_regions
  claim @table_words >= min_table_words
  claim 1 <= @faults <= max_faults

pub data TooSmall { allowance: Int, minimum: Int }

TooSmall is Shown {
  fn text(self) -> LogLine {
    "an allowance of {@allowance} bytes is too small: the minimum is {@minimum} bytes"
  }
}

pub fn divide(allowance: Int) -> Budget fails TooSmall {
  claim if allowance < minimum {
    fails TooSmall(refusal) and refusal.minimum == minimum
  } else {
    succeeds and result.allowance == allowance
  }

  // Most of the memory goes to the windows' tables, since they set the number of passes.
  claim if succeeds {
    result.table_words * word_bytes >= (allowance - minimum) / 32 * 27
  }

  if allowance < minimum { fail TooSmall { allowance, minimum } }
  spare = allowance - minimum
  buffer_bytes = min(min_buffer_bytes * (1 + spare / 64 / min_buffer_bytes), max_buffer_bytes)
  regions = min(1 + spare / 16 / bytes_per_region, max_regions)
  faults = min(1 + spare / 16 / bytes_per_fault, max_faults)
  others = 2 * buffer_bytes + regions * bytes_per_region + faults * bytes_per_fault
  Budget {
    allowance,
    buffer_bytes,
    regions,
    table_words: (allowance - others) / word_bytes,
    faults,
  }
}

// Once a volume has been surveyed, this gives the faults whatever the tables don't need, which
// saves passes to look for their paths. Neither keeps more than it could use.
pub fn Budget.trimmed(self, table_words_needed: Int, most_faults: Int) -> Budget {
  claim result.allowance == @allowance
  claim result.buffer_bytes == @buffer_bytes and result.regions == @regions
  claim result.table_words >= min(@table_words, table_words_needed)

  table_words = table_words_needed.clamp(min_table_words, @table_words)
  affordable = @faults + (@table_words - table_words) * word_bytes / bytes_per_fault
  Budget { ..self, table_words, faults: most_faults.clamp(1, min(affordable, max_faults)) }
}

pub fn Budget.bytes(self) -> Int {
  claim result <= @allowance

  2 * @buffer_bytes
    + @regions * bytes_per_region
    + @table_words * word_bytes
    + @faults * bytes_per_fault
}

test "the minimum is enough, and is all used" {
  expect divide(minimum - 1) fails TooSmall { allowance: 247, minimum: 248 }
  expect divide(minimum).bytes() == minimum
}

test "a small volume doesn't use all of a large allowance" {
  expect divide(Int.max_value()).trimmed(100, 10).bytes() < 1 << 20
}

test "what the tables don't need goes to the faults" {
  budget = divide(1 << 20)
  expect budget.trimmed(1 << 30, 1 << 30) == budget
  expect budget.trimmed(100, 1 << 30).faults > 10 * budget.faults
}
