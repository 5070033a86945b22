// Divides the memory allowance among the working tables. Each is allocated at the size that's given
// here, and never grows.

import ./buffers { Pool }
import ./volume { word_bytes }

// The sizes of the records that are kept in lists. A test compares these with the real ones.
pub const region_bytes = 32
pub const zone_bytes = 8
pub const window_bytes = 64
pub const fault_bytes = 16

// For each region of blocks, there's also a zone in each of the two surveys.
const bytes_per_region = region_bytes + 2 * zone_bytes

// Each fault that waits to be printed comes with room for one and a quarter of the records that
// mention it, which are a word each. Their total is rounded up to whole words.
const mention_bytes_per_fault = 10
const bytes_per_fault = fault_bytes + mention_bytes_per_fault
const rounding_bytes = 6

// A full queue costs a pass, so even a small allowance gives it an eighth, up to this much.
const ample_queue_bytes = 128 << 10

// The first few thousand folders that are remembered save far more reads than the rest.
const ample_memo_bytes = 48 << 10
const max_memo_bytes = 128 << 10

// The least that a check can run with: a record of two words in each buffer, one region, one fault,
// and the smallest table of any kind that has room for something.
const min_buffer_bytes = 16
pub const min_table_words = 5

pub const minimum = 2 * min_buffer_bytes
  + bytes_per_region
  + region_bytes
  + window_bytes
  + bytes_per_fault
  + rounding_bytes
  + min_table_words * word_bytes

// Each worker after the first needs this much of the allowance, or its buffers would be too small.
const bytes_per_worker = 8 << 10

// A pass is limited by how fast memory can be read, which more cores than this wouldn't change.
pub const max_workers = 8

// Larger buffers, or more regions, would only fall out of the processor's cache.
const max_buffer_bytes = 128 << 10
pub const max_regions = 4096

// A fault's position has to fit in a word beside a record's, and a flag.
pub const max_faults = 1 << (63 - volume.record_bits)

// A vast allowance mustn't set aside more than the machine has. This many take 80M.
pub const max_mentions = max_faults * mention_bytes_per_fault / word_bytes

pub type Budget {
  pub readonly allowance: Int,
  pub readonly workers: Size,
  pub readonly buffer_bytes: Size,  // each worker has room for two buffers at once
  pub readonly regions: Size,       // of blocks, and the number of zones in each survey
  pub readonly file_regions: Size,
  pub readonly windows: Size,     // in one pass
  pub readonly table_words: Int,  // for all the windows of one pass
  pub readonly faults: Size,
  pub readonly mentions: Size,  // that one pass can find
  pub readonly memo_bytes: Size,
}
  claim 2 * @workers * @buffer_bytes
      + @regions * bytes_per_region
      + @file_regions * region_bytes
      + @windows * window_bytes
      + @table_words * word_bytes
      + @faults * fault_bytes
      + @mentions * word_bytes
      + @memo_bytes
    <= @allowance
  claim @buffer_bytes >= min_buffer_bytes and @buffer_bytes % min_buffer_bytes == 0
  claim 1 <= @workers <= max_workers
  claim 1 <= @file_regions <= @regions <= max_regions
  claim @windows >= 1
  claim @table_words >= min_table_words
  claim 1 <= @faults <= max_faults
  claim 1 <= @mentions <= max_mentions

pub data TooSmall { allowance: Int, minimum: Int }

TooSmall is Shown {
  fn text(self) -> LogLine {
    "an allowance of {@allowance} bytes is too small: the minimum is {@minimum} bytes"
  }
}

pub fn divide(allowance: Int) -> Budget fails TooSmall {
  claim if allowance < minimum {
    fails TooSmall(refusal) and refusal.minimum == minimum
  } else {
    succeeds and result.allowance == allowance
  }

  if allowance < minimum { fail TooSmall { allowance, minimum } }
  apportion(allowance, 1)
}

// Divides the allowance again, for as many workers as it has room for, up to `most_workers`.
pub fn Budget.shared_by(self, most_workers: Int) -> Budget {
  require most_workers >= 1
  claim result.allowance == @allowance

  apportion(@allowance, most_workers)
}

fn apportion(allowance: Int, most_workers: Int) -> Budget {
  require allowance >= minimum, most_workers >= 1
  claim result.allowance == allowance

  // Most of the memory goes to the windows' tables, since they set the number of passes.
  claim result.table_words * word_bytes >= (allowance - minimum) / 32 * 17
  claim if most_workers == 1 {
    result.table_words * word_bytes >= (allowance - minimum) / 32 * 21
  }

  claim if allowance >= 16 << 20 { result.table_words * word_bytes >= allowance / 32 * 25 }

  // Until there are tables, their room holds each worker's own survey.
  claim result.regions * (result.workers * region_bytes + zone_bytes)
    <= result.table_words * word_bytes

  spare = allowance - minimum
  workers = min(min(most_workers, max_workers), 1 + spare / bytes_per_worker)

  // Each read has a fixed cost, so small buffers lose more time than the passes that they save.
  buffer_steps = 1 + spare / buffer_share(workers) / min_buffer_bytes
  buffer_bytes = min(min_buffer_bytes * buffer_steps, max_buffer_bytes)

  // Small regions of blocks let their run lists be packed. Files have less to gain.
  regions = min(1 + spare / 1024, max_regions)
  file_regions = min(1 + spare / 4096, max_regions)
  windows = regions + workers - 1
  queue_bytes = max(min(spare / 8, ample_queue_bytes), spare / 32)
  faults = min(1 + queue_bytes / bytes_per_fault, max_faults)
  memo_bytes = max(min(spare / 24, ample_memo_bytes), min(spare / 256, max_memo_bytes))
  others = 2 * workers * buffer_bytes
    + regions * bytes_per_region
    + file_regions * region_bytes
    + windows * window_bytes
    + faults * bytes_per_fault
    + rounding_bytes
    + memo_bytes
  Budget {
    allowance,
    workers,
    buffer_bytes,
    regions,
    file_regions,
    windows,
    table_words: (allowance - others) / word_bytes,
    faults,
    mentions: (faults * mention_bytes_per_fault).ceil_div(word_bytes),
    memo_bytes,
  }
}

// Each buffer gets one part in this many. One worker's are large enough with a small share.
fn buffer_share(workers: Int) -> Int {
  if workers == 1 { 64 } else { 12 * workers }
}

// Once a volume has been surveyed, this gives the tables the room for windows that no pass needs.
pub fn Budget.with_windows(self, needed: Int) -> Budget {
  claim result.allowance == @allowance

  windows = needed.clamp(1, @windows)
  Budget {
    ..self,
    windows,
    table_words: @table_words + (@windows - windows) * window_bytes / word_bytes,
  }
}

// Once a volume has been surveyed, this gives the faults whatever the tables don't need, and their
// mentions the rest, which saves passes to look for paths. None keeps more than it could use.
pub fn Budget.trimmed(
  self,
  table_words_needed: Int,
  most_faults: Int,
  most_mentions: Int,
) -> Budget {
  claim result.allowance == @allowance
  claim result.buffer_bytes == @buffer_bytes and result.regions == @regions
  claim result.table_words >= min(@table_words, table_words_needed)
  claim result.faults >= min(@faults, most_faults)
  claim result.mentions >= min(@mentions, most_mentions)
  claim result.is_spent() or result.mentions >= min(most_mentions, max_mentions)

  table_words = table_words_needed.clamp(min_table_words, @table_words)
  affordable = @faults + (@table_words - table_words) * word_bytes / bytes_per_fault
  faults = most_faults.clamp(1, min(affordable, max_faults))
  leaner = Budget { ..self, table_words, faults }
  room = @mentions + (@allowance - leaner.bytes()) / word_bytes
  Budget { ..leaner, mentions: most_mentions.clamp(1, min(room, max_mentions)) }
}

pub fn Budget.bytes(self) -> Int {
  claim result <= @allowance

  2 * @workers * @buffer_bytes
    + @regions * bytes_per_region
    + @file_regions * region_bytes
    + @windows * window_bytes
    + @table_words * word_bytes
    + @faults * fault_bytes
    + @mentions * word_bytes
    + @memo_bytes
}

pub spec fn Budget.is_spent(self) -> Bool { @allowance - @bytes() < word_bytes }

// A worker's buffers fit in the two that are counted for it.
claim every budget: Budget {
  budget.side_bytes() + budget.inbox_bytes() == budget.buffer_bytes
    and budget.side_bytes() <= budget.buffer_bytes
}

// A worker's second buffer is in two halves. One is its side buffer. The other is its inbox while
// tables are filled, and its share of a sieve while mentions are looked for.
pub fn Budget.side_bytes(self) -> Size {
  max(@buffer_bytes / 2 / min_buffer_bytes, 1) * min_buffer_bytes
}

pub fn Budget.inbox_bytes(self) -> Size { @buffer_bytes - @side_bytes() }

// Owners are read in the same room, while files are screened. If there's none, that has to be done
// before the tables are allocated.
pub fn Budget.owner_buffer_bytes(self) -> Size { max(@inbox_bytes(), min_buffer_bytes) }

pub fn Budget.sieve_bytes(self) -> Size { @workers * @inbox_bytes() }

pub fn Budget.pool(self) -> Pool {
  claim result.bytes() + @sieve_bytes() == 2 * @workers * @buffer_bytes

  Pool(@workers, @buffer_bytes, @side_bytes())
}

test "the minimum is enough, and is all used" {
  expect divide(minimum - 1) fails TooSmall { allowance: 247, minimum: 248 }
  expect divide(minimum).bytes() == minimum
}

test "a small volume doesn't use all of a large allowance" {
  expect divide(Int.max_value()).trimmed(100, 10, 10).bytes() < 1 << 20
}

test "what the tables don't need goes to the faults" {
  budget = divide(1 << 20)
  expect budget.trimmed(1 << 30, 1 << 30, budget.mentions) == budget
  expect budget.trimmed(100, 1 << 30, 1 << 30).faults > 5 * budget.faults
}

test "what the faults don't need goes to their mentions, up to a limit" {
  expect divide(1 << 20).trimmed(100, 10, 1 << 30).mentions * word_bytes > 750 << 10
  expect divide(Int.max_value()).trimmed(100, 10, 1 << 56).bytes() < 81 << 20
}
