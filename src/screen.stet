// Tests whether part of a section keeps to the format, a buffer at a time with vector code. These
// accept what volume.stet's parsers do, but don't say which record is wrong.

import ./reader { Reader, each_eight_pairs, greatest_lane, least_lane, pair_bytes }
import ./span { Span }
import ./volume { Counts, FileKind, Volume, root, word_bytes, words_in }

// Some record is impossible.
pub data Unsound {}

pub fn free_runs(volume: Volume, runs: Span, edit reader: Reader) {
  if runs.size() == 0 { return }
  var previous_end = if runs.start == 0 {
    u64(0)
  } else {
    volume.pair(:free_runs, runs.start - 1)[1]
  }

  reader.each_chunk(volume, :free_runs, runs, (_, edit chunk) => {
    if not are_runs_sound(chunk, previous_end) { fail Unsound {} }
    previous_end = last_word(chunk)
  })

  if previous_end > volume.counts.blocks { fail Unsound {} }
}

fn are_runs_sound(runs: [u8], previous_end: u64) -> Bool {
  require runs.size >= pair_bytes, runs.size % pair_bytes == 0
  spec words = words_in(runs)
  claim result == every i in 0..runs.size / pair_bytes {
    (if i == 0 { previous_end } else { words[2 * i - 1] }) <= words[2 * i] < words[2 * i + 1]
  }

  runs.load_le64(0) >= previous_end and is_rising(runs) and has_no_empty_run(runs)
}

pub fn labels(volume: Volume, entries: Span, edit reader: Reader) {
  reader.each_chunk(volume, :labels, entries, (_, edit chunk) => {
    if not are_labels_sound(chunk, volume.counts) { fail Unsound {} }
  })
}

// Screens some files, and reads the owners of their extents alongside them.
//
// If the owners are out of order, the searches for them may land anywhere. But each row of files
// begins at the owner that the last one ended at, so all are read, and one of the rows fails.
pub type Owners { volume: read Volume, reader: Reader, end: Size }

pub fn Owners.new(volume: Volume, files: Span, buffer_bytes: Size) -> Owners {
  var reader = Reader.over(List.filled(buffer_bytes, u8(0)))
  reader.start(:owners, first_owned(volume, files.start))
  Owners { volume, reader, end: first_owned(volume, files.end) }
}

// Screens the next files' records, and the owners that are among them.
pub fn Owners.screen_files(edit self, first: Size, records: [u8]) {
  if records.is_empty() { return }
  (lowest, highest) = kinds_among(records)
  if highest >= FileKind.all.size { fail Unsound {} }
  if first == root and kind_of(records, 0) != Int(FileKind.folder) { fail Unsound {} }

  var previous = u64(first)
  while @reader.index < @end {
    waiting = @reader.waiting(@volume, @end)
    words = waiting[..word_bytes * count_below(waiting, first + records.size / pair_bytes)]
    if words.is_empty() { break }
    if words.load_le64(0) < previous or not is_rising(words) { fail Unsound {} }
    if lowest == Int(FileKind.unused) and not are_in_use(words, first, records) { fail Unsound {} }
    previous = last_word(words)
    @reader.skip(words.size / word_bytes)
  }
}

// Call this once the files before `file` have been screened, if no more will be.
pub fn Owners.end_at(self, file: Size) {
  if @reader.index != first_owned(@volume, file) { fail Unsound {} }
}

// Returns the first extent whose owner is `file` or a later one, if the owners are in order.
fn first_owned(volume: Volume, file: Int) -> Size {
  if file == root { return 0 }
  if file == volume.counts.files { return volume.counts.extents }
  var low: Size = 0, high: Size = volume.counts.extents
  while low < high {
    middle = (low + high) / 2
    if volume.word(:owners, middle) < file { low = middle + 1 } else { high = middle }
  }

  low
}

// Returns how many of some rising words are below a limit. Even if they don't rise, the last of
// those that it counts is below the limit.
fn count_below(words: [u8], limit: Int) -> Size {
  var count: Size = 0, width = words.size / word_bytes + 1
  while width > 1 {
    half = width / 2
    count += half * Int(words.load_le64((count + half - 1) * word_bytes) < limit)
    width -= half
  }

  count
}

fn last_word(words: [u8]) -> u64 { words.load_le64(words.size - word_bytes) }

inline fn kind_of(records: [u8], position: Int) -> u64 {
  records.load_le64(position * pair_bytes) >> 32
}

fn are_in_use(owners: [u8], first: Size, records: [u8]) -> Bool {
  claim result == every owner in words_in(owners) {
    words_in(records).get(2 * (owner - first)) is some(head) and head >> 32 != Int(FileKind.unused)
  }

  for i in 0..owners.size / word_bytes {
    owner = Int(owners.load_le64(i * word_bytes))
    if kind_of(records, owner - first) == Int(FileKind.unused) { return false }
  }

  true
}

// Returns the lowest and the highest of the records' kinds.
simd fn kinds_among(records: [u8]) -> (u64, u64) {
  claim every i in 0..records.size / pair_bytes {
    result.0 <= words_in(records)[2 * i] >> 32 <= result.1
  }

  var lowest = [u64.max_value(); 8], highest = [u64(0); 8]
  each_eight_pairs(records, (done, heads, _) => {
    invariant every i in 0..min(done, records.size / pair_bytes) {
      least_lane(lowest) <= words_in(records)[2 * i] <= greatest_lane(highest)
    }

    for k in 0..8 {
      (lowest[k], highest[k]) = (min(lowest[k], heads[k]), max(highest[k], heads[k]))
    }
  })

  var least = u64.max_value(), most = u64(0)
  for k in 0..8 {
    (least, most) = (min(least, lowest[k]), max(most, highest[k]))
  }

  (least >> 32, most >> 32)
}

// Whether no word is below the one before it.
simd fn is_rising(words: [u8]) -> Bool {
  claim result
    == every i in 1..words_in(words).size { words_in(words)[i - 1] <= words_in(words)[i] }

  var falls = u64(0)
  for i in 1..words.size / word_bytes {
    falls |= u64(words.load_le64(i * word_bytes) < words.load_le64((i - 1) * word_bytes))
  }

  falls == 0
}

simd fn has_no_empty_run(runs: [u8]) -> Bool {
  claim result
    == every i in 0..runs.size / pair_bytes { words_in(runs)[2 * i] != words_in(runs)[2 * i + 1] }

  var empty = u64(0)
  for i in 0..runs.size / pair_bytes {
    empty |= u64(runs.load_le64(i * pair_bytes) == runs.load_le64(i * pair_bytes + word_bytes))
  }

  empty == 0
}

spec fn is_label(folder: u64, name: u64, counts: Counts) -> Bool {
  folder < counts.files and name & 255 > 0 and (name >> 8) + (name & 255) <= counts.name_bytes
}

// The test here is the parser's.
claim every counts: Counts, words: [u64; 2] {
  (counts.parse_label(0, words) succeeds) == is_label(words[0], words[1], counts)
}

// Each difference has its top bit set if a limit is passed, which takes no comparison to find out.
inline fn label_sign(folder: u64, name: u64, counts: Counts) -> u64 {
  claim (result >> 63 == 0) == is_label(folder, name, counts)

  (last_file, name_bytes, size) = (u64(counts.files - 1), u64(counts.name_bytes), name & 255)
  folder | (last_file -% folder) | (size -% 1) | (name_bytes -% ((name >> 8) +% size))
}

simd fn are_labels_sound(records: [u8], counts: Counts) -> Bool {
  spec words = words_in(records)
  claim result
    == every i in 0..records.size / pair_bytes { is_label(words[2 * i], words[2 * i + 1], counts) }

  var signs = [u64(0); 8]
  each_eight_pairs(records, (done, folders, names) => {
    invariant (every k in 0..8 { signs[k] >> 63 == 0 })
      == every i in 0..min(done, records.size / pair_bytes) {
        is_label(words[2 * i], words[2 * i + 1], counts)
      }

    add_signs(edit signs, folders, names, counts)
  })

  var any = u64(0)
  for k in 0..8 { any |= signs[k] }
  any >> 63 == 0
}

inline fn add_signs(edit signs: [u64; 8], folders: [u64; 8], names: [u64; 8], counts: Counts) {
  claim every k in 0..8 {
    (signs[k] >> 63 == 0) == ((old signs)[k] >> 63 == 0 and is_label(folders[k], names[k], counts))
  }

  for k in 0..8 { signs[k] |= label_sign(folders[k], names[k], counts) }
}
