// Reads a section of a volume from start to end, through a buffer of a fixed size.

import io
import ./span { Span }
import ./volume { Section, Volume, word_bytes, words_in }

pub type Reader {
  buffer: List<u8>,
  section: Section = :files,
  pub readonly index: Size = 0,  // the next record
  at: Size = 0,                  // where that record is in the buffer
  filled: Size = 0,
}

pub const pair_bytes = 2 * word_bytes

pub fn Reader.over(take buffer: List<u8>) -> Reader {
  require buffer.size >= pair_bytes, buffer.size % pair_bytes == 0

  Reader { buffer }
}

pub fn Reader.into_buffer(take self) -> List<u8> { take @buffer }

pub fn Reader.start(edit self, section: Section, index: Size = 0) {
  @section = section
  (@index, @at, @filled) = (index, 0, 0)
}

fn Reader.refill(edit self, volume: Volume, end: Size) {
  @filled = min(@buffer.size, (end - @index) * @section.record_bytes)
  @at = 0
  volume.read(@section, @index, edit @buffer[..@filled])
}

// Returns the records that are in the buffer. If there are none, it first reads more, up to `end`.
pub fn Reader.waiting(edit self, volume: Volume, end: Size) -> edit [u8] fails io.Error {
  if @at == @filled { @refill(volume, end) }
  @buffer[@at..@filled]
}

// Moves past some of the records that are waiting.
pub fn Reader.skip(edit self, records: Size) {
  @at += records * @section.record_bytes
  @index += records
}

// Returns the next record of a section that has two words in each. There has to be one.
pub inline fn Reader.next_pair(edit self, volume: Volume) -> [u64; 2] {
  if @at == @filled { @refill(volume, volume.counts.records(@section)) }
  pair = [@buffer.load_le64(@at), @buffer.load_le64(@at + word_bytes)]
  @at += pair_bytes
  @index += 1
  pair
}

// Visits some of a section's records, a buffer at a time, with the index of the first in each.
pub inline fn Reader.each_chunk<E>(
  edit self,
  volume: Volume,
  section: Section,
  records: Span,
  visit: fn(Size, edit [u8]) fails E,
) {
  @start(section)
  step = @buffer.size / section.record_bytes
  for first in records.start..records.end by step {
    edit chunk = @buffer[..min(step, records.end - first) * section.record_bytes]
    volume.read(section, first, edit chunk)
    visit(first, edit chunk)
  }
}

// Visits some records of a section that has one word in each, with their indexes.
pub inline fn Reader.scan<E>(
  edit self,
  volume: Volume,
  section: Section,
  records: Span,
  visit: fn(Int, u64) fails E,
) {
  @each_chunk(volume, section, records, (first, edit chunk) => {
    for i in 0..chunk.size / word_bytes { visit(first + i, chunk.load_le64(i * word_bytes)) }
  })
}

// Returns the first words and the second words of eight records, as two vectors.
pub inline fn eight_pairs(records: [u8], first: Size) -> ([u64; 8], [u64; 8]) {
  require (first + 8) * pair_bytes <= records.size
  claim every k in 0..8 {
    result.0[k] == words_in(records)[2 * (first + k)]
      and result.1[k] == words_in(records)[2 * (first + k) + 1]
  }

  var words = [u64(0); 16], firsts = [u64(0); 8], seconds = [u64(0); 8]
  for k in 0..16 {
    words[k] = records.load_le64(first * pair_bytes + k * word_bytes)
  }

  for k in 0..8 { firsts[k] = words[2 * k] }
  for k in 0..8 { seconds[k] = words[2 * k + 1] }
  (firsts, seconds)
}

// Visits records of one word each, eight at a time. Each of the last few fills a whole
// vector, so this suits a search for extremes or for an exception, but not a count. `visit` is also
// told how many records have been visited, for the sake of its proof.
pub inline fn each_eight_words(records: [u8], visit: fn(Int, [u64; 8])) {
  var done: Size = 0, words = [u64(0); 8]
  while (done + 8) * word_bytes <= records.size {
    for k in 0..8 { words[k] = records.load_le64((done + k) * word_bytes) }
    visit(done, words)
    done += 8
  }

  for rest in done..records.size / word_bytes {
    visit(rest, [records.load_le64(rest * word_bytes); 8])
  }
}

pub spec fn least_lane(lanes: [u64; 8]) -> u64 {
  min(
    min(min(lanes[0], lanes[1]), min(lanes[2], lanes[3])),
    min(min(lanes[4], lanes[5]), min(lanes[6], lanes[7])),
  )
}

pub spec fn greatest_lane(lanes: [u64; 8]) -> u64 {
  max(
    max(max(lanes[0], lanes[1]), max(lanes[2], lanes[3])),
    max(max(lanes[4], lanes[5]), max(lanes[6], lanes[7])),
  )
}

// The same, for the first and second words of records that have two.
pub inline fn each_eight_pairs(records: [u8], visit: fn(Int, [u64; 8], [u64; 8])) {
  var done: Size = 0
  while (done + 8) * pair_bytes <= records.size {
    (firsts, seconds) = eight_pairs(records, done)
    visit(done, firsts, seconds)
    done += 8
  }

  for rest in done..records.size / pair_bytes {
    at = rest * pair_bytes
    visit(rest, [records.load_le64(at); 8], [records.load_le64(at + word_bytes); 8])
  }
}
