// Reads a section of a volume from start to end, through a buffer of a fixed size.

import ./volume { Section, Volume, word_bytes }

pub type Reader {
  buffer: List<u8>,
  section: Section = :files,
  pub readonly index: Size = 0,  // the next record
  at: Size = 0,                  // where that record is in the buffer
  filled: Size = 0,
}

pub const pair_bytes = 2 * word_bytes

pub fn Reader.new(buffer_bytes: Size) -> Reader {
  require buffer_bytes >= pair_bytes, buffer_bytes % pair_bytes == 0

  Reader { buffer: List.filled(buffer_bytes, u8(0)) }
}

pub fn Reader.start(edit self, section: Section) {
  @section = section
  (@index, @at, @filled) = (0, 0, 0)
}

fn Reader.refill(edit self, volume: Volume) {
  records_left = volume.counts.records(@section) - @index
  @filled = min(@buffer.size, records_left * @section.record_bytes)
  @at = 0
  volume.read(@section, @index, edit @buffer[..@filled])
}

// Returns the next record of a section that has two words in each. There has to be one.
pub fn Reader.next_pair(edit self, volume: Volume) -> [u64; 2] {
  if @at == @filled { @refill(volume) }
  pair = [@buffer.load_le64(@at), @buffer.load_le64(@at + word_bytes)]
  @at += pair_bytes
  @index += 1
  pair
}

// Visits each record of a section that has one word in each, with its index.
pub inline fn Reader.scan<E>(
  edit self,
  volume: Volume,
  section: Section,
  visit: fn(Int, u64) fails E,
) {
  @start(section)
  while @index < volume.counts.records(section) {
    @refill(volume)
    first = @index
    chunk = @buffer[..@filled]
    for i in 0..chunk.size / word_bytes { visit(first + i, chunk.load_le64(i * word_bytes)) }
    @index += @filled / word_bytes
  }
}
