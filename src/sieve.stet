// A Bloom filter that rules out nearly all the references that don't mention some faults.
//
// Each region is divided into cells as long as its longest reference, so a fault marks only the few
// cells where a reference to it could start. A cell has two bits, and the first is quick to find.

import ./fault { PackedFault }
import ./span { Span }
import ./survey { Survey }
import ./volume { word_bytes }

pub type Sieve { survey: read Survey, words: List<u64> }  // With no words, it rules nothing out.

// More words than this for each fault would rule out little more, and be slower to look in.
const words_per_fault = 4

pub fn Sieve.new(survey: Survey, faults: [PackedFault], max_bytes: Size) -> Sieve {
  room = min(max_bytes / word_bytes, 2 * words_per_fault * faults.size)
  size = if room == 0 { 0 } else { 1 << (room.bit_width() - 1) }
  var sieve = Sieve { survey, words: List.filled(size, u64(0)) }
  var bits_left = 64 * size
  for fault in faults {
    if fault.unpacked().least_mentions() == 0 { continue }
    each_row_of_cells(survey, fault.numbers(), cells => {
      bits_left -= cells.size()
      if bits_left >= 0 {
        for cell in cells.start..cells.end { sieve.mark(u64(cell)) }
      }
    })

    if bits_left < 0 { return Sieve { survey, words: [] } }
  }

  sieve
}

// Visits the cells of each region in which a reference that reaches `numbers` could start.
inline fn each_row_of_cells(survey: Survey, numbers: Span, visit: fn(Span)) {
  earliest = max(numbers.start - survey.subject.reach(), 0)
  for region in survey.regions[
    earliest >> survey.region_bits..=(numbers.end - 1) >> survey.region_bits
  ] {
    starts =
      region.occupied.overlap(Span { ..numbers, start: max(numbers.start - region.lengths, 0) })
    cell_bits = region.lengths.bit_width()
    if starts.size() > 0 {
      visit(Span { start: starts.start >> cell_bits, end: ((starts.end - 1) >> cell_bits) + 1 })
    }
  }
}

fn scattered(cell: u64) -> u64 { (cell *% 0x9e37_79b9_7f4a_7c15) >> 32 }

inline fn Sieve.word_of(self, bit: u64) -> Size { Int(bit >> 6) & (@words.size - 1) }

fn Sieve.mark(edit self, cell: u64) {
  for bit in [cell, scattered(cell)] { @words[@word_of(bit)] |= u64(1) << Int(bit & 63) }
}

inline fn Sieve.has_bit(self, bit: u64) -> Bool {
  (@words[@word_of(bit)] >> Int(bit & 63)) & 1 == 1
}

// Returns false only if no reference that starts at `number` mentions any of the faults.
pub inline fn Sieve.lets_through(self, number: Size) -> Bool {
  if @words.is_empty() { return true }
  cell = u64(number >> @survey.regions[number >> @survey.region_bits].lengths.bit_width())
  @has_bit(cell) and @has_bit(scattered(cell))
}
