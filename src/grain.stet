// Most file systems hand out blocks in clusters. If a volume's extents mostly start and end at
// multiples of 2^grain, a bitmap can have one cell for that many blocks. The other extents are
// ragged.

import ./crew { part }
import ./volume { Volume, length_bits, word_bytes }

pub const max_grain = length_bits
pub type Grain = Int where 0 <= it <= max_grain

// Returns a word whose lowest bits are clear as far as both the extent's start's and its length's
// are.
inline fn alignment(extent: u64) -> u64 { (extent >> length_bits) | (extent +% 1) }

// Returns 0 for an extent that keeps to the grain.
pub inline fn raggedness(extent: u64, grain: Grain) -> u64 {
  alignment(extent) & ((u64(1) << grain) - 1)
}

pub inline fn is_ragged(extent: u64, grain: Grain) -> Bool { raggedness(extent, grain) != 0 }

const sample_places = 16
const sample_bytes = 32 * word_bytes

// Returns the coarsest grain that seven in eight of a sample of the extents keep to. A poor guess
// can only cost time, since the survey counts the ragged extents exactly.
pub fn usual_grain(volume: Volume) -> Grain {
  var keeping = [0; max_grain + 1], buffer = [u8(0); sample_bytes]
  for place in 0..sample_places {
    extents = part(volume.counts.all(:extents), place, sample_places)
    edit sample = buffer.first_items(extents.size() * word_bytes)
    if sample.is_empty() { break }
    volume.read(:extents, extents.start, edit sample)
    for at in 0..sample.size by word_bytes {
      coarsest = min(alignment(sample.load_le64(at)).trailing_zeros(), max_grain)
      for grain in 0..=coarsest { keeping[grain] += 1 }
    }
  }

  keeping.find_last_where(count => count > 0 and 8 * count >= 7 * keeping[0]) else 0
}

test "an extent is ragged unless it starts and ends at the grain" (start: u32, extra: u16) {
  grain = each(0, 1, 2, 5, max_grain)
  extent = (u64(start) << length_bits) | u64(extra)
  is_even = Int(start) % (1 << grain) == 0 and (Int(extra) + 1) % (1 << grain) == 0
  expect is_ragged(extent, grain) == not is_even
}
