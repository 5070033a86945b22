// A table with a bit for each folder of a sample, which marks those that lead into a circle.

import ./sample { place_in_sample }
import ./span { Span }

// The table is some room's bytes from `start` on. One folder in `spacing` has a bit there.
pub type Marks { pub readonly start: Size, spacing: Size }

// Spreads the bits of a part of some room over all of a volume's files.
pub fn Marks.new(place: Span, files: Size) -> Marks {
  Marks { start: place.start, spacing: files.ceil_div(8 * place.size()) }
}

pub inline fn Marks.covers(self, folder: Size) -> Bool {
  place_in_sample(folder, @spacing) is not none
}

pub inline fn Marks.has(self, room: [u8], folder: Size) -> Bool {
  bit = place_in_sample(folder, @spacing) else return false
  (room[@start + bit / 8] >> (bit % 8)) & 1 == 1
}

pub fn Marks.add(self, edit room: [u8], folder: Size) {
  bit = place_in_sample(folder, @spacing) else return
  room[@start + bit / 8] |= u8(1) << (bit % 8)
}
