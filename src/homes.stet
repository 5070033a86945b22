// A table of slots that remember some folders' homes. The root has no home, so zeros are an empty
// slot.

import splitmix
import ./span { Span }
import ./volume { Label, root }

// A folder's home. Numbers that need more than 32 bits aren't remembered, to save room. `is_high`
// says that the folder was above a path's last one, so more paths are likely to need it.
pub data Home { folder: u32, parent: u32, name_start: u32, name_size: u8, is_high: Bool }

pub fn home_from(folder: Size, label: Label, is_high: Bool) -> Home? {
  Home {
    folder: try u32.of(folder),
    parent: try u32.of(label.folder),
    name_start: try u32.of(label.name.start),
    name_size: u8(label.name.size()),
    is_high,
  }
}

// The last two of these are always 0.
pub const home_bytes = 16

pub inline fn store_home(edit bytes: [u8], index: Size, home: Home) {
  edit place = bytes.chunk(index, home_bytes)
  last = u32(home.name_size) | (u32(home.is_high) << 8)
  for k, number in [home.folder, home.parent, home.name_start, last] {
    place.store_le32(4 * k, number)
  }
}

pub inline fn load_home(bytes: [u8], index: Size) -> Home {
  place = bytes.chunk(index, home_bytes)
  Home {
    folder: place.load_le32(0),
    parent: place.load_le32(4),
    name_start: place.load_le32(8),
    name_size: place[12],
    is_high: place[13] == 1,
  }
}

// The table is the first slots of some room.
pub data Homes { slots: Size }

// A home has two slots that it can be in. The first keeps most folders apart, and the second is
// scattered, for those whose numbers are a multiple of the count of slots apart.
inline fn Homes.first_slot(self, folder: Size) -> Size { folder % @slots }

inline fn Homes.second_slot(self, folder: Size) -> Size {
  Int(splitmix.mix(u64(folder)) % u64(@slots))
}

pub fn Homes.recall(self, room: [u8], folder: Size) -> Label? {
  if @slots == 0 or folder == root { return none }
  var found = load_home(room, @first_slot(folder))
  if found.folder != folder { found = load_home(room, @second_slot(folder)) }
  if found.folder != folder { return none }
  start = Int(found.name_start)
  Label { folder: Int(found.parent), name: Span { start, end: start + found.name_size } }
}

// Only a high home takes another's slot.
pub fn Homes.remember(self, edit room: [u8], home: Home) {
  folder = Int(home.folder)
  if @slots == 0 or @recall(room, folder) is not none { return }
  first = load_home(room, @first_slot(folder))
  is_taken = first.folder != root and (first.is_high or not home.is_high)
  slot = if is_taken { @second_slot(folder) } else { @first_slot(folder) }
  if home.is_high or load_home(room, slot).folder == root { store_home(edit room, slot, home) }
}
