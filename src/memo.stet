// Remembers the homes of folders that many paths go through, and the names if there are few, since
// each would otherwise take a read for every path.

import splitmix
import ./span { Span }
import ./volume { Label, Volume, root }

// A folder's home. Numbers that need more than 32 bits aren't remembered, to save room.
pub data Home { folder: u32, parent: u32, name_start: u32, name_size: u8, is_high: Bool }

pub const home_bytes = 16

// `is_high` says that the folder was above a path's last one, so more paths are likely to need it.
pub fn home(folder: Size, label: Label, is_high: Bool) -> Home? {
  Home {
    folder: try u32.of(folder),
    parent: try u32.of(label.folder),
    name_start: try u32.of(label.name.start),
    name_size: u8(label.name.size()),
    is_high,
  }
}

pub fn store_home(edit bytes: [u8], index: Size, found: Home) {
  edit place = bytes.chunk(index, home_bytes)
  for k, number in [found.folder, found.parent, found.name_start] {
    place.store_le32(4 * k, number)
  }

  (place[12], place[13]) = (found.name_size, u8(found.is_high))
}

pub fn load_home(bytes: [u8], index: Size) -> Home {
  place = bytes.chunk(index, home_bytes)
  Home {
    folder: place.load_le32(0),
    parent: place.load_le32(4),
    name_start: place.load_le32(8),
    name_size: place[12],
    is_high: place[13] == 1,
  }
}

test "a home is loaded as it was stored" (found: Home) {
  var bytes = [u8(0); 2 * home_bytes]
  store_home(edit bytes, 1, found)
  expect load_home(bytes, 1) == found
}

// The root has no home, so its number marks a slot that's empty.
const no_home = Home { folder: root, parent: 0, name_start: 0, name_size: 0, is_high: false }

pub type Memo { slots: List<Home> = [], names: List<u8> = [] }
  claim every method { @bytes() == (old self).bytes() }

spec fn Memo.bytes(self) -> Int { @slots.size * home_bytes + @names.size }

pub fn Memo.new(volume: Volume, bytes: Size) -> Memo {
  claim if succeeds { result.bytes() <= bytes }

  var names = List.filled(
    if volume.counts.name_bytes <= bytes / 4 { volume.counts.name_bytes } else { 0 },
    u8(0),
  )
  volume.read(:names, 0, edit names)
  Memo {
    slots: List.filled(min((bytes - names.size) / home_bytes, volume.counts.files), no_home),
    names,
  }
}

pub fn Memo.name(self, place: Span) -> [u8]? { @names.slice(place.start, place.end) }

// Each run of numbers goes round the slots once, from a scattered start. So neighbors keep apart,
// and so do most numbers that come at even steps.
inline fn Memo.slot_of(self, folder: Size) -> Size {
  (folder + Int(splitmix.mix(u64(folder / @slots.size)) >> 32)) % @slots.size
}

pub fn Memo.home_of(self, folder: Size) -> Label? {
  if @slots.is_empty() or folder == root { return none }
  slot = @slots[@slot_of(folder)]
  if slot.folder != folder { return none }
  start = Int(slot.name_start)
  Label { folder: Int(slot.parent), name: Span { start, end: start + slot.name_size } }
}

pub fn Memo.learn(edit self, found: Home) {
  if @slots.is_empty() { return }
  edit slot = @slots[@slot_of(Int(found.folder))]
  if found.is_high or slot.folder == root { slot = found }
}
