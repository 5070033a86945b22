// Remembers the homes of folders that many paths go through, and the names if there are few, since
// each would otherwise take a read for every path.
//
// A circle can have more folders than that. So once one has been found, up to half of the homes'
// room goes to marks, a bit each, on the folders that lead into a circle, or on a sample of them.

import splitmix
import ./sample { place_in_sample }
import ./span { Span }
import ./volume { Label, Volume, root }

// A folder's home. Numbers that need more than 32 bits aren't remembered, to save room.
pub data Home { folder: u32, parent: u32, name_start: u32, name_size: u8, is_high: Bool }

// What a climb has found out: a home, or that it led into a circle. `reach` is how many folders it
// takes, from `start` up, to cover those that could be marked.
pub type Lesson = home(Home) | circle(start: Size, reach: Size)

// Returns how many folders it's about.
pub fn Lesson.folders(self) -> Size {
  match self {
    :home(_) => 1
    :circle(_, reach) => reach
  }
}

pub const lesson_bytes = 16

// `is_high` says that the folder was above a path's last one, so more paths are likely to need it.
pub fn home(folder: Size, label: Label, is_high: Bool) -> Home? {
  Home {
    folder: try u32.of(folder),
    parent: try u32.of(label.folder),
    name_start: try u32.of(label.name.start),
    name_size: u8(label.name.size()),
    is_high,
  }
}

// The last bit tells a circle from a home.
const circle_flag = u64(1) << 63

pub fn store_lesson(edit bytes: [u8], index: Size, lesson: Lesson) {
  edit place = bytes.chunk(index, lesson_bytes)
  match lesson {
    :home(found) => {
      last = u32(found.name_size) | (u32(found.is_high) << 8)
      for k, number in [found.folder, found.parent, found.name_start, last] {
        place.store_le32(4 * k, number)
      }
    }
    :circle(start, reach) => {
      place.store_le64(0, u64(start))
      place.store_le64(8, u64(reach) | circle_flag)
    }
  }
}

pub fn load_lesson(bytes: [u8], index: Size) -> Lesson {
  place = bytes.chunk(index, lesson_bytes)
  if place.load_le64(8) < circle_flag { return :home(load_home(bytes, index)) }
  :circle(Int(place.load_le64(0)), Int(place.load_le64(8) - circle_flag))
}

inline fn load_home(bytes: [u8], index: Size) -> Home {
  place = bytes.chunk(index, lesson_bytes)
  Home {
    folder: place.load_le32(0),
    parent: place.load_le32(4),
    name_start: place.load_le32(8),
    name_size: place[12],
    is_high: place[13] == 1,
  }
}

test "a lesson is loaded as it was stored, over any other" (earlier: Lesson, lesson: Lesson) {
  var bytes = [u8(0); 2 * lesson_bytes]
  store_lesson(edit bytes, 1, earlier)
  store_lesson(edit bytes, 1, lesson)
  expect load_lesson(bytes, 1) == lesson
}

pub type Memo {
  files: Size,
  names: List<u8>,

  // The slots for homes, and then any marks. The root has no home, so zeros are an empty slot.
  room: List<u8>,
  slots: Size,
  spacing: Size = 0,  // one folder in this many has a mark, once there are any
}
  claim every method { @bytes() == (old self).bytes() }

spec fn Memo.bytes(self) -> Int { @room.size + @names.size }

pub fn Memo.new(volume: Volume, bytes: Size) -> Memo {
  claim if succeeds { result.bytes() <= bytes }

  var names = List.filled(
    if volume.counts.name_bytes <= bytes / 4 { volume.counts.name_bytes } else { 0 },
    u8(0),
  )
  volume.read(:names, 0, edit names)
  slots = min((bytes - names.size) / lesson_bytes, volume.counts.files)
  Memo { files: volume.counts.files, names, room: List.filled(slots * lesson_bytes, u8(0)), slots }
}

pub fn Memo.name(self, place: Span) -> [u8]? { @names.slice(place.start, place.end) }

// A home has two slots that it can be in. The first keeps most folders apart, and the second is
// scattered, for those whose numbers are a multiple of the count of slots apart.
inline fn Memo.first_slot(self, folder: Size) -> Size { folder % @slots }

inline fn Memo.second_slot(self, folder: Size) -> Size {
  Int(splitmix.mix(u64(folder)) % u64(@slots))
}

pub fn Memo.recall_home(self, folder: Size) -> Label? {
  if @slots == 0 or folder == root { return none }
  var found = load_home(@room, @first_slot(folder))
  if found.folder != folder { found = load_home(@room, @second_slot(folder)) }
  if found.folder != folder { return none }
  start = Int(found.name_start)
  Label { folder: Int(found.parent), name: Span { start, end: start + found.name_size } }
}

pub fn Memo.learn_home(edit self, found: Home) {
  folder = Int(found.folder)
  if @slots == 0 or @recall_home(folder) is not none { return }
  first = load_home(@room, @first_slot(folder))
  is_taken = first.folder != root and (first.is_high or not found.is_high)
  slot = if is_taken { @second_slot(folder) } else { @first_slot(folder) }
  if found.is_high or load_home(@room, slot).folder == root {
    store_lesson(edit @room, slot, :home(found))
  }
}

// Returns which bit of the room is a folder's mark, if it has one.
inline fn Memo.mark_of(self, folder: Size) -> Size? {
  if @spacing == 0 { return none }
  8 * @slots * lesson_bytes + try place_in_sample(folder, @spacing)
}

// Whether a folder is known to lead into a circle, or none if that can't be remembered.
pub inline fn Memo.is_circling(self, folder: Size) -> Bool? {
  if @spacing == 0 and not @room.is_empty() { return false }
  bit = try @mark_of(folder)
  (@room[bit / 8] >> (bit % 8)) & 1 == 1
}

pub fn Memo.mark_circling(edit self, folder: Size) {
  if @spacing == 0 and not @room.is_empty() {
    given_up = min(@slots.ceil_div(2), @files.ceil_div(8 * lesson_bytes))
    @slots -= given_up
    @spacing = @files.ceil_div(8 * lesson_bytes * given_up)
    @room.fill(0)
  }

  if @mark_of(folder) is some(bit) { @room[bit / 8] |= u8(1) << (bit % 8) }
}
