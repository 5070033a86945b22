// Remembers the homes of folders that many paths go through, and the names if there are few, since
// each would otherwise take a read for every path.
//
// A circle can have more folders than that. So once one has been found, up to half of the homes'
// room goes to marks, a bit each, on the folders that lead into a circle, or on a sample of them.

import ./homes { Home, Homes, home_bytes }
import ./marks { Marks }
import ./span { Span }
import ./volume { Label, Volume }

pub type Memo {
  files: Size,
  names: List<u8>,
  room: List<u8>,  // the slots for homes, and then any marks
  homes: Homes,
  marks: Marks? = none,
}
  claim every method { @bytes() == (old self).bytes() }

spec fn Memo.bytes(self) -> Int { @room.size + @names.size }

pub fn Memo.new(volume: Volume, bytes: Size) -> Memo {
  claim if succeeds { result.bytes() <= bytes }

  var names = List.filled(
    if volume.counts.name_bytes <= bytes / 4 { volume.counts.name_bytes } else { 0 },
    u8(0),
  )
  volume.read(:names, 0, edit names)
  slots = min((bytes - names.size) / home_bytes, volume.counts.files)
  Memo {
    files: volume.counts.files,
    names,
    room: List.filled(slots * home_bytes, u8(0)),
    homes: Homes { slots },
  }
}

pub fn Memo.name(self, place: Span) -> [u8]? { @names.slice(place.start, place.end) }

pub fn Memo.recall_home(self, folder: Size) -> Label? { @homes.recall(@room, folder) }

pub fn Memo.learn_home(edit self, home: Home) { @homes.remember(edit @room, home) }

// The first call gives the marks up to half of the slots. It forgets every home, since a home's
// slot depends on how many there are.
pub fn Memo.make_room_for_marks(edit self) {
  if @marks is not none or @room.is_empty() { return }
  @homes.slots -= min(@homes.slots.ceil_div(2), @files.ceil_div(8 * home_bytes))
  @marks = Marks(Span { start: @homes.slots * home_bytes, end: @room.size }, @files)
  @room.fill(0)
}

// Whether a folder could get a mark. Any might, until the sample has been chosen.
pub inline fn Memo.can_mark(self, folder: Size) -> Bool {
  if @marks is some(marks) { marks.covers(folder) } else { not @room.is_empty() }
}

// Whether a folder is known to lead into a circle.
pub inline fn Memo.is_circling(self, folder: Size) -> Bool {
  @marks is some(marks) and marks.has(@room, folder)
}

// Call `make_room_for_marks` first. This does nothing for a folder that can't be marked.
pub fn Memo.mark_circling(edit self, folder: Size) {
  if @marks is some(marks) { marks.add(edit @room, folder) }
}
