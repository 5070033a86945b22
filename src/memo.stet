// Remembers the homes of folders that many paths go through, and the names if there are few, since
// each would otherwise take a read for every path.
//
// A circle can have more folders than that. So once one has been found, up to half of the homes'
// room goes to marks, a bit each, on the folders that lead into a circle, or on a sample of them.

import ./homes { Home, home_bytes }
import ./sample { place_in_sample }
import ./span { Span }
import ./volume { Label, Volume }

pub type Memo {
  files: Size,
  names: List<u8>,

  // The slots for homes, and then any marks.
  room: List<u8>,
  slots: Size,
  spacing: Size = 0,  // one folder in this many has a mark, once there are any
}
  claim every method { @bytes() == (old self).bytes() }

spec fn Memo.bytes(self) -> Int { @room.size + @names.size }

pub fn Memo.new(volume: Volume, bytes: Size) -> Memo {
  claim if succeeds { result.bytes() <= bytes }

  var names = List.filled(
    if volume.counts.name_bytes <= bytes / 4 { volume.counts.name_bytes } else { 0 },
    u8(0),
  )
  volume.read(:names, 0, edit names)
  slots = min((bytes - names.size) / home_bytes, volume.counts.files)
  Memo { files: volume.counts.files, names, room: List.filled(slots * home_bytes, u8(0)), slots }
}

pub fn Memo.name(self, place: Span) -> [u8]? { @names.slice(place.start, place.end) }

pub fn Memo.recall_home(self, folder: Size) -> Label? {
  homes.recall(@room[..@slots * home_bytes], folder)
}

pub fn Memo.learn_home(edit self, home: Home) {
  homes.remember(edit @room[..@slots * home_bytes], home)
}

// Returns which bit of the room is a folder's mark, if it has one.
inline fn Memo.mark_of(self, folder: Size) -> Size? {
  if @spacing == 0 { return none }
  8 * @slots * home_bytes + try place_in_sample(folder, @spacing)
}

// Whether a folder is known to lead into a circle, or none if that can't be remembered.
pub inline fn Memo.is_circling(self, folder: Size) -> Bool? {
  if @spacing == 0 and not @room.is_empty() { return false }
  bit = try @mark_of(folder)
  (@room[bit / 8] >> (bit % 8)) & 1 == 1
}

pub fn Memo.mark_circling(edit self, folder: Size) {
  if @spacing == 0 and not @room.is_empty() {
    given_up = min(@slots.ceil_div(2), @files.ceil_div(8 * home_bytes))
    @slots -= given_up
    @spacing = @files.ceil_div(8 * home_bytes * given_up)
    @room.fill(0)
  }

  if @mark_of(folder) is some(bit) { @room[bit / 8] |= u8(1) << (bit % 8) }
}
