// Carries references from the worker that read them to the worker whose shelf they belong on.
// That's several times faster than having each table's memory move from one core's cache to
// another's.
//
// Nobody ever waits for another worker. If an inbox is full, the sender adds to the shelf itself.

import ./budget { max_workers }
import ./buffers { Buffers }
import ./pick { group_bytes }
import ./shelf { Shelves }
import ./survey { Survey }
import ./volume { word_bytes }
import ./window { Window }

// The first argument picks the inbox, which is that of the shelf with the same number.
pub port Inboxes {
  // Returns false if there's no room.
  post(shelf: Int, references: [u8]) -> Bool

  // Takes as many references as fit, and returns how many bytes that is.
  collect(shelf: Int, edit into: [u8]) -> Size
}

pub locked type Inbox { bytes: List<u8>, used: Size = 0 }

pub fn Inbox.new(size: Size) -> Inbox { Inbox { bytes: List.filled(size, u8(0)) } }

pub Inbox is Inboxes {
  fn post(edit self, _shelf: Int, references: [u8]) -> Bool {
    claim never allocates

    if references.size > @bytes.size - @used { return false }
    @bytes[@used..][..references.size].copy_from(references)
    @used += references.size
    true
  }

  fn collect(edit self, _shelf: Int, edit into: [u8]) -> Size {
    claim never allocates

    size = min(@used, into.size)
    @used -= size
    into[..size].copy_from(@bytes[@used..][..size])
    size
  }
}

// Returns the windows that are on one shelf.
pub fn windows_on(windows: [Window], shelf: Int) -> [Window] {
  windows[
    windows.partition_point(w => w.shelf < shelf)..windows.partition_point(w => w.shelf <= shelf)
  ]
}

// One worker's side of the mail.
pub type Courier {
  survey: read Survey,
  worker: Size,
  shelves: List<[Window]>,
  last_references: [u64; max_workers],  // the highest that belongs on each shelf
  outbox_bytes: Size,
  boxes: List<u8>,  // the side buffer. Half is the outboxes, and half is for what it collects
  ends: [Size; max_workers],  // where each outbox's references end
  is_sound: Bool = true,  // whether every reference has had a place
}

pub fn Courier.new(survey: Survey, windows: [Window], worker: Size) -> Courier {
  boxes = Buffers.lend(worker, :side)
  shelves = List.filled_by(windows[windows.size - 1].shelf + 1, shelf => windows_on(windows, shelf))
  outbox_bytes = boxes.size / 2 / shelves.size / word_bytes * word_bytes
  var last_references = [u64.max_value(); max_workers], ends: [Size; max_workers] = [0; max_workers]
  for shelf in 1..shelves.size {
    last_references[shelf - 1] =
      (u64(shelves[shelf][0].numbers.start) << survey.subject.low_bits) - 1
    ends[shelf] = shelf * outbox_bytes
  }

  Courier { survey, worker, shelves, last_references, outbox_bytes, boxes, ends }
}

// Gives back its buffer, and returns whether every reference had a place.
pub fn Courier.finish(take self) -> Bool {
  Buffers.restore(@worker, :side, take @boxes)
  @is_sound
}

// Sorts references into the outboxes, and sends those that fill up.
pub fn Courier.send(edit self, references: [u8]) {
  var rest = references
  while not rest.is_empty() {
    (sorted_bytes, full) = sort_until_full(
      rest,
      @last_references[..@shelves.size - 1],
      edit @boxes,
      edit @ends,
      @outbox_bytes,
    )
    rest = rest[sorted_bytes..]
    if full is some(shelf) { @empty_outbox(shelf) }
  }
}

// Returns how many bytes it has sorted, and which outbox is full if that's why it stopped.
simd fn sort_until_full(
  references: [u8],
  last_references: [u64],
  edit outboxes: [u8],
  edit ends: [Size; max_workers],
  outbox_bytes: Size,
) -> (Size, Size?) {
  claim never allocates

  var limits = [0; max_workers]
  for shelf in 0..max_workers { limits[shelf] = (shelf + 1) * outbox_bytes }
  var at: Size = 0
  while at < references.size {
    group = references[at..].first_items(group_bytes)
    shelves = shelves_of(group, last_references)
    for k in 0..group.size / word_bytes {
      shelf = Int(shelves[k] % max_workers)
      end = ends[shelf]
      outboxes.store_le64(end, group.load_le64(k * word_bytes))
      ends[shelf] = end + word_bytes
      if end + word_bytes == limits[shelf] { return (at + (k + 1) * word_bytes, shelf) }
    }

    at += group.size
  }

  (references.size, none)
}

// Returns the shelf of each of up to 64 references.
inline fn shelves_of(group: [u8], last_references: [u64]) -> [u64; 64] {
  var shelves = [u64(0); 64]
  if group.size < group_bytes {
    for k in 0..group.size / word_bytes {
      shelves[k] = u64(last_references.count(last => group.load_le64(k * word_bytes) > last))
    }

    return shelves
  }

  for first in 0..64 by 8 {
    var row = [u64(0); 8], above = [u64(0); 8]
    for k in 0..8 { row[k] = group.load_le64((first + k) * word_bytes) }
    for last in last_references {
      for k in 0..8 {
        above[k] +%= if row[k] > last { 1 } else { 0 }
      }
    }

    for k in 0..8 { shelves[first + k] = above[k] }
  }

  shelves
}

// The others' outboxes for this worker fill about as often as its own, so that's when it collects.
fn Courier.empty_outbox(edit self, shelf: Size) {
  start = shelf * @outbox_bytes
  references = @boxes[start..@ends[shelf]]
  if shelf == @worker or not Inboxes.post(shelf, references) {
    @is_sound &= Shelves.add(shelf, @survey, @shelves[shelf], references)
  }

  @ends[shelf] = start
  if shelf == @worker { @collect() }
}

// Adds all that's in this worker's inbox to its shelf.
pub fn Courier.collect(edit self) {
  own = @shelves.get(@worker) else return
  edit collected = @boxes[@shelves.size * @outbox_bytes..]
  loop {
    size = Inboxes.collect(@worker, edit collected)
    @is_sound &= Shelves.add(@worker, @survey, own, collected[..size])
    if size < collected.size { return }
  }
}

pub fn Courier.empty_outboxes(edit self) {
  for shelf in 0..@shelves.size { @empty_outbox(shelf) }
}
