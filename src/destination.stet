// Where a report is saved: the file that the library's save replaces, and the hidden files that it
// writes beside that. A save takes the first of their names that no other is using, and removes any
// file that it finds there. The library doesn't give those names, so tests compare these with it.

import file_details
import fnv
import io
import system { Lock, OpenFile, OpenMode }
import unix { Metadata }

// Like a save, this holds the folder open, and so keeps to it if it's renamed or a link is changed.
// The runtime lets that handle reach only the file and its own hidden files.
pub type Destination { path: Path, folder: OpenFile, name: List<u8> }

// Returns none where a save would be denied too, since that can say more about why.
pub fn find(file: Path) -> Destination? {
  path = file_details.resolve_link(file) catch io.Error { reason: :denied, .. } { return none }
  name = path.name() else fail io.error(path, :invalid)
  match FileInfo.open_parent(path, :manage) {
    :ok(folder) => Destination { path, folder, name: name.bytes }
    :failed(:denied) => none
    :failed(reason) => fail io.error(path, reason)
  }
}

pub fn Destination.would_replace(self, file: Metadata) -> Bool { @holds(@name, file) }

pub fn Destination.could_remove(self, file: Metadata) -> Bool {
  for number in @hidden_numbers() {
    if @holds(hidden_name(@name, number), file) { return true }
  }

  false
}

// Removes the hidden files that no save is using, as far as this user may, but never `spared`.
pub fn Destination.remove_leftovers(self, spared: Metadata) {
  claim never uses files except [files.read, Disk.open, Disk.lock, FileControl.remove_in]

  // A name is only removed if it was just found to lead to another file, which nobody had locked.
  claim before FileControl.remove_in(_, removed) {
    last Disk.is_locked returned :unlocked
      and last Destination.holds(_, name, held) returned true
      and name == removed
      and not held.is_same_file(spared)
  }

  for number in @hidden_numbers() {
    name = hidden_name(@name, number)
    found = @metadata(name) else continue
    if found.kind is not :file or found.is_same_file(spared) { continue }
    file = @lock(name) else continue

    // Until it was locked, its save might have finished, and another taken its name.
    if Disk.is_locked(file, in_use_byte, 1) is :unlocked
        and file_details.metadata_of(file).is_same_file(found)
        and @holds(name, found) {
      _ = FileControl.remove_in(@folder, name)
    }
  }
}

// A save locks this byte of its hidden file for as long as it runs.
const in_use_byte = 1 << 62

// A file that this user may not write, such as a colleague's, can only take a shared lock.
fn Destination.lock(self, name: [u8]) -> OpenFile? {
  for (mode, lock) in [(OpenMode.write, Lock.exclusive), (:read, :shared)] {
    :ok(file) = Disk.open(@folder.entry(name), mode, :default) else continue
    return if Disk.lock(file, in_use_byte, 1, lock) is :done { file } else { none }
  }

  none
}

fn Destination.holds(self, name: [u8], file: Metadata) -> Bool {
  @metadata(name) is some(found) and found.is_same_file(file)
}

fn Destination.metadata(self, name: [u8]) -> Metadata? {
  match FileInfo.stat(@folder.entry(name), false) {
    :ok(found) => found
    :failed(:missing) => none
    :failed(reason) => fail io.error(@path, reason)
  }
}

// This many names are tried in a folder that can be written but not listed.
const max_unlisted_number = 1000

// Returns the numbers that the hidden files may have.
fn Destination.hidden_numbers(self) -> Set<Int> {
  numbers_in(io.Folder.open_to_read(@path.parent() else "."), hash_of(@name)) catch e {
    if e.reason is not :denied { fail io.error(@path, e.reason) }
    Set.of(List.filled_by(max_unlisted_number, n => n + 1))
  }
}

// A folder can be vast, so its names are read a batch at a time.
fn numbers_in(folder: io.Folder, hash: Str) -> Set<Int> {
  var numbers = Set.of([1]), is_first = true
  loop {
    match FileInfo.read_names(folder.handle, replace(edit is_first, false)) {
      :ok([]) => return numbers
      :ok(entries) => numbers.extend(entries.filter_map(entry => number_in(entry.name, hash)))
      :failed(reason) => fail folder.error("", reason)
    }
  }
}

const hidden_suffix = ".saving~"

// A longer name is cut here, or at the start of a character that would be split.
const max_stem_bytes = 222

// The numbers begin at 1, which isn't written.
fn hidden_name(name: [u8], number: Int) -> List<u8> {
  var end = min(name.size, max_stem_bytes)
  for _ in 0..3 {
    if name.get(end) is some(0x80..=0xbf) { end -= 1 }
  }

  numbered = if number == 1 { "" } else { "-{number}" }
  concat([".", name[..end], ".{hash_of(name)}{numbered}{hidden_suffix}"])
}

// Some disks take names that only differ in case for one.
fn hash_of(name: [u8]) -> Text { fnv.hash_64(name.lower_ascii()).hex(16) }

fn number_in(hidden: [u8], hash: Str) -> Int? {
  (stem, digits) = (try hidden.lower_ascii().strip_suffix(hidden_suffix)).cut_last('-')
  if stem.ends_with(hash) { (try digits).parse_digits(10) } else { none }
}

test hidden_name {
  "last.txt", 1 => ".last.txt.0e33f07bb0b0f03f.saving~"
  "R.txt", 2    => ".R.txt.0a93ef64a38202b3-2.saving~"
}
