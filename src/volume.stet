// A simulated volume is a file that holds a file system's records, but not the contents of its
// blocks. It's made of little-endian 64-bit words, in these sections:
//
//   header     "VOLUME1\n", and then the six numbers of Counts, in order
//   free runs  for each run of free blocks, its start and end. They're in order and don't overlap
//   files      for each file number, kind << 32 | link count, and the entry that's its home
//   extents    for each run of claimed blocks, first block << 16 | length - 1
//   owners     for each extent, the file that claims it. They're in order, and in use
//   targets    for each entry of a folder, the file that it names
//   labels     for each entry, the folder that it's in, and name's offset << 8 | name's size
//   names      the bytes of the names
//
// File 0 is the root folder. A file's home is one of its own entries, by which its path is found.
// Extents and targets are kept apart from their details, so that a pass reads one word for each.

import io
import ./span { Span }

pub const magic = "VOLUME1\n"
pub const word_bytes = 8
pub const header_bytes = 7 * word_bytes
pub const length_bits = 16
pub const max_extent_length = 1 << length_bits
pub const record_bits = 40
pub const root = 0

// Returns the words in a buffer of records.
pub spec fn words_in(bytes: [u8]) -> [u64] {
  opaque

  claim result.size == bytes.size / word_bytes
  claim every i in 0..result.size { result[i] == bytes.load_le64(i * word_bytes) }

  range_list(0, bytes.size / word_bytes).map(i => bytes.load_le64(i * word_bytes))
}

pub proof fn words_after(bytes: [u8], count: Int) {
  require 0 <= count, count * word_bytes <= bytes.size
  claim words_in(bytes[count * word_bytes..]) == words_in(bytes)[count..]
}

pub inline fn store_word(edit bytes: [u8], at: Int, word: u64) {
  require 0 <= at <= bytes.size - word_bytes
  claim if at % word_bytes == 0 {
    words_in(bytes) == words_in(old bytes).with_item_at(at / word_bytes, word)
  }

  bytes.store_le64(at, word)
}

pub type BlockCount = Int where 1 <= it <= 1 << 48
pub type RecordCount = Int where 0 <= it <= 1 << record_bits
pub type FileCount = Int where 1 <= it <= 1 << record_bits

pub data Counts {
  blocks: BlockCount,
  files: FileCount,
  free_runs: RecordCount,
  extents: RecordCount,
  entries: RecordCount,
  name_bytes: RecordCount,
}

pub table Section | record_bytes: Size | record_name: LogLine {
  free_runs       | 16                 | "free run"
  files           | 16                 | "file"
  extents         | 8                  | "extent"
  owners          | 8                  | "the owner of extent"
  targets         | 8                  | "the target of entry"
  labels          | 16                 | "the label of entry"
  names           | 1                  | "name byte"
}

pub type FileKind = unused | file | folder
pub data FileRecord { kind: FileKind, links: u32, home: u64 }

// Where an entry is, and where its name is in the section of names.
pub data Label { folder: Size, name: Span }

pub type Damage = not_a_volume | wrong_size(expected: Int, found: Int) | bad_record(Section, Int)

Damage is Shown {
  fn text(self) -> LogLine {
    match self {
      :not_a_volume => "it doesn't begin with a volume's header"
      :wrong_size(expected, found) => "it has {found} bytes, but its header calls for {expected}"
      :bad_record(section, index) => "{section.record_name} {index} is impossible"
    }
  }
}

pub fn Counts.records(self, section: Section) -> RecordCount {
  match section {
    :free_runs => @free_runs
    :files => @files
    :extents | :owners => @extents
    :targets | :labels => @entries
    :names => @name_bytes
  }
}

pub fn Counts.all(self, section: Section) -> Span { Span { start: 0, end: @records(section) } }

// Returns where a section is in the volume's file.
pub fn Counts.place(self, section: Section) -> Span {
  var start = header_bytes
  for earlier in Section.all[..Int(section)] { start += @records(earlier) * earlier.record_bytes }
  Span { start, end: start + @records(section) * section.record_bytes }
}

pub fn Counts.header(self) -> List<u8> {
  var header = copy magic.bytes
  for count in [Int(@blocks), @files, @free_runs, @extents, @entries, @name_bytes] {
    header.put_le64(u64(count))
  }

  header
}

fn parse_header(header: [u8]) -> Counts? {
  words = try header.strip_prefix(magic)
  Counts {
    blocks: try BlockCount.of(try words.le_i64(0)),
    files: try FileCount.of(try words.le_i64(8)),
    free_runs: try RecordCount.of(try words.le_i64(16)),
    extents: try RecordCount.of(try words.le_i64(24)),
    entries: try RecordCount.of(try words.le_i64(32)),
    name_bytes: try RecordCount.of(try words.le_i64(40)),
  }
}

pub fn extent_word(blocks: Span) -> u64 {
  require blocks.start < 1 << 48, 1 <= blocks.size() <= max_extent_length

  u64(blocks.start) * max_extent_length + u64(blocks.size() - 1)
}

pub spec fn has_block(extent: u64, block: Int) -> Bool {
  extent >> length_bits <= block <= (extent >> length_bits) + (extent & (max_extent_length - 1))
}

pub fn extent_blocks(word: u64) -> Span {
  claim every block: Int { result.has(block) == has_block(word, block) }

  start = Int(word / max_extent_length)
  Span { start, end: start + Int(word % max_extent_length) + 1 }
}

pub fn FileRecord.words(self) -> [u64; 2] { [(u64(Int(@kind)) << 32) | u64(@links), @home] }

pub fn Label.words(self) -> [u64; 2] {
  require 1 <= @name.size() <= 255

  [u64(@folder), (u64(@name.start) << 8) | u64(@name.size())]
}

pub fn parse_file(number: Int, words: [u64; 2]) -> FileRecord {
  kind = FileKind.all.get(Int(words[0] >> 32)) else fail Damage.bad_record(:files, number)
  if number == root and kind != :folder { fail Damage.bad_record(:files, number) }
  FileRecord { kind, links: u32.wrap(words[0]), home: words[1] }
}

// Reads a free run, which mustn't begin before the end of the one before it.
pub fn Counts.parse_free_run(self, index: Int, words: [u64; 2], previous_end: Size) -> Span {
  [start, end] = words
  if not (previous_end <= start < end <= @blocks) { fail Damage.bad_record(:free_runs, index) }
  Span { start: Int(start), end: Int(end) }
}

// Reads an extent's owner or an entry's target.
pub fn Counts.parse_file_number(self, section: Section, index: Int, word: u64) -> Size {
  if word >= @files { fail Damage.bad_record(section, index) }
  Int(word)
}

pub fn Counts.parse_label(self, index: Int, words: [u64; 2]) -> Label {
  start = Int(words[1] >> 8)
  end = start + Int(words[1] & 255)
  if words[0] >= @files or start == end or end > @name_bytes {
    fail Damage.bad_record(:labels, index)
  }

  Label { folder: Int(words[0]), name: Span { start, end } }
}

pub type Volume { pub readonly file: io.File, pub readonly counts: Counts, pub readonly path: Path }

pub fn open(path: Path) -> Volume {
  file = io.open(path)
  header = file.read_exact(0, header_bytes) else fail Damage.not_a_volume
  counts = parse_header(header) else fail Damage.not_a_volume
  expected = counts.place(:names).end
  found = file.size()
  if found != expected { fail Damage.wrong_size(expected, found) }
  Volume { file, counts, path }
}

// Returns another handle on the same file, or none if its path doesn't lead there any more.
pub fn Volume.reopen(self) -> Volume? {
  file = io.open(@path) catch _ { return none }
  if not file.stat().is_same_file(@file.stat()) { return none }
  Volume { file, counts: @counts, path: @path }
}

// Fails unless the path that it was opened by still leads to it.
pub fn Volume.confirm_path(self) {
  opened = @file.stat()
  found = io.stat(@path) else fail @file.error(:changed)
  if not found.is_same_file(opened) { fail @file.error(:changed) }
}

// Runs some work that reads the volume, and fails if its size or modification time changes. An
// impossible record isn't blamed on another volume that has taken its name meanwhile.
pub fn Volume.fail_if_changed<R: Owned, E>(self, work: fn() -> R fails E | Damage | io.Error) -> R {
  @file.fail_if_changed(work) catch Damage(damage) {
    @confirm_path()
    fail damage
  }
}

// Fills `into` from a section, beginning with the record at `index`.
pub fn Volume.read(self, section: Section, index: Int, edit into: [u8]) {
  at = @counts.place(section).start + index * section.record_bytes

  // The size was right when the file was opened, so it can only end early if it has been cut since.
  if @file.read_at(at, edit into) < into.size { fail @file.error(:changed) }
}

// Reads one record of a section that has a word in each.
pub fn Volume.word(self, section: Section, index: Int) -> u64 {
  var bytes = [u8(0); word_bytes]
  @read(section, index, edit bytes)
  bytes.load_le64(0)
}

// Reads one record of a section that has two words in each.
pub fn Volume.pair(self, section: Section, index: Int) -> [u64; 2] {
  var bytes = [u8(0); 2 * word_bytes]
  @read(section, index, edit bytes)
  [bytes.load_le64(0), bytes.load_le64(word_bytes)]
}
