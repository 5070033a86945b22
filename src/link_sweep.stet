// Goes through a pass's files in order, and compares each one's record with its count of names.
//
// It goes in rounds, in which each worker takes a part of the files. A worker has room for only so
// many faults. If it runs out, the next round begins where it stopped, with smaller parts.

import ./budget { fault_bytes }
import ./buffers { with_buffer, with_reader }
import ./counters
import ./crew { part }
import ./fault { Fault, PackedFault, link_problem }
import ./job { Job }
import ./packed_list
import ./reader { Reader, eight_pairs, pair_bytes }
import ./run_list
import ./screen { Owners }
import ./span { Span }
import ./validity { Validity }
import ./volume { FileKind, FileRecord, Volume, parse_file, root, word_bytes, words_in }
import ./window { Layout, Window, numbers_of }

// If the volume's validity is unknown as it begins, it also screens all the files and the owners.
pub type LinkSweep { job: read Job, validity: Validity, part_size: Size }

pub fn LinkSweep.new(job: Job, validity: Validity) -> LinkSweep {
  LinkSweep { job, validity, part_size: job.files.survey.total }
}

// How many faults a worker has left in its side buffer, for the files from its part's start to
// `end`.
data Findings { faults: Size, end: Size }

pub fn LinkSweep.add_pass<E>(
  edit self,
  windows: [Window],
  shelves: [List<u64>],
  report: fn(Fault) fails E,
) {
  crew = @job.crew
  room = @job.budget.side_bytes() / fault_bytes
  (validity, owner_bytes) = (@validity, @job.budget.owner_buffer_bytes())
  var left = numbers_of(windows)
  while left.size() > 0 {
    round = Span { ..left, end: min(left.end, left.start + crew.size * @part_size) }
    parts = crew.map((worker, volume) => with_reader(worker, :main, (edit reader) => {
      own = part(round, worker, crew.size)
      var owners: Owners? = if validity is :unknown {
        Owners(volume, own, owner_bytes)
      } else {
        none
      }

      findings = with_buffer(worker, :side, (edit found) => {
        compare_part(volume, windows, shelves, own, edit reader, edit owners, edit found)
      })

      if owners is some(screened) { screened.end_at(findings.end) }
      findings
    }))

    if parts.all(findings => 2 * findings.faults <= room) {
      @part_size = min(2 * @part_size, @job.files.survey.total)
    }

    for worker, findings in parts {
      with_buffer(worker, :side, (edit found) => {
        for index in 0..findings.faults { report(load_fault(found, index)) }
      })

      own = part(round, worker, crew.size)
      left.start = findings.end
      if findings.end < own.end {
        @part_size = (3 * (findings.end - own.start)).ceil_div(4)
        break
      }
    }
  }
}

fn store_fault(edit found: [u8], index: Size, fault: Fault) {
  PackedFault { head, rest } = fault.packed()
  found.store_le64(index * fault_bytes, head)
  found.store_le64(index * fault_bytes + word_bytes, rest)
}

fn load_fault(found: [u8], index: Size) -> Fault {
  at = index * fault_bytes
  PackedFault { head: found.load_le64(at), rest: found.load_le64(at + word_bytes) }.unpacked()
}

// The counts of this many files are worked out at a time.
const row_size = 256

fn compare_part(
  volume: Volume,
  windows: [Window],
  shelves: [List<u64>],
  files: Span,
  edit reader: Reader,
  edit owners: Owners?,
  edit found: [u8],
) -> Findings {
  var faults: Size = 0, row = [u64(0); row_size]
  reader.start(:files, files.start)
  for window in windows[windows.partition_point(w => w.numbers.end <= files.start)..] {
    own = window.numbers.overlap(files)
    if own.size() == 0 { break }
    var names = Names(window, window.table_in(shelves), own.start)
    while reader.index < own.end {
      first = reader.index
      records =
        reader.waiting(volume, files.end).first_items(min(row_size, own.end - first) * pair_bytes)
      count = records.size / pair_bytes
      names.count_next(edit row[..count])
      stop = compare_row(first, records, row[..count], edit found, edit faults)
      if edit owners is some(screening) {
        screening.screen_files(first, records[..((stop else (first + count)) - first) * pair_bytes])
      }

      if stop is some(end) { return Findings { faults, end } }
      reader.skip(count)
    }
  }

  Findings { faults, end: files.end }
}

// Whether a file is as it should be, given the first word of its record.
spec fn is_sound(file: Int, head: u64, names: u64) -> Bool {
  if head >> 32 == unused_kind { return names == 0 }
  head & 0xffff_ffff == names and (names > 0 or file == root)
}

spec fn count_unsound(first: Int, records: [u8], names: [u64], count: Int) -> Int {
  require 0 <= count <= names.size, names.size * pair_bytes <= records.size
  decreases count

  if count == 0 { return 0 }
  last = count - 1
  count_unsound(first, records, names, last)
    + Int(not is_sound(first + last, words_in(records)[2 * last], names[last]))
}

// Returns the file that it stopped at, if there was no room for its fault.
fn compare_row(
  first: Size,
  records: [u8],
  names: [u64],
  edit found: [u8],
  edit faults: Size,
) -> Size? {
  require names.size * pair_bytes <= records.size
  claim never allocates

  // There's a fault for each file that isn't sound, and no others.
  claim if succeeds {
    first <= (result else (first + names.size)) <= first + names.size
      and faults
        == old faults
          + count_unsound(first, records, names, (result else (first + names.size)) - first)
  }

  claim if succeeds and result is not none { faults * fault_bytes == found.size }

  var start: Size = 0
  while start < names.size {
    invariant start <= names.size
      and faults == old faults + count_unsound(first, records, names, start)

    end = min(start + group_size, names.size)
    group = records[start * pair_bytes..end * pair_bytes]
    if end - start < group_size or not is_group_sound(group, names[start..end]) {
      for at in start..end {
        invariant faults == old faults + count_unsound(first, records, names, at)

        record = records[at * pair_bytes..]
        if doubt(record.load_le64(0), names[at]) == 0 { continue }
        fault = fault_of(first + at, record, Int(names[at])) else continue
        if faults * fault_bytes == found.size { return first + at }
        store_fault(edit found, faults, fault)
        faults += 1
      }
    }

    start = end
  }

  none
}

const group_size = 64
const unused_kind = u64(Int(FileKind.unused))
const last_kind = u64(FileKind.all.size - 1)

simd fn is_group_sound(records: [u8], names: [u64]) -> Bool {
  require records.size == group_size * pair_bytes, names.size == group_size
  claim if result {
    every k in 0..group_size { doubt(words_in(records)[2 * k], names[k]) == 0 }
  }

  var doubts = [u64(0); 8]
  for at in 0..group_size by 8 {
    invariant if every k in 0..8 { doubts[k] == 0 } {
      every i in 0..at { doubt(words_in(records)[2 * i], names[i]) == 0 }
    }

    (heads, _) = eight_pairs(records, at)
    for k in 0..8 { doubts[k] |= doubt(heads[k], names[at + k]) }
  }

  var any = u64(0)
  for k in 0..8 { any |= doubts[k] }
  any == 0
}

// A quick test, from the first word of a file's record. It's 0 only if the file is sound, and is 0
// for every sound file but the root.
inline fn doubt(head: u64, names: u64) -> u64 {
  claim if result == 0 {
    if head >> 32 == unused_kind {
      names == 0
    } else {
      head >> 32 <= last_kind and head & 0xffff_ffff == names and names > 0
    }
  } by bits

  (kind, links) = (head >> 32, head & 0xffff_ffff)

  // A difference's top bit is set if there are no names, or no such kind. Vectors compare slowly.
  if_in_use = (links ^ names) | (((names -% 1) | (last_kind -% kind)) >> 63)
  if kind == unused_kind { names } else { if_in_use }
}

// No file that the quick test passes is at fault.
claim every file: Size, record: FileRecord, names: Size {
  if doubt(record.words()[0], u64(names)) == 0 { link_problem(file, record, names) is none }
}

fn fault_of(file: Size, record: [u8], names: Size) -> Fault? {
  require record.size >= pair_bytes
  claim if succeeds {
    (result is none) == is_sound(file, record.load_le64(0), u64(names))
  }

  parsed = parse_file(file, [record.load_le64(0), record.load_le64(word_bytes)])
  :links(try link_problem(file, parsed, names), file, names)
}

// Reads a finished table's counts of names, file by file.
type Names {
  layout: Layout,
  table: [u64],
  next: Size,    // the first file that hasn't been counted
  listed: Size,  // how much of the table's list is about earlier files
}

fn Names.new(window: Window, table: [u64], next: Size) -> Names {
  var names = Names { layout: window.layout(), table, next, listed: 0 }, high = names.list_size()
  while names.listed < high {
    middle = (names.listed + high) / 2
    if names.listed_file(middle) < next { names.listed = middle + 1 } else { high = middle }
  }

  names
}

// Every kind of table has a sorted list of files. For counters, those are the overflows.
fn Names.list_size(self) -> Size {
  match @layout {
    :empty => 0
    :run_list(_) => run_list.listed(@table).size
    :packed_list(_) => packed_list.count(@table)
    :counters(_, _) => counters.overflow_count(@table)
    :bitmaps(_) => panic("only blocks have bitmaps")
  }
}

inline fn Names.listed_file(self, position: Size) -> Int {
  match @layout {
    :run_list(_) => Int(run_list.listed(@table)[position])
    :packed_list(layout) => layout.get(@table, position).start
    :counters(layout, first) => first + layout.overflow(@table, position)
    :empty | :bitmaps(_) => panic("its list is empty")
  }
}

// Fills `counts` with those of the next files.
fn Names.count_next(edit self, edit counts: [u64]) {
  claim never allocates

  files = Span { start: @next, end: @next + counts.size }
  var weight = u64(1)  // how many names each item of the list stands for
  if @layout is :counters(layout, first) {
    counted = files.overlap(Span { start: first, end: first + layout.count })
    if counted != files { counts.fill(0) }
    if counted.size() > 0 {
      edit own = counts[counted.start - files.start..counted.end - files.start]
      layout.read(@table, counted.start - first, edit own)
      weight <<= layout.bits
    }
  } else {
    counts.fill(0)
  }

  if @layout is :run_list(first) and files.start == first {
    counts[0] = u64(run_list.first_number_count(@table))
  }

  list_size = @list_size()
  while @listed < list_size {
    file = @listed_file(@listed)
    if file >= files.end { break }
    counts[file - files.start] += weight
    @listed += 1
  }

  @next = files.end
}
