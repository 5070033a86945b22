// Checks the folder tree, a window of files at a time. A pass reads the entries in order, on one
// core, and tallies the names that each of the window's files has and holds.

import ./buffers { with_buffer, with_reader }
import ./fault { Fault }
import ./job { Job }
import ./listing { CutOff }
import ./paths { home_in, read_home }
import ./reader { pair_bytes }
import ./sample { place_in_sample }
import ./span { Span }
import ./tally { Tally, tally_in }
import ./tree_plan { TreePlan }
import ./volume { FileRecord, Volume, parse_file, root, word_bytes }

part climb, cut_off

pub type Tree {
  job: read Job,
  pub readonly plan: TreePlan,
  shelves: List<List<u64>>,
  tallied: Span = Span { start: 0, end: 0 },  // the files that the shelves have tallies for
  has_later_circle: Bool = false,
  may_have_cut_off: Bool = false,
}
  claim every method { @plan == old @plan }

pub fn Tree.new(job: Job, plan: TreePlan, take shelves: List<List<u64>>) -> Tree {
  claim result.plan == plan

  plan.standings.clear(edit shelves)
  plan.doubts.clear(edit shelves)
  Tree { job, plan, shelves }
}

// Reports the faults in order, and returns how many passes it made.
pub fn Tree.find_faults<E>(edit self, report: fn(Fault) fails E) -> Int {
  claim if succeeds { result == @plan.windows(@plan.tallies) }

  var passes = 0
  for number in 0..@plan.windows(@plan.tallies) {
    @tally_window(@plan.window(@plan.tallies, number))
    passes += 1
    @forget_later_circles()
    for file in @tallied.start..@tallied.end { @judge(file, report) }
  }

  passes
}

inline fn Tree.judge<E>(edit self, file: Size, report: fn(Fault) fails E) {
  tally = @tally(file)
  if tally.count_fault(file) is some(fault) { report(fault) }
  if tally.needs_home(file) and @parent(file, tally) is none { report(:tree(:wrong_home, file, 0)) }

  if tally.kind is :file and not tally.is_named { @may_have_cut_off = true }
  if tally.kind is not :folder {
    if tally.note is :count(_) { @doubt(file) }
  } else if @standing(file) is not :attached {
    @doubt(file)
    if @tally(file).leads_circle { report(:tree(:circle, file, @circle_size(file))) }
  }
}

inline fn Tree.tally(self, file: Size) -> Tally {
  tally_in(@plan.tallies.get(@shelves, file - @tallied.start))
}

inline fn Tree.set_tally(edit self, file: Size, tally: Tally) {
  @plan.tallies.set(edit @shelves, file - @tallied.start, tally.word())
}

// Returns the file that a file's home is in, or none if that entry doesn't name it.
inline fn Tree.parent(self, file: Size, tally: Tally) -> Size? {
  match tally.note {
    :home(_) => none
    :parent(folder) => folder
    :count(_) => read_home(@job.crew.volume, file)?.folder
  }
}

fn Tree.tally_window(edit self, files: Span) {
  job = @job
  volume = job.crew.volume
  @tallied = files

  // All the homes that are past the last entry are equally wrong.
  each_file(volume, files, (file, record) => {
    @set_tally(file, Tally(file, record.kind, Int(min(record.home, u64(volume.counts.entries)))))
  })

  survey = job.files.survey
  for zone in 0..survey.zones.size {
    if survey.zone_numbers(zone).meets(files) or @may_be_held(zone, files) {
      folders = @tally_entries(survey.zone_records(zone))
      if @plan.zones.size > 0 {
        @plan.zones.set(edit @shelves, 2 * zone, u64(folders.start))
        @plan.zones.set(edit @shelves, 2 * zone + 1, u64(folders.end))
      }
    }
  }
}

// Whether any of a zone's entries may be in one of some files. The first pass reads every zone, and
// notes that for the others.
fn Tree.may_be_held(self, zone: Size, files: Span) -> Bool {
  if files.start == root or @plan.zones.size == 0 { return true }
  (start, end) = (@plan.zones.get(@shelves, 2 * zone), @plan.zones.get(@shelves, 2 * zone + 1))
  files.meets(Span { start: Int(start), end: Int(end) })
}

// Returns a span of the files that the entries are in.
fn Tree.tally_entries(edit self, entries: Span) -> Span {
  job = @job
  files = @tallied
  var folders = Span { start: @plan.files, end: 0 }
  each_entry(job.crew.volume, entries, (entry, target, folder) => {
    folders = Span { start: min(folders.start, folder), end: max(folders.end, folder + 1) }
    if files.has(target) {
      var tally = @tally(target)
      tally.add_name(entry, folder)
      @set_tally(target, tally)
    }

    if files.has(folder) {
      var tally = @tally(folder)
      tally.add_held()
      @set_tally(folder, tally)
    }
  })

  folders
}

inline fn each_file<E>(volume: Volume, files: Span, visit: fn(Size, FileRecord) fails E) {
  with_reader(0, :main, (edit reader) => {
    reader.each_chunk(volume, :files, files, (first, edit chunk) => {
      for i in 0..chunk.size / pair_bytes {
        words = [chunk.load_le64(i * pair_bytes), chunk.load_le64(i * pair_bytes + word_bytes)]
        visit(first + i, parse_file(first + i, words))
      }
    })
  })
}

// Visits some entries, with the file that each names and the one that it's in.
inline fn each_entry<E>(volume: Volume, entries: Span, visit: fn(Size, Size, Size) fails E) {
  counts = volume.counts
  with_buffer(0, :main, (edit labels) => with_buffer(0, :side, (edit targets) => {
    step = min(labels.size / pair_bytes, targets.size / word_bytes)
    for first in entries.start..entries.end by step {
      size = min(step, entries.end - first)
      volume.read(:targets, first, edit targets[..size * word_bytes])
      volume.read(:labels, first, edit labels[..size * pair_bytes])
      for i in 0..size {
        target = counts.parse_file_number(:targets, first + i, targets.load_le64(i * word_bytes))
        folder = counts.parse_file_number(:labels, first + i, labels.load_le64(i * pair_bytes))
        visit(first + i, target, folder)
      }
    }
  }))
}
