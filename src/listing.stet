// Prints the lines for a sorted list of mentions, or of files that are cut off. Finding a path
// takes several small reads, so the workers write parts of the list side by side, each into a
// buffer. Those are then printed in order.

import ./buffers { with_buffer }
import ./crew { part }
import ./fault { Fault, PackedFault, describe_blocks }
import ./job { Job }
import ./lesson { Lesson, lesson_bytes, load_lesson, store_lesson }
import ./memo { Memo }
import ./mentions { Mention, mention_in }
import ./paths { Finder, teach }
import ./span { Span }
import ./survey { Subject }

// The faults before `described` have been printed already.
pub data Listing { faults: [PackedFault], described: Size, mentions: [u64] }

// Returns how many faults have been described once some of the mentions have been printed.
pub fn Listing.described_after(self, count: Size) -> Size {
  if count == 0 { @described } else { mention_in(@mentions[count - 1]).fault + 1 }
}

// `is_circling` says that its home, unless that's wrong, is known to lead into a circle.
pub data CutOff { file: Size, is_circling: Bool }

pub type Lines = mentions(Listing) | cut_off([CutOff])

fn Lines.size(self) -> Size {
  match self {
    :mentions(listing) => listing.mentions.size
    :cut_off(files) => files.size
  }
}

// A worker has left `line_bytes` of lines at the start of its main buffer, for the items from
// the start of its part up to `end`. The last eighth of that buffer has `lessons` for the memo.
// `new_folders` is how many folders all of its lessons were about, even those that didn't fit.
data Draft { line_bytes: Size, end: Size, lessons: Size, new_folders: Size }

// The memo only learns between rounds, so a draft stops once it has this much to teach.
const max_new_folders = 1024

fn line_room(buffer_bytes: Size) -> Size { buffer_bytes - buffer_bytes / 8 }

type BufferFull {}

// What a line is taken to need until some have been written.
const usual_line_bytes = 128

// Returns how many items a draft can be expected to get through, going by what some have taken.
fn part_size_after(items: Int, line_bytes: Int, new_folders: Int, room: Size) -> Int {
  fitting = min(room * items / line_bytes, max_new_folders * items / max(new_folders, 1))
  max(fitting * 7 / 8, 1)
}

pub fn Lines.print<E>(self, job: Job, edit memo: Memo, print: fn([u8]) fails E) {
  (workers, room) = (job.crew.size, line_room(job.budget.buffer_bytes))
  var left = Span { start: 0, end: @size() }
  var part_size = part_size_after(1, usual_line_bytes, 0, room)
  while left.size() > 0 {
    round = Span { ..left, end: min(left.end, left.start + workers * part_size) }
    drafts = job.crew.map((worker, volume) => with_buffer(worker, :main, (edit buffer) => {
      @draft(
        Finder { volume, memo },
        part(round, worker, workers),
        edit buffer[..room],
        edit buffer[room..],
      )
    }))

    // Even a draft that won't be printed may have gone right round a circle.
    for worker, draft in drafts {
      with_buffer(worker, :main, (edit buffer) => {
        for index in 0..draft.lessons {
          teach(edit memo, job.crew.volume, load_lesson(buffer[room..], index))
        }
      })
    }

    var printed_bytes = 0, new_folders = 0
    for worker, draft in drafts {
      with_buffer(worker, :main, (edit buffer) => print(buffer[..draft.line_bytes]))
      printed_bytes += draft.line_bytes
      new_folders += draft.new_folders
      left.start = draft.end
      if draft.end < part(round, worker, workers).end { break }
    }

    if left.start > round.start {
      part_size = part_size_after(left.start - round.start, printed_bytes, new_folders, room)
    } else {
      // This item's lines don't fit a buffer, so they're printed as they're found.
      @print_one(Finder { volume: job.crew.volume, memo }, left.start, print, _ => {})
      left.start += 1
    }
  }
}

// Writes the lines for as many of some items as fit.
fn Lines.draft(self, finder: Finder, positions: Span, edit lines: [u8], edit notes: [u8]) -> Draft {
  var line_bytes: Size = 0, lessons: Size = 0, new_folders: Size = 0
  var position = positions.start
  while position < positions.end and new_folders < max_new_folders {
    complete = line_bytes
    @print_one(
      finder,
      position,
      bytes => {
        if bytes.size > lines.size - line_bytes { fail BufferFull {} }
        lines[line_bytes..][..bytes.size].copy_from(bytes)
        line_bytes += bytes.size
      },
      lesson => {
        // When there's no more room, the latest takes the last place, since a circle comes last.
        lessons = min(lessons + 1, notes.size / lesson_bytes)
        if lessons > 0 { store_lesson(edit notes, lessons - 1, lesson) }
        new_folders += lesson.folders()
      },
    ) catch BufferFull(_) {
      line_bytes = complete
      break
    }

    position += 1
  }

  Draft { line_bytes, end: position, lessons, new_folders }
}

fn Lines.print_one<E>(
  self,
  finder: Finder,
  position: Size,
  print: fn([u8]) fails E,
  learn: fn(Lesson),
) {
  match self {
    :mentions(listing) => listing.print_one(finder, position, print, learn)
    :cut_off(files) => files[position].print(finder, print, learn)
  }
}

fn CutOff.print<E>(self, finder: Finder, print: fn([u8]) fails E, learn: fn(Lesson)) {
  print("cut off: file {@file}: ")
  if @is_circling {
    finder.print_circling_path(@file, print)
  } else {
    finder.print_file_path(@file, print, learn)
  }

  print("\n")
}

// Prints a mention, after any faults that come between it and the one before.
fn Listing.print_one<E>(
  self,
  finder: Finder,
  position: Size,
  print: fn([u8]) fails E,
  learn: fn(Lesson),
) {
  described = @described_after(position + 1)
  for fault in @faults[@described_after(position)..described] {
    print_fault(fault.unpacked(), print)
  }

  Mention { record: index, is_whole, .. } = mention_in(@mentions[position])
  match @faults[described - 1].unpacked() {
    :blocks(_, blocks) => {
      volume = finder.volume
      extent = if is_whole {
        blocks
      } else {
        Subject.blocks.parse(volume.counts, index, volume.word(:extents, index))
      }

      owner = volume.counts.parse_file_number(:owners, index, volume.word(:owners, index))
      print("  file {owner} has {describe_blocks(extent.overlap(blocks))}: ")
      finder.print_file_path(owner, print, learn)
    }
    :links(_, _, _) | :tree(_, _, _) => {
      print("  ")
      finder.print_entry_path(index, print, learn)
    }
  }

  print("\n")
}

pub fn print_fault<E>(fault: Fault, print: fn([u8]) fails E) {
  print(fault.describe())
  print("\n")
}
