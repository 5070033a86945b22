// Prints the lines for a sorted list of mentions. Finding a path takes several small reads, so the
// workers write parts of the list side by side, each into a buffer. Those are then printed in
// order.

import io
import ./crew { part }
import ./fault { Fault, PackedFault, describe_blocks }
import ./job { Job }
import ./memo { Home, Memo, home_bytes }
import ./paths { Finder }
import ./span { Span }
import ./survey { Subject }
import ./volume { record_bits }

// The faults before `described` have been printed already.
pub data Listing { faults: [PackedFault], described: Size, mentions: [u64] }

// Returns how many faults have been described once some of the mentions have been printed.
pub fn Listing.described_after(self, count: Size) -> Size {
  if count == 0 { @described } else { Int(@mentions[count - 1] >> record_bits) + 1 }
}

// The lines for the mentions from the start of a part up to `end`, and the homes found on the way.
data Draft { lines: List<u8>, end: Size, learned: List<Home> }

type BufferFull {}

// What a line is taken to need until some have been written.
const usual_line_bytes = 128

pub fn Listing.print(self, job: Job, edit memo: Memo, print: fn([u8]) fails io.Error) {
  (workers, room) = (job.crew.size, job.budget.buffer_bytes)
  var left = Span { start: 0, end: @mentions.size }, line_bytes = usual_line_bytes
  while left.size() > 0 {
    round = Span {
      ..left,
      end: min(left.end, left.start + workers * max(room / 8 * 7 / line_bytes, 1)),
    }

    drafts = job.crew.map((worker, volume) => {
      var finder = Finder(volume, memo, job.budget.sieve_bytes() / workers / home_bytes)
      (lines, end) = @draft(edit finder, part(round, worker, workers), room)
      Draft { lines, end, learned: finder.into_learned() }
    })

    var printed_bytes = 0
    for worker, draft in drafts {
      for home in draft.learned { memo.learn(home) }
      print(draft.lines)
      printed_bytes += draft.lines.size
      left.start = draft.end
      if draft.end < part(round, worker, workers).end { break }
    }

    if left.start > round.start {
      line_bytes = printed_bytes.ceil_div(left.start - round.start)
    } else {
      // This mention's lines don't fit a buffer, so they're printed as they're found.
      var finder = Finder(job.crew.volume, memo, 0)
      @print_one(edit finder, left.start, print)
      left.start += 1
    }
  }
}

// Writes the lines for as many of some mentions as fit, and returns them with where it stopped.
fn Listing.draft(self, edit finder: Finder, positions: Span, room: Size) -> (List<u8>, Size) {
  var lines = List<u8>()
  lines.reserve_exact(room)
  for position in positions.start..positions.end {
    complete = lines.size
    @print_one(edit finder, position, bytes => {
      if bytes.size > room - lines.size { fail BufferFull {} }
      lines.extend(bytes)
    }) catch BufferFull(_) {
      lines.truncate(complete)
      return (lines, position)
    }
  }

  (lines, positions.end)
}

// Prints a mention, after any faults that come between it and the one before.
fn Listing.print_one<E>(self, edit finder: Finder, position: Size, print: fn([u8]) fails E) {
  described = @described_after(position + 1)
  for fault in @faults[@described_after(position)..described] {
    print_fault(fault.unpacked(), print)
  }

  index = Int(@mentions[position] % (1 << record_bits))
  match @faults[described - 1].unpacked() {
    :blocks(_, blocks) => {
      volume = finder.volume
      extent = Subject.blocks.parse(volume.counts, index, volume.word(:extents, index))
      owner = volume.counts.parse_file_number(:owners, index, volume.word(:owners, index))
      print("  file {owner} has {describe_blocks(extent.overlap(blocks))}: ")
      finder.print_file_path(owner, print)
    }
    :links(_, _, _) => {
      print("  ")
      finder.print_entry_path(index, print)
    }
  }

  print("\n")
}

pub fn print_fault<E>(fault: Fault, print: fn([u8]) fails E) {
  print(fault.describe())
  print("\n")
}
