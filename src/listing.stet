// Prints the lines for a sorted list of mentions. Finding a path takes several small reads, so the
// workers write parts of the list side by side, each into a buffer. Those are then printed in
// order.

import io
import ./buffers { with_buffer }
import ./crew { part }
import ./fault { Fault, PackedFault, describe_blocks }
import ./job { Job }
import ./memo { Home, Memo, home_bytes, load_home, store_home }
import ./mentions { Mention, mention_in }
import ./paths { Finder }
import ./span { Span }
import ./survey { Subject }

// The faults before `described` have been printed already.
pub data Listing { faults: [PackedFault], described: Size, mentions: [u64] }

// Returns how many faults have been described once some of the mentions have been printed.
pub fn Listing.described_after(self, count: Size) -> Size {
  if count == 0 { @described } else { mention_in(@mentions[count - 1]).fault + 1 }
}

// A worker has left `line_bytes` of lines at the start of its main buffer, for the mentions from
// the start of its part up to `end`. The last eighth of that buffer has the homes that it found.
data Draft { line_bytes: Size, end: Size, homes: Size }

fn line_room(buffer_bytes: Size) -> Size { buffer_bytes - buffer_bytes / 8 }

type BufferFull {}

// What a line is taken to need until some have been written.
const usual_line_bytes = 128

pub fn Listing.print(self, job: Job, edit memo: Memo, print: fn([u8]) fails io.Error) {
  (workers, room) = (job.crew.size, line_room(job.budget.buffer_bytes))
  var left = Span { start: 0, end: @mentions.size }, line_bytes = usual_line_bytes
  while left.size() > 0 {
    round = Span {
      ..left,
      end: min(left.end, left.start + workers * max(room / 8 * 7 / line_bytes, 1)),
    }

    drafts = job.crew.map((worker, volume) => with_buffer(worker, :main, (edit buffer) => {
      @draft(
        Finder { volume, memo },
        part(round, worker, workers),
        edit buffer[..room],
        edit buffer[room..],
      )
    }))

    var printed_bytes = 0
    for worker, draft in drafts {
      with_buffer(worker, :main, (edit buffer) => {
        for index in 0..draft.homes { memo.learn(load_home(buffer[room..], index)) }
        print(buffer[..draft.line_bytes])
      })

      printed_bytes += draft.line_bytes
      left.start = draft.end
      if draft.end < part(round, worker, workers).end { break }
    }

    if left.start > round.start {
      line_bytes = printed_bytes.ceil_div(left.start - round.start)
    } else {
      // This mention's lines don't fit a buffer, so they're printed as they're found.
      @print_one(Finder { volume: job.crew.volume, memo }, left.start, print, _ => {})
      left.start += 1
    }
  }
}

// Writes the lines for as many of some mentions as fit.
fn Listing.draft(
  self,
  finder: Finder,
  positions: Span,
  edit lines: [u8],
  edit homes: [u8],
) -> Draft {
  var line_bytes: Size = 0, home_count: Size = 0
  for position in positions.start..positions.end {
    complete = line_bytes
    @print_one(
      finder,
      position,
      bytes => {
        if bytes.size > lines.size - line_bytes { fail BufferFull {} }
        lines[line_bytes..][..bytes.size].copy_from(bytes)
        line_bytes += bytes.size
      },
      home => if home_count < homes.size / home_bytes {
        store_home(edit homes, home_count, home)
        home_count += 1
      },
    ) catch BufferFull(_) {
      return Draft { line_bytes: complete, end: position, homes: home_count }
    }
  }

  Draft { line_bytes, end: positions.end, homes: home_count }
}

// Prints a mention, after any faults that come between it and the one before.
fn Listing.print_one<E>(
  self,
  finder: Finder,
  position: Size,
  print: fn([u8]) fails E,
  learn: fn(Home),
) {
  described = @described_after(position + 1)
  for fault in @faults[@described_after(position)..described] {
    print_fault(fault.unpacked(), print)
  }

  Mention { record: index, is_whole, .. } = mention_in(@mentions[position])
  match @faults[described - 1].unpacked() {
    :blocks(_, blocks) => {
      volume = finder.volume
      extent = if is_whole {
        blocks
      } else {
        Subject.blocks.parse(volume.counts, index, volume.word(:extents, index))
      }

      owner = volume.counts.parse_file_number(:owners, index, volume.word(:owners, index))
      print("  file {owner} has {describe_blocks(extent.overlap(blocks))}: ")
      finder.print_file_path(owner, print, learn)
    }
    :links(_, _, _) => {
      print("  ")
      finder.print_entry_path(index, print, learn)
    }
  }

  print("\n")
}

pub fn print_fault<E>(fault: Fault, print: fn([u8]) fails E) {
  print(fault.describe())
  print("\n")
}
