// Prints faults, each followed by the paths of the records that mention it: the extents that claim
// its blocks, or the entries that name its file.
//
// A window's table doesn't say which records those are, so it takes another pass to find them.
// Faults wait in a queue, so that one pass serves as many as the budget allows.

import io
import ./budget { Budget, mentions_per_fault }
import ./fault { Fault, PackedFault, describe_blocks }
import ./paths { print_entry_path, print_file_path }
import ./reader { Reader }
import ./select { keep_lowest, sort_kept }
import ./volume { Volume, record_bits }

pub type Report {
  volume: read Volume,
  budget: Budget,
  queue: List<PackedFault>,  // all about blocks or all about files, in order of their numbers

  // Each is a fault's position in the queue << record_bits | a record's index, so that they sort
  // into the order in which they're printed.
  mentions: List<u64>,

  pub readonly faults: Size = 0,
  pub readonly passes: Size = 0,
}
  claim @queue.size <= @budget.faults
  claim @mentions.size <= @budget.faults * mentions_per_fault

pub fn Report.new(volume: Volume, budget: Budget) -> Report {
  var queue = List<PackedFault>()
  queue.reserve_exact(budget.faults)
  Report {
    volume,
    budget,
    queue,
    mentions: List.filled(budget.faults * mentions_per_fault, u64(0)),
  }
}

// Takes the next fault. Call `flush` after the last one about blocks, and the last about files.
pub fn Report.add(edit self, fault: Fault, print: fn([u8]) fails io.Error) {
  @faults += 1
  if @queue.size == @budget.faults { @flush(print) }
  if @queue.is_empty() and not fault.is_mentioned() {
    print("{fault.describe()}\n")
  } else {
    @queue.push(fault.packed())
  }
}

// Prints all the faults in the queue. If their mentions don't all fit, each pass finds the lowest
// of those that are left.
pub fn Report.flush(edit self, print: fn([u8]) fails io.Error) {
  claim if succeeds { @queue.is_empty() }
  claim @budget == old @budget

  if @queue.is_empty() { return }
  var described = 0, lowest = u64(0)
  loop {
    found = find_mentions(@volume, @queue, lowest, edit @mentions, @budget.buffer_bytes)
    @passes += 1
    for mention in @mentions.first_items(found) {
      position = Int(mention >> record_bits)
      for fault in @queue[described..=position] { print("{fault.unpacked().describe()}\n") }
      described = position + 1
      print_mention(@volume, @queue[position].unpacked(), Int(mention % (1 << record_bits)), print)
    }

    if found <= @mentions.size { break }
    lowest = @mentions[@mentions.size - 1] + 1
  }

  for fault in @queue[described..] { print("{fault.unpacked().describe()}\n") }
  @queue.clear()
}

// Makes one pass, and returns how many mentions there are from `lowest` up. The first of them are
// left in `mentions`, in order.
fn find_mentions(
  volume: Volume,
  faults: [PackedFault],
  lowest: u64,
  edit mentions: [u64],
  buffer_bytes: Size,
) -> Size {
  subject = faults[0].unpacked().subject()
  start = faults[0].numbers().start
  end = faults[faults.size - 1].numbers().end
  var reader = Reader(buffer_bytes), found: Size = 0
  records = volume.counts.all(subject.references)
  reader.scan(volume, subject.references, records, (index, reference) => {
    numbers = subject.parse(volume.counts, index, reference)
    if numbers.end <= start or numbers.start >= end { return }
    for position in faults.partition_point(f => f.numbers().end <= numbers.start)..faults.size {
      if faults[position].numbers().start >= numbers.end { break }
      mention = (u64(position) << record_bits) | u64(index)
      if mention >= lowest {
        keep_lowest(edit mentions, found, mention)
        found += 1
      }
    }
  })

  sort_kept(edit mentions, found)
  found
}

fn print_mention(volume: Volume, fault: Fault, index: Int, print: fn([u8]) fails io.Error) {
  match fault {
    :blocks(_, blocks) => {
      extent = fault.subject().parse(volume.counts, index, volume.word(:extents, index))
      owner = volume.counts.parse_file_number(:owners, index, volume.word(:owners, index))
      print("  file {owner} has {describe_blocks(extent.overlap(blocks))}: ")
      print_file_path(volume, owner, print)
    }
    :links(_, _, _) => {
      print("  ")
      print_entry_path(volume, index, print)
    }
  }

  print("\n")
}
