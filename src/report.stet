// Prints faults, each followed by the paths of the records that mention it: the extents that claim
// its blocks, or the entries that name its file.
//
// It takes another pass to find those, so faults wait in a queue, and one pass serves them all.

import io
import ./fault { Fault, PackedFault }
import ./job { Job }
import ./listing { Listing, print_fault }
import ./memo { Memo }
import ./mentions { find_mentions }

pub type Report {
  job: read Job,
  queue: List<PackedFault>,  // all about blocks or all about files, in order of their numbers
  mentions: List<u64>,
  memo: Memo,
  expected_mentions: Size = 0,  // the queue's faults have at least this many
  pub readonly faults: Size = 0,
  pub readonly passes: Size = 0,
}
  tested claim @queue.size <= @job.budget.faults
  tested claim @mentions.size <= @job.budget.mentions()

pub fn Report.new(job: Job) -> Report {
  var queue = List<PackedFault>()
  queue.reserve_exact(job.budget.faults)
  Report {
    job,
    queue,
    mentions: List.filled(job.budget.mentions(), u64(0)),
    memo: Memo(job.crew.volume, job.budget.memo_bytes),
  }
}

// Takes the next fault. Call `flush` after the last one about blocks, and the last about files.
pub fn Report.add(edit self, fault: Fault, print: fn([u8]) fails io.Error) {
  @faults += 1
  if @queue.size == @job.budget.faults
      or @expected_mentions + fault.least_mentions() > @mentions.size {
    @flush(print)
  }

  if @queue.is_empty() and fault.least_mentions() == 0 {
    print_fault(fault, print)
  } else {
    @queue.push(fault.packed())
    @expected_mentions += fault.least_mentions()
  }
}

// Prints all the faults in the queue. If their mentions don't all fit, each pass finds the lowest
// of those that are left.
pub fn Report.flush(edit self, print: fn([u8]) fails io.Error) {
  tested claim if succeeds { @queue.is_empty() }

  if @queue.is_empty() { return }
  job = @job
  survey = job.survey_of(@queue[0].unpacked().subject())
  var described = 0, lowest = u64(0)
  loop {
    found = find_mentions(job.crew, job.budget, survey, @queue, lowest, edit @mentions)
    @passes += 1
    listing = Listing { faults: @queue, described, mentions: @mentions.first_items(found) }
    listing.print(job, edit @memo, print)
    described = listing.described_after(listing.mentions.size)
    if found <= @mentions.size { break }
    lowest = @mentions[@mentions.size - 1] + 1
  }

  for fault in @queue[described..] { print_fault(fault.unpacked(), print) }
  @queue.clear()
  @expected_mentions = 0
}
