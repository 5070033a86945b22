// Prints faults, each followed by the paths of the records that mention it: the extents that claim
// its blocks, or the entries that name its file or are in it.
//
// It takes another pass to find those, so faults wait in a queue, and one pass serves them all.

import ./fault { Fault, PackedFault }
import ./job { Job }
import ./listing { CutOff, Lines, Listing, print_fault }
import ./memo { Memo }
import ./mentions { Mentions, find_mentions }
import ./span { Span }
import ./validity { Validity }

pub type Report {
  job: read Job,
  queue: List<PackedFault>,  // those about blocks and then those about files, in order
  mentions: Mentions,
  memo: Memo,
  expected_mentions: Size = 0,  // the queue's faults have at least this many
  pub validity: Validity,       // nothing is printed while it's unknown
  pub readonly faults: Size = 0,
  pub readonly cut_off: Size = 0,
  pub readonly passes: Size = 0,
}
  claim @queue.size <= @job.budget.faults

pub fn Report.new(job: Job, validity: Validity) -> Report {
  claim if succeeds { result.mentions.budget == job.budget }

  var queue = List<PackedFault>()
  queue.reserve_exact(job.budget.faults)
  Report {
    job,
    validity,
    queue,
    mentions: Mentions(job.budget),
    memo: Memo(job.crew.volume, job.budget.memo_bytes),
  }
}

pub inline fn Report.has_room_for(self, fault: Fault) -> Bool {
  @queue.size < @job.budget.faults
    and @expected_mentions + fault.least_mentions() <= @mentions.room()
}

// Takes the next fault. If there's no room, it first prints the queue, for which the volume has to
// be known to be valid. Call `flush` after the last one.
pub fn Report.add<E>(edit self, fault: Fault, print: fn([u8]) fails E) {
  @faults += 1
  if not @has_room_for(fault) { @flush(print) }
  if @validity is :valid and @queue.is_empty() and fault.least_mentions() == 0 {
    print_fault(fault, print)
  } else {
    @queue.push(fault.packed())
    @expected_mentions += fault.least_mentions()
  }
}

// Prints all the faults in the queue.
pub fn Report.flush<E>(edit self, print: fn([u8]) fails E) {
  require @validity is :valid
  claim if succeeds { @queue.is_empty() }

  middle = @queue.partition_point(fault => fault.unpacked().subject() is :blocks)
  @print_part(Span { start: 0, end: middle }, print)
  @print_part(Span { start: middle, end: @queue.size }, print)
  @queue.clear()
  @expected_mentions = 0
}

// Prints the next files that are cut off. They come after all the faults.
pub fn Report.add_cut_off<E>(edit self, files: [CutOff], print: fn([u8]) fails E) {
  require @queue.is_empty()

  @cut_off += files.size
  Lines.cut_off(files).print(@job, edit @memo, print)
}

// Prints a part of the queue that's all about one subject. If the mentions don't all fit, each pass
// finds the lowest of those that are left.
fn Report.print_part<E>(edit self, part: Span, print: fn([u8]) fails E) {
  job = @job
  faults = @queue[part.start..part.end]
  var described = 0, lowest = u64(0)
  var has_more = faults.any(fault => fault.unpacked().least_mentions() > 0)
  while has_more {
    survey = job.survey_of(faults[0].unpacked().subject())
    find_mentions(job.crew, survey, faults, lowest, edit @mentions)
    @passes += 1
    listing = Listing { faults, described, mentions: @mentions.found() }
    Lines.mentions(listing).print(job, edit @memo, print)
    described = listing.described_after(listing.mentions.size)
    has_more = @mentions.has_more()
    if has_more { lowest = listing.mentions[listing.mentions.size - 1] + 1 }
  }

  for fault in faults[described..] { print_fault(fault.unpacked(), print) }
}
