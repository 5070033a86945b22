// Finds the records that mention some faults: the extents that claim their blocks, or the entries
// that name their files or are in them. A window's table doesn't say which those are, so it takes
// another pass.

import ./budget { Budget }
import ./buffers { with_reader }
import ./crew { Crew, Dispenser, Tickets, job_count, part }
import ./fault { PackedFault, end_of, start_of }
import ./pick { Wanted, group_bytes }
import ./reader { Reader, pair_bytes }
import ./select { keep_lowest, sort_kept }
import ./sieve { Sieve }
import ./span { Span }
import ./survey { Subject, Survey }
import ./volume { Counts, Volume, record_bits, word_bytes }

// `fault` is a position in the queue. `is_whole` says that the record has all the fault's numbers,
// as nearly all do, which saves reading it again.
pub data Mention { fault: Size, record: Size, is_whole: Bool }

// These words sort into the order in which the mentions are printed.
fn Mention.word(self) -> u64 {
  (((u64(@fault) << record_bits) | u64(@record)) << 1) | u64(@is_whole)
}

pub fn mention_in(word: u64) -> Mention {
  Mention {
    fault: Int(word >> (record_bits + 1)),
    record: Int((word >> 1) % (1 << record_bits)),
    is_whole: word & 1 == 1,
  }
}

test "a mention is read as it was written, at the limits of its numbers" (is_whole: Bool) {
  mention = Mention {
    fault: each(0, budget.max_faults - 1),
    record: each(0, (1 << record_bits) - 1),
    is_whole,
  }

  expect mention_in(mention.word()) == mention
}

// The lowest of the mentions that the workers have found in a pass. The list carries its budget, so
// that the claim also holds while the workers share it, where a proof can't follow it.
pub type Mentions { pub readonly budget: Budget, kept: List<u64>, seen: Size = 0 }
  claim @kept.size <= @budget.mentions
  claim every method { @budget == old @budget }

pub fn Mentions.new(budget: Budget) -> Mentions {
  claim result.budget == budget

  Mentions { budget, kept: List.filled(budget.mentions, u64(0)) }
}

pub fn Mentions.room(self) -> Size { @kept.size }

// Returns as many of the last pass's mentions as there was room for, in order.
pub fn Mentions.found(self) -> [u64] { @kept.first_items(@seen) }

pub fn Mentions.has_more(self) -> Bool { @seen > @kept.size }

fn Mentions.offer(edit self, mentions: [u64]) {
  claim never allocates

  for mention in mentions {
    keep_lowest(edit @kept, @seen, mention)
    @seen += 1
  }
}

fn Mentions.release(edit self) -> Mentions {
  claim result.budget == @budget

  Mentions { budget: @budget, kept: @kept.take(), seen: @seen }
}

locked port Found = Mentions { offer, release }

// Makes one pass, to find the mentions from `lowest` up. The faults have to be in order, and all of
// the survey's subject.
pub fn find_mentions(
  crew: Crew,
  survey: Survey,
  faults: [PackedFault],
  lowest: u64,
  edit mentions: Mentions,
) {
  sieve = Sieve(survey, faults, mentions.budget.sieve_bytes())
  starts = starts_around(faults, survey.subject)
  zones = survey.zones_around(zone => survey.zone_numbers(zone).meets(starts))
  jobs = job_count(zones.size(), crew.size)
  has_contents = faults.any(fault => fault.lists_contents())
  mentions.seen = 0
  with Found = mentions.release(), Tickets = Dispenser() {
    _ = crew.map((worker, volume) => with_reader(worker, :main, (edit reader) => {
      var batch = Batch {}
      search = Search { survey, counts: volume.counts, faults, sieve, lowest }
      while Tickets.next(jobs) is some(job) {
        survey.each_stretch(
          part(zones, job, jobs),
          zone => search.may_be_in(zone),
          records => {
            reader.each_chunk(volume, survey.subject.references, records, (first, edit chunk) => {
              search.look_through(first, chunk, Wanted(survey.subject, starts), edit batch)
            })
          },
        )
      }

      search.look_up(edit batch)
      if has_contents {
        search.find_contents(
          volume,
          part(volume.counts.all(:labels), worker, crew.size),
          edit reader,
        )
      }

      true
    }))

    mentions = Found.release()
  }

  sort_kept(edit mentions.kept, mentions.seen)
}

spec fn is_in_order(faults: [PackedFault]) -> Bool {
  every j in 0..faults.size {
    end_of(faults[j]) <= 1 << 48 and every i in 0..j {
      start_of(faults[i]) <= start_of(faults[j]) and end_of(faults[i]) <= end_of(faults[j])
    }
  }
}

// Whether a reference that starts at a number could have any of a fault's.
spec fn may_reach(number: Int, subject: Subject, fault: PackedFault) -> Bool {
  start_of(fault) <= number + subject.reach() and number < end_of(fault)
}

// Returns the numbers that a mention of any of the faults could start at.
fn starts_around(faults: [PackedFault], subject: Subject) -> Span {
  claim every fault in faults, number: Size {
    if is_in_order(faults) and may_reach(number, subject, fault) { result.has(number) }
  }

  Span {
    start: max(faults[0].numbers().start - subject.reach(), 0),
    end: faults[faults.size - 1].numbers().end,
  }
}

type Search {
  survey: read Survey,
  counts: Counts,
  faults: [PackedFault],
  sieve: read Sieve,
  lowest: u64,
}

// References that may mention a fault. They're looked up together, so that the waits overlap.
type Batch {
  references: [u64; batch_size] = [0; batch_size],
  indexes: [Int; batch_size] = [0; batch_size],
  size: Size = 0,
}

const batch_size = 64

// Returns the position of the first fault that ends after a number.
fn Search.first_after(self, number: Int) -> Size {
  claim result <= @faults.size
  claim if is_in_order(@faults) {
    every i in 0..@faults.size { (i < result) == (end_of(@faults[i]) <= number) }
  }

  @faults.partition_point(fault => fault.numbers().end <= number)
}

fn Search.may_be_in(self, zone: Int) -> Bool {
  claim every fault in @faults, number: Size {
    if is_in_order(@faults)
        and @survey.zone_numbers(zone).has(number)
        and may_reach(number, @survey.subject, fault) {
      result
    }
  }

  starts = @survey.zone_numbers(zone)
  @faults.get(@first_after(starts.start)) is some(fault)
    and fault.numbers().start < starts.end + @survey.subject.reach()
}

simd fn Search.look_through(
  self,
  first: Size,
  references: [u8],
  wanted: Wanted,
  edit batch: Batch,
) {
  for at in 0..references.size by group_bytes {
    group = references[at..].first_items(group_bytes)
    var found = if group.size == group_bytes {
      wanted.among(group)
    } else {
      wanted.among_few(group)
    }

    if found != 0 { found = @sieve.sift(group, found) }
    while found != 0 {
      position = found.trailing_zeros()
      found &= found - 1
      batch.references[batch.size] = group.load_le64(position * word_bytes)
      batch.indexes[batch.size] = first + at / word_bytes + position
      batch.size += 1
      if batch.size == batch_size { @look_up(edit batch) }
    }
  }
}

// Offers the batch's mentions, and empties it.
fn Search.look_up(self, edit batch: Batch) {
  size = replace(edit batch.size, 0)
  var spans = [Span { start: 0, end: 0 }; batch_size], latest = [0; batch_size]
  for k in 0..size {
    spans[k] = @survey.subject.parse(@counts, batch.indexes[k], batch.references[k])
  }

  // A binary search for each, in step, finds the last fault that starts before its end, if any
  // does.
  var width = @faults.size
  while width > 1 {
    half = width / 2
    for k in 0..size {
      latest[k] += half * Int(@faults[latest[k] + half].start() < spans[k].end)
    }

    width -= half
  }

  var mentions = [u64(0); batch_size], count: Size = 0
  for k in 0..size {
    for position in reverse 0..=latest[k] {
      numbers = @faults[position].numbers()
      if not numbers.meets(spans[k]) { break }
      if not @faults[position].lists_references() { continue }
      is_whole = spans[k].overlap(numbers) == numbers
      mention = Mention { fault: position, record: batch.indexes[k], is_whole }.word()
      if mention < @lowest { break }
      if count == batch_size { Found.offer(mentions[..replace(edit count, 0)]) }
      mentions[count] = mention
      count += 1
    }
  }

  Found.offer(mentions[..count])
}

// Offers the entries that are in a file that isn't a folder. That's the first of a file's faults.
fn Search.find_contents(self, volume: Volume, entries: Span, edit reader: Reader) {
  var folder: Int? = none, position: Size = 0
  reader.each_chunk(volume, :labels, entries, (first, edit chunk) => {
    for i in 0..chunk.size / pair_bytes {
      next = @counts.parse_file_number(:labels, first + i, chunk.load_le64(i * pair_bytes))
      if replace(edit folder, next) != next { position = @first_after(next) }
      if @faults.get(position) is some(fault) and fault.start() == next and fault.lists_contents() {
        mention = Mention { fault: position, record: first + i, is_whole: true }.word()
        if mention >= @lowest { Found.offer([mention]) }
      }
    }
  })
}
