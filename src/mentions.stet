// Finds the records that mention some faults: the extents that claim their blocks, or the entries
// that name their files. A window's table doesn't say which those are, so it takes another pass.
//
// A mention is a fault's position << record_bits | a record's index, so that mentions sort into the
// order in which they're printed.

import hint
import ./budget { Budget }
import ./buffers { with_reader }
import ./crew { Crew, Dispenser, Tickets, job_count, part }
import ./fault { PackedFault }
import ./pick { Wanted, group_bytes }
import ./select { keep_lowest, sort_kept }
import ./sieve { Sieve }
import ./span { Span }
import ./survey { Survey }
import ./volume { Counts, record_bits, word_bytes }

// The lowest of the mentions that the workers have found.
type Lowest { kept: List<u64>, seen: Size = 0 }

fn Lowest.offer(edit self, mentions: [u64]) {
  for mention in mentions {
    keep_lowest(edit @kept, @seen, mention)
    @seen += 1
  }
}

fn Lowest.release(edit self) -> (List<u64>, Size) { (@kept.take(), @seen) }

locked port Found = Lowest { offer, release }

// Makes one pass, and returns how many mentions there are from `lowest` up. The first of them are
// left in `mentions`, in order. The faults have to be in order, and all of the survey's subject.
pub fn find_mentions(
  crew: Crew,
  budget: Budget,
  survey: Survey,
  faults: [PackedFault],
  lowest: u64,
  edit mentions: List<u64>,
) -> Size {
  sieve = Sieve(survey, faults, budget.sieve_bytes())
  starts = Span {
    start: max(faults[0].numbers().start - survey.subject.reach(), 0),
    end: faults[faults.size - 1].numbers().end,
  }

  zones = survey.zones_around(zone => survey.zone_numbers(zone).meets(starts))
  jobs = job_count(zones.size(), crew.size)
  with Found = Lowest { kept: mentions.take() }, Tickets = Dispenser() {
    _ = crew.map((worker, volume) => with_reader(worker, :main, (edit reader) => {
      var batch = Batch {}
      search = Search { survey, counts: volume.counts, faults, sieve, lowest }
      while Tickets.next(jobs) is some(job) {
        survey.each_stretch(
          part(zones, job, jobs),
          zone => search.may_be_in(zone),
          records => {
            reader.each_chunk(volume, survey.subject.references, records, (first, edit chunk) => {
              search.look_through(first, chunk, Wanted(survey.subject, starts), edit batch)
            })
          },
        )
      }

      Found.offer(batch.mentions[..batch.size])
      true
    }))

    (kept, seen) = Found.release()
    mentions = kept
    sort_kept(edit mentions, seen)
    seen
  }
}

type Search {
  survey: read Survey,
  counts: Counts,
  faults: [PackedFault],
  sieve: read Sieve,
  lowest: u64,
}

// A worker hands over its mentions this many at a time.
type Batch { mentions: [u64; 64] = [0; 64], size: Size = 0 }

// Returns the position of the first fault that ends after a number.
fn Search.first_after(self, number: Int) -> Size {
  @faults.partition_point(fault => fault.numbers().end <= number)
}

fn Search.may_be_in(self, zone: Int) -> Bool {
  starts = @survey.zone_numbers(zone)
  @faults.get(@first_after(starts.start)) is some(fault)
    and fault.numbers().start < starts.end + @survey.subject.reach()
}

simd fn Search.look_through(
  self,
  first: Size,
  references: [u8],
  wanted: Wanted,
  edit batch: Batch,
) {
  low_bits = @survey.subject.low_bits & 63
  var at: Size = 0
  while at + group_bytes <= references.size {
    group = references[at..at + group_bytes]
    var found = wanted.among(group)
    while found != 0 {
      position = found.trailing_zeros() & 63
      found &= found - 1
      reference = group.load_le64(position * word_bytes)
      if @sieve.lets_through(Int(reference >> low_bits)) {
        @look_up(first + at / word_bytes + position, reference, edit batch)
      }
    }

    at += group_bytes
  }

  for i in at / word_bytes..references.size / word_bytes {
    reference = references.load_le64(i * word_bytes)
    if wanted.has(reference) and @sieve.lets_through(Int(reference >> low_bits)) {
      @look_up(first + i, reference, edit batch)
    }
  }
}

fn Search.look_up(self, index: Size, reference: u64, edit batch: Batch) {
  hint.no_inline()
  numbers = @survey.subject.parse(@counts, index, reference)
  for position in @first_after(numbers.start)..@faults.size {
    if @faults[position].numbers().start >= numbers.end { break }
    mention = (u64(position) << record_bits) | u64(index)
    if mention < @lowest { continue }
    batch.mentions[batch.size] = mention
    batch.size += 1
    if batch.size == batch.mentions.size {
      Found.offer(batch.mentions)
      batch.size = 0
    }
  }
}
