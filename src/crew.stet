// Shares the reading of a volume among several cores.

import cores
import ./span { Span }
import ./volume { Volume }

// Each worker has the volume open for itself, since reads through one handle slow each other down.
pub type Crew { pub readonly volume: read Volume, pub readonly size: Size, others: List<Volume> }

pub fn Crew.new(volume: Volume, size: Size) -> Crew {
  require size >= 1

  var others = List<Volume>()
  while others.size < size - 1 { others.push(volume.reopen() else break) }
  Crew { volume, size, others }
}

// Calls `work` once for each worker, side by side, and returns the results in the workers' order.
pub fn Crew.map<R: Copy + Owned, E: Copy>(
  self,
  work: concurrent fn(Size, Volume) -> R fails E,
) -> List<R> {
  if @size == 1 { return [work(0, @volume)] }
  cores.map(List.filled_by(@size, worker => worker), worker => {
    if @others.get(worker) is some(own) { work(worker, own) } else { work(worker, @volume) }
  })
}

// Hands out the numbers from 0 up, each once. Workers take their jobs by these, so that one that's
// held up doesn't keep the others waiting.
pub type Dispenser { issued: Size = 0 }

pub fn Dispenser.new() -> Dispenser { Dispenser {} }

// Returns the next number, or none once `count` have been handed out.
pub fn Dispenser.next(edit self, count: Int) -> Size? {
  if @issued >= count { return none }
  @issued += 1
  @issued - 1
}

pub locked port Tickets = Dispenser { next }

const jobs_per_worker = 64

// Returns how many jobs to make of some items: enough to share out evenly, but few to take.
pub fn job_count(items: Int, workers: Int) -> Int { min(items, jobs_per_worker * workers) }

// Returns one of `count` parts of a span, which follow each other and are nearly equal in size.
pub fn part(whole: Span, number: Int, count: Int) -> Span {
  size = whole.size().ceil_div(count)
  start = min(whole.start + number * size, whole.end)
  Span { start, end: min(start + size, whole.end) }
}

pub proof fn parts_follow_each_other(whole: Span, number: Size, count: Size) {
  require whole.start <= whole.end, number < count
  claim part(whole, 0, count).start == whole.start
    and part(whole, count - 1, count).end == whole.end
  claim part(whole, number, count).start <= part(whole, number, count).end
  claim part(whole, number, count).end == part(whole, number + 1, count).start
}

test "the parts of a span follow each other from its start to its end" (size: u8, more: u8) {
  (whole, count) = (Span { start: 7, end: 7 + Int(size) }, Int(more) + 1)
  var end = whole.start
  for number in 0..count {
    expect part(whole, number, count).start == end
    end = part(whole, number, count).end
  }

  expect end == whole.end
}
