// One pass over a volume's extents or targets, which fills the tables of the planned windows.
//
// A narrow zone, whose references are close together, is read by the workers whose shelves they
// belong on. The wide zones are dealt out among all the workers, who mail each other what they
// find.

import ./buffers { with_buffer, with_reader }
import ./crew { Crew, Dispenser, Tickets, job_count, part }
import ./mail { Courier, Inbox, Inboxes, windows_on }
import ./pick { Wanted, pick }
import ./plan { Planner }
import ./reader { Reader }
import ./shelf { Finished, Shelf, Shelves }
import ./span { Span }
import ./survey { Survey }
import ./volume { Volume }
import ./window { Window, numbers_of }

type Pass { survey: read Survey, windows: [Window], workers: Size }

// Fills the tables, and tells the planner where an open window turned out to end. The tables were
// sized by the survey, so a reference that doesn't fit means that the volume has changed since.
pub fn fill_tables(
  crew: Crew,
  survey: Survey,
  edit planner: Planner,
  edit memory: [List<u64>],
  inbox_bytes: Size,
) {
  claim planner.room == old planner.room and identical(planner.survey, old planner.survey)
  claim planner.passes == old planner.passes

  pass = Pass { survey, windows: planner.windows, workers: crew.size }
  wide = survey.zones_around(zone => pass.is_wide(zone))
  shelves = List.filled_by(memory.size, shelf => Shelf(memory[shelf].take()))
  inboxes = List.filled_by(memory.size, _ => Inbox(if wide.size() > 0 { inbox_bytes } else { 0 }))
  var cut: u64? = none
  with Shelves = take shelves, Inboxes = take inboxes, Tickets = Dispenser() {
    _ = crew.map((worker, volume) => with_reader(worker, :main, (edit reader) => {
      if wide.size() > 0 { pass.read_wide_zones(volume, worker, wide, edit reader) }
      pass.read_narrow_zones(volume, worker, edit reader)
      true
    }))

    for finished in crew.map((worker, _) => pass.finish_shelf(worker, wide.size() > 0)) {
      match finished {
        :whole => {}
        :cut_short(highest) => cut = survey.subject.number(highest)
        :overflowed => fail crew.volume.file.error(:changed)
      }
    }

    for shelf, edit words in memory { words = Shelves.release(shelf) }
  }

  if cut is some(end) { planner.cut_short(Int(end)) }
}

fn Pass.is_wide(self, zone: Int) -> Bool {
  (starts, numbers) = (@survey.zone_numbers(zone), numbers_of(@windows))
  @workers > 1 and starts.meets(numbers) and starts.size() * @workers > numbers.size()
}

// Whether the worker whose shelf has `numbers` reads a zone for itself.
fn Pass.is_narrow(self, zone: Int, numbers: Span) -> Bool {
  // A zone that may have a reference for the shelf is read in one way or the other, and not both.
  claim every number: Size {
    if numbers.has(number) and @survey.zone_numbers(zone).has(number) { result != @is_wide(zone) }
  }

  @survey.zone_numbers(zone).meets(numbers) and not @is_wide(zone)
}

fn Pass.read_wide_zones(self, volume: Volume, worker: Size, zones: Span, edit reader: Reader) {
  var courier = Courier(@survey, @windows, worker)
  jobs = job_count(zones.size(), @workers)
  while Tickets.next(jobs) is some(job) {
    own = part(zones, job, jobs)
    @survey.each_stretch(
      own,
      zone => @is_wide(zone),
      records => {
        @read(volume, records, numbers_of(@windows), edit reader, found => courier.send(found))
      },
    )
  }

  courier.empty_outboxes()
  if not courier.finish() { fail volume.file.error(:changed) }
}

fn Pass.read_narrow_zones(self, volume: Volume, worker: Size, edit reader: Reader) {
  own = windows_on(@windows, worker)
  if own.is_empty() { return }
  numbers = numbers_of(own)
  @survey.each_stretch(
    Span { start: 0, end: @survey.zones.size },
    zone => @is_narrow(zone, numbers),
    records => @read(volume, records, numbers, edit reader, found => {
      if not Shelves.add(worker, @survey, own, found) { fail volume.file.error(:changed) }
    }),
  )
}

// Reads some records, and visits the references that start among `numbers`, a buffer at a time.
inline fn Pass.read<E>(
  self,
  volume: Volume,
  records: Span,
  numbers: Span,
  edit reader: Reader,
  visit: fn([u8]) fails E,
) {
  wanted = Wanted(@survey.subject, numbers)
  reader.each_chunk(volume, @survey.subject.references, records, (_, edit chunk) => {
    size = pick(edit chunk, wanted)
    if size > 0 { visit(chunk[..size]) }
  })
}

// Once everyone has stopped reading, this collects the last of the mail and sorts the tables.
fn Pass.finish_shelf(self, worker: Size, has_mail: Bool) -> Finished {
  own = windows_on(@windows, worker)
  if own.is_empty() { return :whole }
  if has_mail {
    var courier = Courier(@survey, @windows, worker)
    courier.collect()
    if not courier.finish() { return :overflowed }
  }

  with_buffer(worker, :main, (edit scratch) => Shelves.finish(worker, own, edit scratch))
}
