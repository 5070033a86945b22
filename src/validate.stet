// Refuses a volume whose records break the format. This is done before any fault is printed, so
// that how much of a report comes out never depends on the allowance. The survey validates the
// extents and the targets, since it reads them anyway, and the sweep of the files may do the same.
//
// The workers only screen the records. If any is wrong, the volume is read again to name the first.

import ./budget { Budget }
import ./buffers { with_reader }
import ./crew { Crew, Dispenser, Tickets, job_count, part }
import ./reader { Reader }
import ./screen { Unsound }
import ./span { Span }
import ./volume { Damage, FileKind, Section, Volume, parse_file }

// Runs some work that screens or parses records. If it comes on one that's impossible, this fails
// with the volume's first, whatever the order in which the work read them.
pub inline fn naming_first_damage<R: Owned, E>(
  volume: Volume,
  budget: Budget,
  work: fn() -> R fails E | Unsound | Damage,
) -> R {
  (work() catch Damage(damage) {
    plain_validate(volume, budget)
    fail damage
  }) catch Unsound(_) {
    plain_validate(volume, budget)
    fail volume.file.error(:changed)
  }
}

pub fn screen_free_runs_and_labels(crew: Crew, budget: Budget) {
  share_out(crew, budget, :free_runs, screen.free_runs)
  share_out(crew, budget, :labels, screen.labels)
}

pub fn screen_files_and_owners(crew: Crew, budget: Budget) {
  share_out(crew, budget, :files, (volume, files, edit reader) => {
    var owners = screen.Owners(volume, files, budget.owner_buffer_bytes())
    reader.each_chunk(
      volume,
      :files,
      files,
      (first, edit chunk) => owners.screen_files(first, chunk),
    )
    owners.end_at(files.end)
  })
}

// A job begins with a search for its first owner, so it's only worth making of this many buffers.
const buffers_per_job = 16

fn share_out<E: Copy>(
  crew: Crew,
  budget: Budget,
  section: Section,
  work: concurrent fn(Volume, Span, edit Reader) fails E,
) {
  counts = crew.volume.counts
  jobs = job_count(
    counts.place(section).size().ceil_div(buffers_per_job * budget.buffer_bytes),
    crew.size,
  )
  with Tickets = Dispenser() {
    _ = crew.map((worker, volume) => with_reader(worker, :main, (edit reader) => {
      while Tickets.next(jobs) is some(job) {
        work(volume, part(counts.all(section), job, jobs), edit reader)
      }

      true
    }))
  }
}

// Reads one record at a time, and fails with the first that's impossible.
fn plain_validate(volume: Volume, budget: Budget) {
  var first = Reader.over(List.filled(budget.buffer_bytes, u8(0)))
  var second = Reader.over(List.filled(budget.buffer_bytes, u8(0)))
  validate_free_runs(volume, edit first)
  validate_files_and_owners(volume, edit first, edit second)
  validate_labels(volume, edit first)
}

fn validate_free_runs(volume: Volume, edit runs: Reader) {
  var previous_end: Size = 0
  runs.start(:free_runs)
  for index in 0..volume.counts.free_runs {
    previous_end = volume.counts.parse_free_run(index, runs.next_pair(volume), previous_end).end
  }
}

// The owners are in order, so the files can be read alongside them.
fn validate_files_and_owners(volume: Volume, edit files: Reader, edit owners: Reader) {
  var latest_kind = FileKind.unused
  files.start(:files)
  owners.scan(volume, :owners, volume.counts.all(:owners), (index, word) => {
    owner = volume.counts.parse_file_number(:owners, index, word)
    while files.index <= owner { latest_kind = next_kind(volume, edit files) }
    if owner != files.index - 1 or latest_kind == :unused { fail Damage.bad_record(:owners, index) }
  })

  while files.index < volume.counts.files { _ = next_kind(volume, edit files) }
}

fn next_kind(volume: Volume, edit files: Reader) -> FileKind {
  number = files.index
  parse_file(number, files.next_pair(volume)).kind
}

fn validate_labels(volume: Volume, edit labels: Reader) {
  labels.start(:labels)
  for index in 0..volume.counts.entries {
    _ = volume.counts.parse_label(index, labels.next_pair(volume))
  }
}
