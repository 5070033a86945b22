// Refuses a volume whose records break the format. This is done before any fault is printed, so
// that how much of a report comes out never depends on the allowance. The survey validates the
// extents and the targets, since it reads them anyway.

import ./buffers { with_reader }
import ./crew { Crew, Dispenser, Tickets, part }
import ./reader { Reader }
import ./screen
import ./volume { Damage, FileKind, Volume, parse_file }

// Each job of the screening has about this many buffers' worth of files.
const buffers_per_job = 64

// The workers screen the volume, and only if that fails is it read again to name the record.
pub fn validate(crew: Crew, buffer_bytes: Size) {
  if passes_screening(crew, buffer_bytes) { return }
  with_reader(0, :main, (edit first) => {
    with_reader(0, :side, (edit second) => plain_validate(crew.volume, edit first, edit second))
  })

  fail crew.volume.file.error(:changed)
}

fn passes_screening(crew: Crew, buffer_bytes: Size) -> Bool {
  counts = crew.volume.counts
  file_bytes = counts.place(:files).size()
  jobs = crew.size * file_bytes.ceil_div(crew.size * buffers_per_job * buffer_bytes)
  with Tickets = Dispenser() {
    verdicts = crew.map((worker, volume) => with_reader(worker, :main, (edit first) => {
      with_reader(worker, :side, (edit second) => {
        while Tickets.next(jobs) is some(job) {
          is_sound = screen.free_runs(volume, part(counts.all(:free_runs), job, jobs), edit first)
            and screen.files(volume, part(counts.all(:files), job, jobs), edit first, edit second)
            and screen.labels(volume, part(counts.all(:labels), job, jobs), edit first)
          if not is_sound { return false }
        }

        true
      })
    }))

    not verdicts.has(false)
  }
}

// Reads one record at a time, and fails with the first that's impossible.
fn plain_validate(volume: Volume, edit first: Reader, edit second: Reader) {
  validate_free_runs(volume, edit first)
  validate_files_and_owners(volume, edit first, edit second)
  validate_labels(volume, edit first)
}

fn validate_free_runs(volume: Volume, edit runs: Reader) {
  var previous_end: Size = 0
  runs.start(:free_runs)
  for index in 0..volume.counts.free_runs {
    previous_end = volume.counts.parse_free_run(index, runs.next_pair(volume), previous_end).end
  }
}

// The owners are in order, so the files can be read alongside them.
fn validate_files_and_owners(volume: Volume, edit files: Reader, edit owners: Reader) {
  var latest_kind = FileKind.unused
  files.start(:files)
  owners.scan(volume, :owners, volume.counts.all(:owners), (index, word) => {
    owner = volume.counts.parse_file_number(:owners, index, word)
    while files.index <= owner { latest_kind = next_kind(volume, edit files) }
    if owner != files.index - 1 or latest_kind == :unused { fail Damage.bad_record(:owners, index) }
  })

  while files.index < volume.counts.files { _ = next_kind(volume, edit files) }
}

fn next_kind(volume: Volume, edit files: Reader) -> FileKind {
  number = files.index
  parse_file(number, files.next_pair(volume)).kind
}

fn validate_labels(volume: Volume, edit labels: Reader) {
  labels.start(:labels)
  for index in 0..volume.counts.entries {
    _ = volume.counts.parse_label(index, labels.next_pair(volume))
  }
}
