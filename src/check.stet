// Finds a volume's faults, window by window, and prints them.

import io
import ./block_sweep { BlockSweep, Progress }
import ./buffers { Buffers }
import ./fault { Fault }
import ./job { Course, Job }
import ./link_sweep { LinkSweep }
import ./pass { fill_tables }
import ./plan { Planner }
import ./report { Report }
import ./window { Window, numbers_of }

pub data Outcome {
  faults: Int = 0,
  block_passes: Int = 0,
  file_passes: Int = 0,
  path_passes: Int = 0,
}

pub fn Outcome.describe_passes(self) -> Text {
  "passes made: {@block_passes} for blocks, {@file_passes} for files, {@path_passes} for paths"
}

pub fn print_faults(job: Job, print: fn([u8]) fails io.Error) -> Outcome {
  // Blocks and files take turns on the same shelves, as the heap might not reuse ones that were
  // freed.
  shelf_words = max(job.blocks.room.shelf_words, job.files.room.shelf_words)
  var memory = List.filled_by(job.blocks.room.shelves, _ => List.filled(shelf_words, u64(0)))
  var report = Report(job)
  with Buffers = job.budget.pool() {
    block_passes = find_block_faults(job, edit memory, fault => report.add(fault, print))
    report.flush(print)
    file_passes = find_link_faults(job, edit memory, fault => report.add(fault, print))
    report.flush(print)
    Outcome { faults: report.faults, block_passes, file_passes, path_passes: report.passes }
  }
}

// This and the next report faults in order of their numbers, and return how many passes they made.
fn find_block_faults<E>(job: Job, edit memory: [List<u64>], report: fn(Fault) fails E) -> Int {
  var progress = Progress {}
  each_pass(job, job.blocks, edit memory, (windows, shelves) => {
    var sweep = BlockSweep(job.crew.volume, progress)
    for window in windows { sweep.add_window(window, window.table_in(shelves), report) }
    if numbers_of(windows).end == job.blocks.survey.total { sweep.finish(report) }
    progress = sweep.pause()
  })
}

fn find_link_faults<E>(job: Job, edit memory: [List<u64>], report: fn(Fault) fails E) -> Int {
  var sweep = LinkSweep(job)
  each_pass(
    job,
    job.files,
    edit memory,
    (windows, shelves) => sweep.add_pass(windows, shelves, report),
  )
}

// Makes the passes, and visits each one's windows with their finished tables.
fn each_pass<E>(
  job: Job,
  course: Course,
  edit memory: [List<u64>],
  visit: fn([Window], [List<u64>]) fails E,
) -> Int {
  var planner = Planner(course.survey, course.room), passes = 0
  while planner.plan_pass() {
    fill_tables(job.crew, course.survey, edit planner, edit memory, job.budget.inbox_bytes())
    passes += 1
    visit(planner.windows, memory)
  }

  passes
}
