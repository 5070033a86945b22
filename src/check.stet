// Finds a volume's faults, window by window, and prints them.

import io
import ./block_sweep { BlockSweep }
import ./budget { Budget }
import ./fault { Fault }
import ./job { Job }
import ./link_sweep { sweep_links }
import ./pass { fill_tables }
import ./plan { Planner }
import ./reader { Reader }
import ./report { Report }
import ./survey { Survey }
import ./volume { Volume }
import ./window { Window }

pub data Outcome {
  faults: Int = 0,
  block_passes: Int = 0,
  file_passes: Int = 0,
  path_passes: Int = 0,
}

pub fn Outcome.describe_passes(self) -> Text {
  "passes made: {@block_passes} for blocks, {@file_passes} for files, {@path_passes} for paths"
}

pub fn print_faults(volume: Volume, job: Job, print: fn([u8]) fails io.Error) -> Outcome {
  // Blocks and files take turns in one allocation, as the heap might not reuse one that was freed.
  var memory = List.filled(job.budget.table_words, u64(0))
  var report = Report(volume, job.budget)
  block_passes = find_block_faults(volume, job, edit memory, fault => report.add(fault, print))
  report.flush(print)
  file_passes = find_link_faults(volume, job, edit memory, fault => report.add(fault, print))
  report.flush(print)
  Outcome { faults: report.faults, block_passes, file_passes, path_passes: report.passes }
}

// This and the next report faults in order of their numbers, and return how many passes they made.
fn find_block_faults<E>(
  volume: Volume,
  job: Job,
  edit memory: [u64],
  report: fn(Fault) fails E,
) -> Int {
  var sweep = BlockSweep(volume, job.budget.buffer_bytes)
  passes = each_window(volume, job.blocks, job.budget, edit memory, (window, table) => {
    sweep.add_window(window, table, report)
  })

  sweep.finish(report)
  passes
}

fn find_link_faults<E>(
  volume: Volume,
  job: Job,
  edit memory: [u64],
  report: fn(Fault) fails E,
) -> Int {
  var files = Reader(job.budget.buffer_bytes)
  files.start(:files)
  each_window(volume, job.files, job.budget, edit memory, (window, table) => {
    sweep_links(volume, window, table, edit files, report)
  })
}

// Makes the passes, and visits each window with its finished table.
fn each_window<E>(
  volume: Volume,
  survey: Survey,
  budget: Budget,
  edit memory: [u64],
  visit: fn(Window, [u64]) fails E,
) -> Int {
  var planner = Planner(survey, budget.table_words), passes = 0
  while planner.plan_pass() {
    fill_tables(volume, survey, edit planner, edit memory, budget.buffer_bytes)
    passes += 1
    for window in planner.windows { visit(window, memory[window.table.start..window.table.end]) }
  }

  passes
}
