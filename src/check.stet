// Finds a volume's faults, window by window. Each function reports them in order of their numbers,
// and returns how many passes it made.

import ./block_sweep { BlockSweep }
import ./budget { Budget }
import ./fault { Fault }
import ./job { Job }
import ./link_sweep { sweep_links }
import ./pass { fill_tables }
import ./plan { Planner }
import ./reader { Reader }
import ./survey { Survey }
import ./volume { Volume }
import ./window { Window }

pub fn find_block_faults<E>(volume: Volume, job: Job, report: fn(Fault) fails E) -> Int {
  var sweep = BlockSweep(volume, job.budget.buffer_bytes)
  passes = each_window(volume, job.blocks, job.budget, (window, table) => {
    sweep.add_window(window, table, report)
  })

  sweep.finish(report)
  passes
}

pub fn find_link_faults<E>(volume: Volume, job: Job, report: fn(Fault) fails E) -> Int {
  var files = Reader(job.budget.buffer_bytes)
  files.start(:files)
  each_window(volume, job.files, job.budget, (window, table) => {
    sweep_links(volume, window, table, edit files, report)
  })
}

// Makes the passes, and visits each window with its finished table.
fn each_window<E>(
  volume: Volume,
  survey: Survey,
  budget: Budget,
  visit: fn(Window, [u64]) fails E,
) -> Int {
  var planner = Planner(survey, budget.table_words)
  var memory = List.filled(budget.table_words, u64(0)), passes = 0
  while planner.plan_pass() {
    fill_tables(volume, survey, edit planner, edit memory, budget.buffer_bytes)
    passes += 1
    for window in planner.windows { visit(window, memory[window.table.start..window.table.end]) }
  }

  passes
}
