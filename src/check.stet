// Finds a volume's faults, window by window, and prints them.

import ./block_sweep { BlockSweep, Progress }
import ./buffers { Buffers }
import ./fault { Fault }
import ./job { Course, Job }
import ./link_sweep { LinkSweep }
import ./pass { fill_tables }
import ./plan { Planner }
import ./report { Report }
import ./tree { Tree }
import ./validate { naming_first_damage }
import ./validity { Validity }
import ./window { Window, numbers_of }

pub data Outcome {
  faults: Int = 0,
  block_passes: Int = 0,
  file_passes: Int = 0,
  path_passes: Int = 0,
  tree: TreeOutcome? = none,
}

pub data TreeOutcome { cut_off: Int, passes: Int }

// Returns the report's last lines.
pub fn Outcome.describe_counts(self) -> Text {
  total = "{@faults.with_noun("fault", "faults")}\n"
  checked = @tree else return total
  "{checked.cut_off.with_noun("file", "files")} cut off\n{total}"
}

pub fn Outcome.describe_passes(self) -> Text {
  for_tree = if @tree is some(checked) { "{checked.passes} for the tree, " } else { "" }
  "passes made: {@block_passes} for blocks, {@file_passes} for files, {for_tree}{@path_passes} for paths"
}

// Prints the plan and then the faults, but only once the volume is known to be valid. validity.stet
// says when that is.
pub fn print_faults<E>(job: Job, print_plan: fn(), print: fn([u8]) fails E) -> Outcome {
  claim if succeeds { result.block_passes <= job.blocks.outline.passes }
  claim if succeeds { result.file_passes <= job.files.outline.passes }
  claim if succeeds and job.tree is some(planned) {
    result.tree is some(checked) and checked.passes <= planned.passes()
  }

  var validity = Validity.unknown
  validity.screen_if_urgent(job, print_plan)
  naming_first_damage(job.crew.volume, job.budget, () => with Buffers = job.budget.pool() {
    var memory =
      List.filled_by(job.blocks.room.shelves, _ => List.filled(job.shelf_words(), u64(0)))
    var report = Report(job, validity)
    block_passes = find_block_faults(job, edit memory, fault => {
      screen_and_add(job, edit report, fault, print_plan, print)
    })

    if report.validity is :valid { report.flush(print) }
    file_passes = find_link_faults(job, report.validity, edit memory, fault => {
      screen_and_add(job, edit report, fault, print_plan, print)
    })

    report.validity.confirm(print_plan)  // If nothing had screened the files, their sweep has.
    report.flush(print)
    var checked: TreeOutcome? = none
    if job.tree is some(planned) {
      checked = check_tree(Tree(job, planned, memory), edit report, print)
    }

    Outcome {
      faults: report.faults,
      block_passes,
      file_passes,
      path_passes: report.passes,
      tree: checked,
    }
  })
}

// Adds a fault that may have been found before the volume is known to be valid.
inline fn screen_and_add<E>(
  job: Job,
  edit report: Report,
  fault: Fault,
  print_plan: fn(),
  print: fn([u8]) fails E,
) {
  if report.validity is :unknown and not report.has_room_for(fault) {
    report.validity.screen_now(job, print_plan)
  }

  report.add(fault, print)
}

// The report's queue has to be empty, since these faults' numbers begin again from 0.
fn check_tree<E>(take folders: Tree, edit report: Report, print: fn([u8]) fails E) -> TreeOutcome {
  claim if succeeds { result.passes <= (old folders).plan.passes() }

  fault_passes = folders.find_faults(fault => report.add(fault, print))
  report.flush(print)
  listing_passes = folders.find_cut_off(files => report.add_cut_off(files, print))
  TreeOutcome { cut_off: report.cut_off, passes: fault_passes + listing_passes }
}

// This and the next report faults in order of their numbers, and return how many passes they made.
fn find_block_faults<E>(job: Job, edit memory: [List<u64>], report: fn(Fault) fails E) -> Int {
  var progress = Progress {}
  each_pass(job, job.blocks, edit memory, (windows, shelves) => {
    var sweep = BlockSweep(job.crew.volume, progress)
    for window in windows { sweep.add_window(window, window.table_in(shelves), report) }
    if numbers_of(windows).end == job.blocks.survey.total { sweep.finish(report) }
    progress = sweep.pause()
  })
}

fn find_link_faults<E>(
  job: Job,
  validity: Validity,
  edit memory: [List<u64>],
  report: fn(Fault) fails E,
) -> Int {
  var sweep = LinkSweep(job, validity)
  each_pass(
    job,
    job.files,
    edit memory,
    (windows, shelves) => sweep.add_pass(windows, shelves, report),
  )
}

// Makes the passes, and visits each one's windows with their finished tables.
fn each_pass<E>(
  job: Job,
  course: Course,
  edit memory: [List<u64>],
  visit: fn([Window], [List<u64>]) fails E,
) -> Int {
  claim if succeeds { result <= course.outline.passes }

  var planner = Planner(course.survey, course.room)
  while planner.plan_pass() {
    fill_tables(job.crew, course.survey, edit planner, edit memory, job.budget.inbox_bytes())
    visit(planner.windows, memory)
  }

  planner.passes
}
