// Nothing is printed until the whole volume is known to keep to the format, not even the plan.
// Preparing a job screens all but the files and the owners. Those are screened:
//
// - at the start, if they can't wait
// - or else when the queue of faults first fills, since it then has to be printed
// - or else by the sweep of the files, which saves reading them twice.

import ./job { Job }
import ./validate { screen_files_and_owners }

pub type Validity = unknown | valid

// With more passes than this, one more read of the files matters less than an early refusal.
const max_passes_before_validation = 64

// Call this before the tables are allocated.
pub fn Validity.screen_if_urgent(edit self, job: Job, print_plan: fn()) {
  // Once there are tables, the owners are read in the inbox's room. A tiny allowance has no inbox.
  has_room_later = job.budget.inbox_bytes() > 0
  if has_room_later and job.blocks.outline.passes <= max_passes_before_validation { return }
  job.validate_files()
  @confirm(print_plan)
}

pub fn Validity.screen_now(edit self, job: Job, print_plan: fn()) {
  screen_files_and_owners(job.crew, job.budget)
  @confirm(print_plan)
}

// Call this once the files and the owners have been screened. The first call prints the plan.
pub fn Validity.confirm(edit self, print_plan: fn()) {
  if replace(edit self, :valid) is :unknown { print_plan() }
}
