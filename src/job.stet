// Gets a check ready: validates and surveys the volume, and settles the budget and the plan.

import ./budget { Budget }
import ./crew { Crew }
import ./plan { Outline, outline }
import ./survey { Survey, take_survey }
import ./validate { validate }
import ./volume { Counts, Volume }

pub data Job { crew: Crew, budget: Budget, blocks: Survey, files: Survey }

pub fn prepare(volume: Volume, budget: Budget) -> Job {
  tested claim if succeeds { result.budget.allowance == budget.allowance }
  tested claim if succeeds { result.blocks.regions.size <= result.budget.regions }
  tested claim if succeeds { result.files.regions.size <= result.budget.regions }

  crew = Crew(volume, budget.workers)
  validate(crew, budget.buffer_bytes)
  blocks = take_survey(crew, :blocks, budget.regions, budget.buffer_bytes)
  files = take_survey(crew, :files, budget.regions, budget.buffer_bytes)
  needed = max(words_needed(blocks, budget), words_needed(files, budget))
  trimmed = budget.trimmed(needed, most_faults(volume.counts))
  Job { crew, budget: trimmed, blocks, files }
}

fn words_needed(survey: Survey, budget: Budget) -> Int {
  plan = outline(survey, budget.table_words)
  if plan.passes == 1 { plan.table_words } else { budget.table_words }
}

// A fault in the blocks begins at block 0, or at one end of an extent or a free run. Faults in the
// files are printed after those, and there's at most one for each file.
fn most_faults(counts: Counts) -> Int {
  max(1 + 2 * (counts.extents + counts.free_runs), counts.files)
}

pub fn Job.describe(self) -> Text {
  blocks = outline(@blocks, @budget.table_words)
  files = outline(@files, @budget.table_words)
  """
    memory: {@budget.bytes()} of {@budget.allowance} bytes
    {describe_subject(@blocks, blocks)}
    {describe_subject(@files, files)}
    """
}

fn describe_subject(survey: Survey, plan: Outline) -> Text {
  numbers = survey.total.with_noun(survey.subject.noun, "{survey.subject.noun}s")
  kinds = "run lists {plan.run_lists}, bitmaps {plan.bitmaps}, counters {plan.counters}"
  "{numbers}: at most {plan.passes.with_noun("pass", "passes")} (windows: {kinds}, empty {plan.empty})"
}
