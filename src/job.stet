// Gets a check ready: validates and surveys the volume, and settles the budget and the plan.

import ./budget { Budget, min_table_words }
import ./buffers { Buffers }
import ./crew { Crew }
import ./packed_list
import ./plan { Outline, Room, outline, planned_passes }
import ./survey { Subject, Survey, take_survey }
import ./tree_plan { TreePlan }
import ./validate { naming_first_damage, screen_files_and_owners, screen_free_runs_and_labels }
import ./volume { Counts, Volume, max_extent_length, word_bytes }

// How the blocks, or the files, will be checked.
pub type Course {
  pub readonly survey: Survey,
  pub readonly room: Room,
  pub readonly outline: Outline,
}
  claim @outline.passes == planned_passes(@survey, @room)

pub data Job { crew: Crew, budget: Budget, blocks: Course, files: Course, tree: TreePlan? }

// The files and the owners are left to validate, since a check can do that as it compares them.
pub fn prepare(volume: Volume, allowed: Budget, with_tree: Bool = false) -> Job {
  claim if succeeds { result.budget.allowance == allowed.allowance }
  claim if succeeds { result.blocks.survey.regions.size <= result.budget.regions }
  claim if succeeds {
    result.files.survey.regions.size <= result.budget.file_regions
  }

  claim if succeeds { result.blocks.survey.zones.size <= result.budget.regions }
  claim if succeeds { result.files.survey.zones.size <= result.budget.regions }
  claim if succeeds {
    fits(result.blocks.room, result.budget) and fits(result.files.room, result.budget)
  }

  claim if succeeds { (result.tree is not none) == with_tree }
  claim if succeeds {
    result.blocks.room.shelves * result.shelf_words() <= result.budget.table_words
  }

  // No memory is left idle while there might be more names to print than one pass can find.
  claim if succeeds {
    result.budget.is_spent()
      or result.budget.mentions >= min(volume.counts.entries, budget.max_mentions)
  }

  crew = Crew(volume, allowed.workers)
  (block_survey, file_survey) = naming_first_damage(
    volume,
    allowed,
    () => with Buffers = allowed.pool() {
      screen_free_runs_and_labels(crew, allowed)
      (
        take_survey(crew, :blocks, allowed.regions, zones_for(volume.counts.extents, allowed)),
        take_survey(crew, :files, allowed.file_regions, zones_for(volume.counts.entries, allowed)),
      )
    },
  )

  (budget, shelves) = arrange(allowed, block_survey, file_survey)
  room = room_in(budget, shelves)
  zones = file_survey.zones.size
  var job = Job {
    crew,
    budget,
    blocks: settle(block_survey, room),
    files: settle(file_survey, room),
    tree: if with_tree { TreePlan(volume.counts, zones, shelves * room.shelf_words) } else { none },
  }

  needed = shelves * job.shelf_words()
  job.budget = budget.trimmed(needed, most_faults(volume.counts), most_mentions(volume.counts))
  job
}

// Blocks, files and the tree take turns on the same shelves, as the heap might not reuse ones that
// were freed.
pub fn Job.shelf_words(self) -> Int {
  claim result >= @blocks.room.shelf_words and result >= @files.room.shelf_words
  claim if @tree is some(plan) { @blocks.room.shelves * result >= plan.words() }

  tree_words = if @tree is some(plan) { plan.words().ceil_div(@blocks.room.shelves) } else { 0 }
  max(max(@blocks.room.shelf_words, @files.room.shelf_words), tree_words)
}

pub fn Job.validate_files(self) {
  naming_first_damage(@crew.volume, @budget, () => with Buffers = @budget.pool() {
    screen_files_and_owners(@crew, @budget)
  })
}

// A zone that's smaller than a buffer would only make for more reads.
fn zones_for(references: Int, budget: Budget) -> Size {
  min((references * word_bytes).ceil_div(budget.buffer_bytes), budget.regions)
}

pub fn Job.survey_of(self, subject: Subject) -> read Survey {
  match subject {
    :blocks => @blocks.survey
    :files => @files.survey
  }
}

spec fn fits(room: Room, budget: Budget) -> Bool {
  room.shelves * room.shelf_words <= budget.table_words and room.windows <= budget.windows
}

fn room_in(budget: Budget, shelves: Int) -> Room {
  sortable = budget.buffer_bytes / packed_list.sorting_bytes_per_entry
  Room { shelves, shelf_words: budget.table_words / shelves, windows: budget.windows, sortable }
}

// What the plans for blocks and files come to together.
data Estimate { passes: Int, most_windows: Int, has_open_window: Bool }

fn estimate(room: Room, blocks: Survey, files: Survey) -> Estimate {
  (first, second) = (outline(blocks, room), outline(files, room))
  Estimate {
    passes: first.passes + second.passes,
    most_windows: max(first.most_windows, second.most_windows),
    has_open_window: first.open + second.open > 0,
  }
}

// Returns the budget with no more room for windows than it needs, and how many shelves to have.
fn arrange(budget: Budget, blocks: Survey, files: Survey) -> (Budget, Int) {
  var shelves = min(budget.workers, budget.table_words / min_table_words)
  var best = estimate(room_in(budget, shelves), blocks, files)

  // A run list has to fit one shelf, so long ones can leave the others unused.
  if shelves > 1 and best.has_open_window {
    single = estimate(room_in(budget, 1), blocks, files)
    if 5 * single.passes < 4 * best.passes { (shelves, best) = (1, single) }
  }

  // With larger tables, a pass has more windows.
  leaner = budget.with_windows(best.most_windows + best.most_windows / 4 + shelves)
  if leaner != budget and estimate(room_in(leaner, shelves), blocks, files).passes <= best.passes {
    return (leaner, shelves)
  }

  (budget, shelves)
}

// With more passes than this, the last one's spare room is too little to be worth sharing out.
const max_passes_to_level = 16

// Makes the shelves as small as they can be without another pass, give or take a few percent. That
// saves memory, and shares the work evenly among them.
fn settle(take survey: Survey, room: Room) -> Course {
  widest = outline(survey, room)
  if widest.passes <= max_passes_to_level {
    var shelf_words = max(widest.words / (widest.passes * room.shelves), min_table_words)
    while shelf_words + 1 + shelf_words / 32 < room.shelf_words {
      shelf_words += 1 + shelf_words / 32
      smaller = Room { ..room, shelf_words }
      level = outline(survey, smaller)
      if level.passes <= widest.passes { return Course { survey, room: smaller, outline: level } }
    }
  }

  Course { survey, room, outline: widest }
}

// A fault in the blocks begins at block 0, or at one end of an extent or a free run.
fn most_block_faults(counts: Counts) -> Int { 1 + 2 * (counts.extents + counts.free_runs) }

fn most_faults(counts: Counts) -> Int { most_block_faults(counts) + counts.files }

// An entry mentions one fault at most, but an extent may mention another with each of its blocks.
fn most_mentions(counts: Counts) -> Int {
  counts.entries + counts.extents * min(most_block_faults(counts), max_extent_length)
}

pub fn Job.describe(self) -> Text {
  lines = """
    memory: {@budget.bytes()} of {@budget.allowance} bytes
    {@blocks.describe()}
    {@files.describe()}
    """
  if @tree is some(plan) { "{lines}\n{plan.describe()}" } else { lines }
}

fn Course.describe(self) -> Text {
  Course { survey, outline: plan, .. } = self
  numbers = survey.total.with_noun(survey.subject.noun, "{survey.subject.noun}s")
  kinds = "run lists {plan.run_lists}, bitmaps {plan.bitmaps}, counters {plan.counters}"
  "{numbers}: at most {plan.passes.with_noun("pass", "passes")} (windows: {kinds}, empty {plan.empty})"
}
