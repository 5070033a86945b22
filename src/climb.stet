// Follows homes up through folders, to learn where they lead. A step from one of the window's files
// is in its tally, and any other takes three small reads. So what a climb learns is remembered: for
// every folder if there's room, or else for a sample, which the next climb soon comes to.

part of tree

// Where a folder's homes lead: into a circle, to a wrong home or a file that isn't a folder, or to
// the root.
type Standing = unknown | circling | stranded | attached

// Returns the file that a folder's home is in, or none if it isn't a folder or its home is wrong.
fn Tree.above(self, file: Size) -> Size? {
  if @tallied.has(file) {
    tally = @tally(file)
    return if tally.kind is :folder { @parent(file, tally) } else { none }
  }

  volume = @job.crew.volume
  record = parse_file(file, volume.pair(:files, file))
  if record.kind is :folder { home_in(volume, file, record)?.folder } else { none }
}

// Returns where a file's standing is remembered, if it's in the sample.
inline fn Tree.slot_of(self, file: Size) -> Size? { place_in_sample(file, @plan.spacing) }

inline fn Tree.remembered(self, slot: Size) -> Standing {
  Standing.all[@plan.standings.get(@shelves, slot)]
}

inline fn Tree.remember(edit self, slot: Size, standing: Standing) {
  @plan.standings.set(edit @shelves, slot, u64(Int(standing)))
}

// A file that isn't a folder is stranded, as is all that's beneath it.
fn Tree.standing(edit self, start: Size) -> Standing {
  (standing, reach) = @climb(start)
  var folder = start
  for step in 0..reach {
    if step > 0 {
      folder = @above(folder) else fail @job.crew.volume.file.error(:changed)
    }

    slot = @slot_of(folder) else continue
    if @remembered(slot) is not :unknown { break }  // This has gone right round a circle.
    @remember(slot, standing)
  }

  standing
}

// Also returns how many folders it takes, from `start` up, to cover those that could be remembered.
// Brent's method notices a circle, by coming back to a landmark that's moved less and less often.
fn Tree.climb(edit self, start: Size) -> (Standing, Size) {
  var folder = start, landmark = start, lowest = start, steps: Size = 0, reach: Size = 0
  while folder != root {
    steps += 1
    if @slot_of(folder) is some(slot) {
      if @remembered(slot) is not :unknown { return (@remembered(slot), reach) }
      reach = steps
    }

    folder = @above(folder) else return (:stranded, reach)
    if folder == landmark {
      @note_circle(lowest)
      return (:circling, reach)
    }

    lowest = min(lowest, folder)
    if steps.is_power_of_two() { (landmark, lowest) = (folder, folder) }
  }

  (:attached, reach)
}

fn Tree.note_circle(edit self, lowest: Size) {
  if @tallied.has(lowest) {
    @set_tally(lowest, Tally { ..@tally(lowest), leads_circle: true })
  }

  if lowest >= @tallied.end { @has_later_circle = true }
}

// A circle that's to be reported in a later window has to be found again there, so no climb may
// stop short of it.
fn Tree.forget_later_circles(edit self) {
  if not replace(edit @has_later_circle, false) { return }
  for slot in 0..@plan.standings.size {
    if @remembered(slot) is :circling { @remember(slot, :unknown) }
  }
}

fn Tree.circle_size(self, start: Size) -> Size {
  var folder = start
  for size in 1..@plan.files {
    folder = @above(folder) else break
    if folder == start { return size }
  }

  fail @job.crew.volume.file.error(:changed)
}
