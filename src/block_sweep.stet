// Goes through the blocks in order, and compares what the extents claim with what's marked free.
//
// Each window gives the sweep its claims as runs, in order of their starts. The sweep knows nothing
// else about windows, so a fault that crosses from one to the next is still found as one fault.

import ./buffers { Buffers }
import ./fault { BlockProblem, Fault, block_problem }
import ./packed_list
import ./reader { Reader }
import ./run_list
import ./select { keep_two_highest }
import ./span { Span }
import ./volume { Volume, extent_blocks }
import ./window { Window }

// What the sweep keeps from one pass to the next, when the workers need its buffer.
pub data Progress {
  free_runs_read: Size = 0,
  free: Span = Span { start: 0, end: 0 },  // the latest free run to be read
  next: Size = 0,                          // the first block that hasn't been judged

  // The two highest ends of the runs so far. None of those runs starts after `next`, so these say
  // whether a block from there on is claimed once, or twice.
  ends: [u64; 2] = [0, 0],

  // The problem of the blocks from `problem_start` up to `next`, which may go on further.
  problem: BlockProblem? = none,
  problem_start: Size = 0,
}

pub type BlockSweep { volume: read Volume, free_runs: Reader, at: Progress }

pub fn BlockSweep.new(volume: Volume, at: Progress) -> BlockSweep {
  var free_runs = Reader.over(Buffers.lend(0, :side))
  free_runs.start(:free_runs, at.free_runs_read)
  BlockSweep { volume, free_runs, at }
}

pub fn BlockSweep.pause(take self) -> Progress {
  progress = Progress { ..@at, free_runs_read: @free_runs.index }
  Buffers.restore(0, :side, (take @free_runs).into_buffer())
  progress
}

pub fn BlockSweep.add_window<E>(
  edit self,
  window: Window,
  table: [u64],
  report: fn(Fault) fails E,
) {
  match window.layout() {
    :empty => {}
    :bitmaps(layout) => layout.each_run(table, run => @add_run(run, report))
    :run_list(_) => {
      for extent in run_list.first_number_highest(table) { @add_run(extent_blocks(extent), report) }
      listed = run_list.listed(table)
      count = listed.partition_point(extent => extent_blocks(extent).start < window.numbers.end)
      @add_runs(count, position => extent_blocks(listed[position]), report)
    }
    :packed_list(layout) =>
      @add_runs(packed_list.count(table), position => layout.get(table, position), report)
    :counters(_, _) => panic("only files have counters")
  }
}

// Judges the rest of the blocks, once every window has been added.
pub fn BlockSweep.finish<E>(edit self, report: fn(Fault) fails E) {
  @advance(@volume.counts.blocks, report)
  @set_problem(none, report)
}

// Does what `add_run` would with each of a list's runs.
inline fn BlockSweep.add_runs<E>(
  edit self,
  count: Size,
  run_at: fn(Size) -> Span,
  report: fn(Fault) fails E,
) {
  var position: Size = 0
  while position < count {
    @add_run(run_at(position), report)
    position = @skip_sound_runs(position + 1, count, run_at)
  }
}

// Moves past the runs that begin just where the last one ended, or after a free run that did. That
// holds of nearly all, and leaves nothing to judge. Returns the position of the first other run.
inline fn BlockSweep.skip_sound_runs(
  edit self,
  from: Size,
  count: Size,
  run_at: fn(Size) -> Span,
) -> Size {
  if @at.problem is not none or @at.ends[1] > @at.next { return from }
  var position = from, last = Span { start: @at.next, end: Int(@at.ends[0]) }, free = @at.free
  while position < count {
    run = run_at(position)
    if free.end <= last.start { free = @free_run_after(free) }
    if free.start < last.end { break }
    if run.start != (if free.start == last.end { free.end } else { last.end }) { break }
    last = run
    position += 1
  }

  (@at.free, @at.next, @at.ends[0]) = (free, last.start, u64(last.end))
  position
}

fn BlockSweep.add_run<E>(edit self, run: Span, report: fn(Fault) fails E) {
  require run.start >= @at.next

  @advance(run.start, report)
  keep_two_highest(edit @at.ends, u64(run.end))
}

// Judges the blocks before `end`, taking together those that are alike.
fn BlockSweep.advance<E>(edit self, end: Size, report: fn(Fault) fails E) {
  while @at.next < end {
    if @at.free.end <= @at.next { @at.free = @free_run_after(@at.free) }
    is_free = @at.free.start <= @at.next
    claims = Int(@at.ends[0] > @at.next) + Int(@at.ends[1] > @at.next)
    @set_problem(block_problem(claims, is_free), report)
    @at.next = min(end, if is_free { @at.free.end } else { @at.free.start })
    if claims > 0 { @at.next = min(@at.next, Int(@at.ends[claims - 1])) }
  }
}

// After the last free run, this returns an empty one at the end of the volume.
inline fn BlockSweep.free_run_after(edit self, previous: Span) -> Span {
  counts = @volume.counts
  index = @free_runs.index
  if index == counts.free_runs { return Span { start: counts.blocks, end: counts.blocks } }
  counts.parse_free_run(index, @free_runs.next_pair(@volume), previous.end)
}

fn BlockSweep.set_problem<E>(edit self, problem: BlockProblem?, report: fn(Fault) fails E) {
  if problem == @at.problem { return }
  if @at.problem is some(ended) {
    report(:blocks(ended, Span { start: @at.problem_start, end: @at.next }))
  }

  (@at.problem, @at.problem_start) = (problem, @at.next)
}
