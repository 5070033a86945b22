// Divides block or file numbers into windows, and packs as many into each pass as its memory holds.
// That memory is in shelves, which different cores can fill at once. A window is a region of the
// survey, or a piece of one that's split between shelves or passes.
//
// The plan is made one pass at a time, since a list of all its windows might not fit the allowance.
// It depends only on the survey, and takes each open window to end as early as it could. Where one
// reaches further, a check leaves out the windows that it has no need of, and keeps to the rest. If
// it moved those up to fill the gap, they might pack worse, and take a pass more than was planned.

import ./budget { max_workers, min_table_words }
import ./run_list
import ./span { Span }
import ./survey { Region, Survey }
import ./window { Kind, Window, choose }

// What each pass has room for.
pub data Room {
  shelves: Int where 1 <= it <= max_workers = 1,
  shelf_words: Int where it >= min_table_words,
  windows: Int where it >= 1,
  sortable: Size = 0,  // the most references in a packed list
}

// How far the plan has got.
data Cursor {
  next: Size = 0,    // the first number that may be in no window yet
  listed: Size = 0,  // how many references of a split region are in its earlier run lists

  // These are about the current pass. To begin with, it's as if one had just been filled.
  windows: Size = 0,
  shelf: Size = max_workers,
  used: Size = 0,  // of that shelf's words
}

fn Cursor.is_full(self, room: Room) -> Bool { @shelf >= room.shelves or @windows >= room.windows }

fn Cursor.in_new_pass(self) -> Cursor { Cursor { ..self, windows: 0, shelf: 0, used: 0 } }

// Returns how many more passes the plan begins.
spec fn passes_to_come(survey: Survey, room: Room, at: Cursor) -> Int {
  decreases (
    max(survey.total - at.next, 0),
    if at.is_full(room) { 1 } else if at.used > 0 { 2 } else { 0 },
  )
  claim result >= 0

  if at.next >= survey.total { return 0 }
  if at.is_full(room) { return 1 + passes_to_come(survey, room, at.in_new_pass()) }
  if at.used <= room.shelf_words and place(survey, room, at) returns step {
    return passes_to_come(survey, room, step.after)
  }

  0
}

pub spec fn planned_passes(survey: Survey, room: Room) -> Int {
  passes_to_come(survey, room, Cursor {})
}

pub type Planner {
  pub readonly survey: read Survey,
  pub readonly room: Room,
  // those of the current pass. Each shelf has one for each of a row of regions
  pub readonly windows: List<Window>,
  pub readonly next: Size = 0,  // the first number that's in no window yet
  pub readonly passes: Size = 0,
  at: Cursor = Cursor {},
  earlier: ProofOnly<List<Window>> = proof_only([]),  // the windows of all the earlier passes
}
  // Each number below `next` is in exactly one window, and no other number is in any.
  claim every number: Int {
    owners(@earlier, number) + owners(@windows, number) == Int(0 <= number < @next)
  }

  claim @next <= @survey.total

  // The tables of a pass fit on its shelves, and don't overlap.
  claim every window in @windows {
    window.shelf < @room.shelves and window.table.start <= window.table.end <= @room.shelf_words
  }

  claim every i in 0..@windows.size {
    every j in 0..i {
      @windows[j].shelf < @windows[i].shelf
        or (@windows[j].shelf == @windows[i].shelf
          and @windows[j].table.end <= @windows[i].table.start)
    }
  }

  // The list of windows never outgrows its room.
  claim @windows.size <= @room.windows

  // Wherever its open windows end, it's never behind the plan, and makes no more passes.
  claim @passes + passes_to_come(@survey, @room, @at) <= planned_passes(@survey, @room)
  claim @at.next <= @next and (@at.next == @survey.total or @at.is_full(@room))
  claim if @windows.last() is some(last) and last.is_open { @at.next <= last.numbers.start + 1 }
  claim every method { @room == old @room and identical(@survey, old @survey) }

spec fn owners(windows: [Window], number: Int) -> Int {
  windows.count(window => window.numbers.start <= number < window.numbers.end)
}

pub fn Planner.new(survey: Survey, room: Room) -> Planner {
  claim result.room == room and identical(result.survey, survey) and result.passes == 0

  var windows = List<Window>()
  windows.reserve_exact(room.windows)
  Planner { survey, room, windows }
}

// Plans the next pass, and returns false if there's no need for one.
pub fn Planner.plan_pass(edit self) -> Bool {
  // Passes go on until every number is in a window, and each one makes progress.
  claim result == (old @next < @survey.total)
  claim if result { @next > old @next and @windows.size > 0 }
  claim @passes == old @passes + Int(result)

  if @next == @survey.total { return false }
  @earlier = proof_only(@earlier + @windows)
  @windows.clear()
  @passes += 1

  var at = @at.in_new_pass()
  while at.next < @survey.total {
    invariant at.next <= @next <= @survey.total and at.used <= @room.shelf_words
    invariant @windows.size <= at.windows <= @room.windows
    invariant if @windows.is_empty() { @next == old @next } else { @next > old @next }

    // A pass with nothing left to do isn't made, so this can only fall.
    invariant @passes + passes_to_come(@survey, @room, at) <= planned_passes(@survey, @room)
    invariant every placed in @windows {
      placed.shelf < at.shelf or (placed.shelf == at.shelf and placed.table.end <= at.used)
    }

    invariant if @windows.last() is some(last) and last.is_open {
      at.next <= last.numbers.start + 1 and at.is_full(@room)
    }

    if at.is_full(@room) {
      if not @windows.is_empty() { break }
      at = at.in_new_pass()
    }

    step = place(@survey, @room, at)
    at = step.after
    if step.window is some(window) and window.numbers.end > @next {
      @windows.push(Window { ..window, numbers: Span { ..window.numbers, start: @next } })
      @next = window.numbers.end
    }
  }

  @at = at
  true
}

// Ends the pass's open window early, when its run list turns out to reach only so far.
pub fn Planner.cut_short(edit self, end: Size) {
  require @windows.last() is some(last)
    and last.is_open
    and last.numbers.start < end <= last.numbers.end
    and last.numbers.end == @next
  claim @next == end and @passes == old @passes

  @windows[@windows.size - 1].numbers.end = end
  @next = end
}

// The plan's next window, or none if it only moves on to the next shelf.
data Step { window: Window?, after: Cursor }

fn place(survey: Survey, room: Room, at: Cursor) -> Step {
  require at.next < survey.total, not at.is_full(room), at.used <= room.shelf_words
  claim result.after.used <= room.shelf_words
  claim match result.window {
    none => at.used > 0
      and result.after == Cursor { ..at, listed: result.after.listed, shelf: at.shelf + 1, used: 0 }
    some(window) => window.numbers.start == at.next
      and at.next < result.after.next <= window.numbers.end <= survey.total
      and (if window.is_open {
        result.after.next == at.next + 1 and result.after.is_full(room)
      } else {
        result.after.next == window.numbers.end
      })
      and window.shelf == at.shelf
      and at.used == window.table.start <= window.table.end <= room.shelf_words
      and result.after.windows == at.windows + 1
      and (result.after.shelf > at.shelf
        or (result.after.shelf == at.shelf and result.after.used == window.table.end))
  }

  index = at.next >> survey.region_bits
  region = survey.regions[index]
  rest = Span { start: at.next, end: min((index + 1) << survey.region_bits, survey.total) }
  listed = if at.next == index << survey.region_bits { 0 } else { at.listed }
  kind = choose(survey.subject, region, room.shelf_words, survey.grain, room.sortable)
  var after = Cursor { ..at, listed, shelf: at.shelf + 1, used: 0 }
  window = fit(kind, region, listed, rest, at.used, room.shelf_words)
    else return Step { window: none, after }

  // An open window ends the pass, so a run list would rather have the next shelf.
  if window.is_open and at.used > 0 and after.shelf < room.shelves {
    return Step { window: none, after }
  }

  (after.next, after.windows) = (window.numbers.end, at.windows + 1)
  if window.is_open {
    // The size of the next run list doesn't depend on where this one ends.
    after.listed += window.table.size() - run_list.header_words
    (after.next, after.shelf) = (at.next + 1, room.shelves)
  } else if after.next == rest.end {
    (after.shelf, after.used) = (at.shelf, window.table.end)
  }

  Step { window: Window { ..window, shelf: u8(at.shelf) }, after }
}

// Returns a window for as much of the rest of a region as fits in the words that a shelf has left.
fn fit(
  kind: Kind,
  region: Region,
  listed: Size,
  rest: Span,
  used: Size,
  table_words: Int,
) -> Window? {
  require rest.start < rest.end, used <= table_words
  claim if result is some(window) {
    window.numbers.start == rest.start
      and rest.start < window.numbers.end <= rest.end
      and window.table.start == used
      and used <= window.table.end <= table_words
  }

  // A shelf is only left for want of room.
  claim if kind.shape(region).fixed_words < table_words - used { result is not none }

  // A region is only split where that fills the shelf.
  claim if result is some(window) and (window.is_open or window.numbers.end < rest.end) {
    window.table.end == table_words
  }

  occupied = rest.overlap(kind.covered(region))
  if kind is :empty {
    return Window { numbers: rest, occupied, kind, table: Span { start: used, end: used } }
  }

  shape = kind.shape(region)
  items = kind.items(region.references - listed, occupied)
  needed = max(items, 0).ceil_div(shape.word_items)
  room = table_words - used - shape.fixed_words
  if room < 1 { return none }

  table = Span { start: used, end: used + shape.fixed_words + min(needed, room) }
  whole = Window { numbers: rest, occupied, kind, table }
  if needed <= room { return whole }
  if kind is :run_list { return Window { ..whole, is_open: true } }
  end = occupied.start + room * shape.word_items
  Window { ..whole, numbers: Span { ..rest, end }, occupied: Span { ..occupied, end } }
}

// What a whole plan comes to.
pub data Outline {
  passes: Size = 0,
  run_lists: Size = 0,
  bitmaps: Size = 0,
  counters: Size = 0,
  empty: Size = 0,
  open: Size = 0,          // how many of the run lists are open
  words: Size = 0,         // in all the tables together
  most_windows: Size = 0,  // in any one pass
}

// Works out the plan without reading the volume. A real check takes this many passes, or fewer if
// many references to one number let a run list reach further than its size suggests.
pub fn outline(survey: Survey, room: Room) -> Outline {
  claim result.passes == planned_passes(survey, room)

  var at = Cursor {}, totals = Outline {}
  while at.next < survey.total {
    invariant totals.passes + passes_to_come(survey, room, at) == planned_passes(survey, room)

    if at.is_full(room) {
      at = at.in_new_pass()
      totals.passes += 1
    }

    step = place(survey, room, at)
    at = step.after
    totals.most_windows = max(totals.most_windows, at.windows)
    if step.window is some(window) { totals.add(window) }
  }

  totals
}

fn Outline.add(edit self, window: Window) {
  @words += window.table.size()
  @open += Int(window.is_open)
  match window.kind {
    :run_list | :packed_list(_) => @run_lists += 1
    :bitmaps(_) => @bitmaps += 1
    :counters(_) => @counters += 1
    :empty => @empty += 1
  }
}
