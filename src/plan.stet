// Divides block or file numbers into windows, and packs as many into each pass as its memory holds.
// That memory is in shelves, which different cores can fill at once. A window is a region of the
// survey, or a piece of one that's split between shelves or passes.
//
// The plan is made one pass at a time, since a list of all its windows might not fit the allowance.

import ./budget { max_workers, min_table_words }
import ./run_list
import ./span { Span }
import ./survey { Region, Survey }
import ./window { Kind, Window, choose }

// What each pass has room for.
pub data Room {
  shelves: Int where 1 <= it <= max_workers = 1,
  shelf_words: Int where it >= min_table_words,
  windows: Int where it >= 1,
  sortable: Size = 0,  // the most references in a packed list
}

pub type Planner {
  survey: read Survey,
  pub readonly room: Room,
  // those of the current pass. Each shelf has one for each of a row of regions
  pub readonly windows: List<Window>,
  pub readonly next: Size = 0,  // the first number that's in no window yet
  listed: Size = 0,  // how many references of a split region are in its earlier run lists
  earlier: ProofOnly<List<Window>> = proof_only([]),  // the windows of all the earlier passes
}
  // Each number below `next` is in exactly one window, and no other number is in any.
  claim every number: Int {
    owners(@earlier, number) + owners(@windows, number) == Int(0 <= number < @next)
  }

  claim @next <= @survey.total

  // The tables of a pass fit on its shelves, and don't overlap.
  claim every window in @windows {
    window.shelf < @room.shelves and window.table.start <= window.table.end <= @room.shelf_words
  }

  claim every i in 0..@windows.size {
    every j in 0..i {
      @windows[j].shelf < @windows[i].shelf
        or (@windows[j].shelf == @windows[i].shelf
          and @windows[j].table.end <= @windows[i].table.start)
    }
  }

  // The list of windows never outgrows its room.
  claim @windows.size <= @room.windows

spec fn owners(windows: [Window], number: Int) -> Int {
  windows.count(window => window.numbers.start <= number < window.numbers.end)
}

pub fn Planner.new(survey: Survey, room: Room) -> Planner {
  claim result.room == room

  var windows = List<Window>()
  windows.reserve_exact(room.windows)
  Planner { survey, room, windows }
}

// Plans the next pass, and returns false if there's no need for one.
pub fn Planner.plan_pass(edit self) -> Bool {
  // Passes go on until every number is in a window, and each one makes progress.
  claim result == (old @next < @survey.total)
  claim if result { @next > old @next and @windows.size > 0 }

  if @next == @survey.total { return false }
  @earlier = proof_only(@earlier + @windows)
  @windows.clear()

  var shelf = 0, used: Size = 0
  while @next < @survey.total and @windows.size < @room.windows and shelf < @room.shelves {
    invariant if @windows.is_empty() { shelf == 0 and used == 0 } else { @next > old @next }
    invariant every placed in @windows {
      placed.shelf < shelf or (placed.shelf == shelf and placed.table.end <= used)
    }

    index = @next >> @survey.region_bits
    region = @survey.regions[index]
    rest = Span { start: @next, end: min((index + 1) << @survey.region_bits, @survey.total) }
    if @next == index << @survey.region_bits { @listed = 0 }
    kind = choose(@survey.subject, region, @room.shelf_words, @survey.grain, @room.sortable)

    // An open window ends the pass, so a run list would rather have the next shelf.
    if fit(kind, region, @listed, rest, used, @room.shelf_words) is some(window)
        and (not window.is_open or used == 0 or shelf + 1 == @room.shelves) {
      @windows.push(Window { ..window, shelf: u8(shelf) })
      @next = window.numbers.end
      used = window.table.end
      if window.is_open {
        @listed += window.table.size() - run_list.header_words
        break
      }

      if @next == rest.end { continue }
    }

    (shelf, used) = (shelf + 1, 0)
  }

  true
}

// Ends the pass's last window early, when its run list turns out to reach only so far.
pub fn Planner.cut_short(edit self, end: Size) {
  require @windows.last() is some(last)
    and last.numbers.start < end <= last.numbers.end
    and last.numbers.end == @next
  claim @next == end

  @windows[@windows.size - 1].numbers.end = end
  @next = end
}

// Returns a window for as much of the rest of a region as fits in the words that a shelf has left.
fn fit(
  kind: Kind,
  region: Region,
  listed: Size,
  rest: Span,
  used: Size,
  table_words: Int,
) -> Window? {
  require rest.start < rest.end, used <= table_words
  claim if result is some(window) {
    window.numbers.start == rest.start
      and rest.start < window.numbers.end <= rest.end
      and window.table.start == used
      and used <= window.table.end <= table_words
  }

  // A shelf is only left for want of room.
  claim if kind.shape(region).fixed_words < table_words - used { result is not none }

  occupied = rest.overlap(kind.covered(region))
  if kind is :empty {
    return Window { numbers: rest, occupied, kind, table: Span { start: used, end: used } }
  }

  shape = kind.shape(region)
  items = kind.items(region.references - listed, occupied)
  needed = max(items, 0).ceil_div(shape.word_items)
  room = table_words - used - shape.fixed_words
  if room < 1 { return none }

  table = Span { start: used, end: used + shape.fixed_words + min(needed, room) }
  whole = Window { numbers: rest, occupied, kind, table }
  if needed <= room { return whole }
  if kind is :run_list { return Window { ..whole, is_open: true } }
  end = occupied.start + room * shape.word_items
  Window { ..whole, numbers: Span { ..rest, end }, occupied: Span { ..occupied, end } }
}

// What a whole plan comes to.
pub data Outline {
  passes: Size = 0,
  run_lists: Size = 0,
  bitmaps: Size = 0,
  counters: Size = 0,
  empty: Size = 0,
  open: Size = 0,          // how many of the run lists are open
  words: Size = 0,         // in all the tables together
  most_windows: Size = 0,  // in any one pass
}

// Works out the plan without reading the volume. A real check takes this many passes, or fewer if
// many references to one number let a run list reach further than its size suggests.
pub fn outline(survey: Survey, room: Room) -> Outline {
  var planner = Planner(survey, room), totals = Outline {}
  while planner.plan_pass() {
    totals.passes += 1
    totals.most_windows = max(totals.most_windows, planner.windows.size)
    for window in planner.windows {
      totals.words += window.table.size()
      match window.kind {
        :run_list | :packed_list(_) => totals.run_lists += 1
        :bitmaps(_) => totals.bitmaps += 1
        :counters(_) => totals.counters += 1
        :empty => totals.empty += 1
      }
    }

    // The size of the next run list doesn't depend on where this one ends, so assume the worst.
    last = planner.windows[planner.windows.size - 1]
    if last.is_open {
      totals.open += 1
      planner.cut_short(last.numbers.start + 1)
    }
  }

  totals
}
