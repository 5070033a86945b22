// One pass over a volume's extents or targets, which fills the tables of the planned windows.

import ./bitmaps
import ./counters
import ./plan { Planner }
import ./reader { Reader }
import ./run_list
import ./span { Span }
import ./survey { Survey }
import ./volume { Volume }
import ./window { Window }

// Fills the tables, and tells the planner where an open window turned out to end. The tables were
// sized by the survey, so a reference that doesn't fit means that the volume has changed since.
pub fn fill_tables(
  volume: Volume,
  survey: Survey,
  edit planner: Planner,
  edit memory: [u64],
  buffer_bytes: Size,
) {
  last = planner.windows[planner.windows.size - 1]
  memory[..last.table.end].fill(0)
  add_references(volume, survey, planner.windows, edit memory, buffer_bytes)

  var end = planner.next
  for window in planner.windows {
    if finish(window, edit memory[window.table.start..window.table.end]) is some(highest) {
      if not window.is_open { fail volume.file.error(:changed) }
      end = Int(survey.subject.number(highest))
    }
  }

  planner.cut_short(end)
}

fn add_references(
  volume: Volume,
  survey: Survey,
  windows: [Window],
  edit memory: [u64],
  buffer_bytes: Size,
) {
  subject = survey.subject
  wanted = Span { start: windows[0].numbers.start, end: windows[windows.size - 1].numbers.end }
  first_region = wanted.start >> survey.region_bits
  var reader = Reader(buffer_bytes)
  for zone in 0..survey.zones.size {
    if not survey.zone_numbers(zone).meets(wanted) { continue }
    reader.scan(volume, subject.references, survey.zone_records(zone), (index, reference) => {
      // A number below the start wraps to a large one, so that one comparison tests both ends.
      if subject.number(reference) -% u64(wanted.start) >= wanted.size() { return }
      numbers = subject.parse(volume.counts, index, reference)
      window = windows[(numbers.start >> survey.region_bits) - first_region]
      if not add(window, edit memory[window.table.start..window.table.end], reference, numbers) {
        fail volume.file.error(:changed)
      }
    })
  }
}

// Returns false if the table has no place for the reference.
inline fn add(window: Window, edit table: [u64], reference: u64, numbers: Span) -> Bool {
  claim never allocates

  if not window.occupied.has(numbers.start) { return false }
  match window.kind {
    :empty => return false
    :run_list => run_list.add(edit table, reference, numbers.start == window.numbers.start)
    :bitmaps => bitmaps.add(edit table, window.occupied, numbers)
    :counters(bits) => {
      layout = counters.Layout { bits, count: window.occupied.size() }
      return layout.add(edit table, numbers.start - window.occupied.start)
    }
  }

  true
}

// Puts a table in order. If it's a run list that overflowed, this returns its highest reference.
fn finish(window: Window, edit table: [u64]) -> u64? {
  claim never allocates

  match window.kind {
    :empty | :bitmaps => {}
    :run_list => return run_list.finish(edit table)
    :counters(bits) => counters.Layout { bits, count: window.occupied.size() }.finish(edit table)
  }

  none
}
