// Goes through a window's files in order, and compares each one's record with its count of names.

import ./counters
import ./fault { Fault, link_problem }
import ./packed_list
import ./reader { Reader }
import ./run_list
import ./span { Span }
import ./volume { Volume, parse_file }
import ./window { Window }

// `files` has to be at the window's first file, and is left at the next window's.
pub fn sweep_links<E>(
  volume: Volume,
  window: Window,
  table: [u64],
  edit files: Reader,
  report: fn(Fault) fails E,
) {
  require files.index == window.numbers.start

  each_count(window, table, (file, names) => {
    record = parse_file(file, files.next_pair(volume))
    if link_problem(file, record, names) is some(problem) { report(:links(problem, file, names)) }
  })
}

// Visits each of a window's files, with how many names it has.
inline fn each_count<E>(window: Window, table: [u64], visit: fn(Int, Int) fails E) {
  Span { start, end } = window.numbers
  match window.kind {
    :empty => for file in start..end { visit(file, 0) }
    :run_list => {
      visit(start, run_list.first_number_count(table))
      targets = run_list.listed(table)
      var next = 0
      for file in start + 1..end {
        first = next
        while next < targets.size and targets[next] == file { next += 1 }
        visit(file, next - first)
      }
    }
    :packed_list(length_bits) => {
      layout = packed_list.Layout { start: window.occupied.start, length_bits }
      var next = 0
      for file in start..end {
        first = next
        while next < packed_list.count(table) and layout.get(table, next).start == file {
          next += 1
        }

        visit(file, next - first)
      }
    }
    :counters(bits) => {
      counted = window.occupied
      for file in start..counted.start { visit(file, 0) }
      layout = counters.Layout { bits, count: counted.size() }
      layout.each_count(table, (position, names) => visit(counted.start + position, names))
      for file in counted.end..end { visit(file, 0) }
    }
    :bitmaps(_) => panic("only blocks have bitmaps")
  }
}
