// A slow and obvious checker, which has all the memory that it wants and no windows. It shares
// no code with the real checker.

import ./sketch { Entry, Sketch }

fn range_words(start: Int, end: Int) -> Text {
  if end == start + 1 { "block {start}" } else { "blocks {start}-{end - 1}" }
}

fn home_entry(sketch: Sketch, file: Int) -> Entry? {
  entry = try sketch.entries.get(sketch.files[file].home)
  if file != 0 and entry.target == file { entry } else { none }
}

// Of the names that need escapes, these are the only ones that the random volumes have.
fn shown(name: Str) -> Text {
  if name == "." or name == ".." { `\x2e`.repeat(name.size) } else { name }
}

fn entry_path(sketch: Sketch, entry: Entry) -> Text {
  var path = "/{shown(entry.name)}", folder = entry.folder, visited = Set<Int>()
  while home_entry(sketch, folder) is some(home) {
    if visited.has(folder) { return "<file {entry.folder}>/{shown(entry.name)}" }
    visited.add(folder)
    path = "/{shown(home.name)}{path}"
    folder = home.folder
  }

  if folder == 0 { path } else { "<file {folder}>{path}" }
}

fn file_path(sketch: Sketch, file: Int) -> Text {
  if file == 0 { return "/" }
  if home_entry(sketch, file) is some(home) { entry_path(sketch, home) } else { "<file {file}>" }
}

fn claimant_lines(sketch: Sketch, start: Int, end: Int) -> List<Text> {
  sketch.extents.filter_map(extent => {
    (from, to) = (max(start, extent.start), min(end, extent.start + extent.length))
    if from >= to { return none }
    "  file {extent.owner} has {range_words(from, to)}: {file_path(sketch, extent.owner)}"
  })
}

fn block_verdict(sketch: Sketch, block: Int) -> Text {
  claims = sketch.extents.count(extent => extent.start <= block < extent.start + extent.length)
  is_free = sketch.free.any(((start, end)) => start <= block < end)
  if claims >= 2 {
    return if is_free { "claimed twice and marked free" } else { "claimed twice" }
  }

  if claims == 1 and is_free { return "claimed but marked free" }
  if claims == 0 and not is_free { "leaked" } else { "" }
}

// A verdict can only change where an extent or a free run begins or ends.
fn block_lines(sketch: Sketch) -> List<Text> {
  var edges: List<Int> = [0, sketch.blocks], lines = List<Text>()
  for extent in sketch.extents { edges.extend([extent.start, extent.start + extent.length]) }
  for (start, end) in sketch.free { edges.extend([start, end]) }
  edges.sort()
  edges.dedup()

  var start = 0
  for end in edges[1..] {
    verdict = block_verdict(sketch, start)
    if end < sketch.blocks and block_verdict(sketch, end) == verdict { continue }
    if verdict != "" {
      lines.push("{range_words(start, end)}: {verdict}")
      lines.append(claimant_lines(sketch, start, end))
    }

    start = end
  }

  lines
}

fn link_lines(sketch: Sketch) -> List<Text> {
  var lines = List<Text>()
  for number, file in sketch.files {
    names = sketch.entries.filter(entry => entry.target == number)
    found = if names.size == 1 { "1 name" } else { "{names.size} names" }
    if file.kind == :unused {
      if names.is_empty() { continue }
      lines.push("file {number}: unused, but {found}")
    } else if file.links != names.size {
      lines.push("file {number}: link count {file.links}, but {found}")
    } else if names.is_empty() and number != 0 {
      lines.push("file {number}: in use, but {found}")
    } else {
      continue
    }

    for entry in names { lines.push("  {entry_path(sketch, entry)}") }
  }

  lines
}

pub fn fault_lines(sketch: Sketch) -> List<Text> { block_lines(sketch) + link_lines(sketch) }

fn counted(count: Int, noun: Str) -> Text {
  if count == 1 { "1 {noun}" } else { "{count.with_commas()} {noun}s" }
}

// Returns the folders that homes lead through from one back to itself, or none at all.
fn circle_from(sketch: Sketch, start: Int) -> List<Int> {
  var circle = List<Int>(), folder = start
  while sketch.files[folder].kind == :folder and not circle.has(folder) {
    circle.push(folder)
    folder = home_entry(sketch, folder)?.folder else break
    if folder == start { return circle }
  }

  []
}

fn is_attached(sketch: Sketch, start: Int) -> Bool {
  var folder = start
  for _ in sketch.files {
    if folder == 0 { return true }
    if sketch.files[folder].kind != :folder { return false }
    folder = home_entry(sketch, folder)?.folder else return false
  }

  false
}

fn is_cut_off(sketch: Sketch, file: Int) -> Bool {
  match sketch.files[file].kind {
    :unused => false
    :folder => not is_attached(sketch, file)
    :file =>
      not sketch.entries.any(entry => entry.target == file and is_attached(sketch, entry.folder))
  }
}

// Returns the tree's faults, and then what's cut off.
pub fn tree_lines(sketch: Sketch) -> List<Text> {
  var lines = List<Text>()
  for number, file in sketch.files {
    held = sketch.entries.filter(entry => entry.folder == number)
    names = sketch.entries.filter(entry => entry.target == number)
    if file.kind != :folder and held.size > 0 {
      lines.push("file {number}: not a folder, but holds {counted(held.size, "name")}")
      for entry in held { lines.push("  {entry_path(sketch, entry)}") }
    }

    if file.kind == :folder and (names.size > 1 or (number == 0 and names.size > 0)) {
      lines.push("file {number}: folder, but {counted(names.size, "name")}")
      for entry in names { lines.push("  {entry_path(sketch, entry)}") }
    }

    if file.kind != :unused
        and number != 0
        and names.size > 0
        and home_entry(sketch, number) is none {
      lines.push("file {number}: wrong home")
      for entry in names { lines.push("  {entry_path(sketch, entry)}") }
    }

    circle = circle_from(sketch, number)
    if circle.min() == number {
      lines.push("file {number}: in a circle of {counted(circle.size, "folder")}")
    }
  }

  for file in 0..sketch.files.size {
    if is_cut_off(sketch, file) {
      lines.push("cut off: file {file}: {file_path(sketch, file)}")
    }
  }

  lines
}
