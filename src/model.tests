// A slow and obvious checker, which has all the memory that it wants and no windows, and random
// volumes to compare it on. It shares no code with the real checker.

import random
import ./sketch { Entry, Extent, File, Sketch }
import ./volume

fn range_words(start: Int, end: Int) -> Text {
  if end == start + 1 { "block {start}" } else { "blocks {start}-{end - 1}" }
}

fn home_entry(sketch: Sketch, file: Int) -> Entry? {
  entry = try sketch.entries.get(sketch.files[file].home)
  if file != 0 and entry.target == file { entry } else { none }
}

// Of the names that need escapes, these are the only ones that the random volumes have.
fn shown(name: Str) -> Text {
  if name == "." or name == ".." { `\x2e`.repeat(name.size) } else { name }
}

fn entry_path(sketch: Sketch, entry: Entry) -> Text {
  var path = "/{shown(entry.name)}", folder = entry.folder, visited = Set<Int>()
  while home_entry(sketch, folder) is some(home) {
    if visited.has(folder) { return "<file {entry.folder}>/{shown(entry.name)}" }
    visited.add(folder)
    path = "/{shown(home.name)}{path}"
    folder = home.folder
  }

  if folder == 0 { path } else { "<file {folder}>{path}" }
}

fn file_path(sketch: Sketch, file: Int) -> Text {
  if file == 0 { return "/" }
  if home_entry(sketch, file) is some(home) { entry_path(sketch, home) } else { "<file {file}>" }
}

fn claimant_lines(sketch: Sketch, start: Int, end: Int) -> List<Text> {
  sketch.extents.filter_map(extent => {
    (from, to) = (max(start, extent.start), min(end, extent.start + extent.length))
    if from >= to { return none }
    "  file {extent.owner} has {range_words(from, to)}: {file_path(sketch, extent.owner)}"
  })
}

fn block_verdict(sketch: Sketch, block: Int) -> Text {
  claims = sketch.extents.count(extent => extent.start <= block < extent.start + extent.length)
  is_free = sketch.free.any(((start, end)) => start <= block < end)
  if claims >= 2 {
    return if is_free { "claimed twice and marked free" } else { "claimed twice" }
  }

  if claims == 1 and is_free { return "claimed but marked free" }
  if claims == 0 and not is_free { "leaked" } else { "" }
}

// A verdict can only change where an extent or a free run begins or ends.
fn block_lines(sketch: Sketch) -> List<Text> {
  var edges: List<Int> = [0, sketch.blocks], lines = List<Text>()
  for extent in sketch.extents { edges.extend([extent.start, extent.start + extent.length]) }
  for (start, end) in sketch.free { edges.extend([start, end]) }
  edges.sort()
  edges.dedup()

  var start = 0
  for end in edges[1..] {
    verdict = block_verdict(sketch, start)
    if end < sketch.blocks and block_verdict(sketch, end) == verdict { continue }
    if verdict != "" {
      lines.push("{range_words(start, end)}: {verdict}")
      lines.append(claimant_lines(sketch, start, end))
    }

    start = end
  }

  lines
}

fn link_lines(sketch: Sketch) -> List<Text> {
  var lines = List<Text>()
  for number, file in sketch.files {
    names = sketch.entries.filter(entry => entry.target == number)
    found = if names.size == 1 { "1 name" } else { "{names.size} names" }
    if file.kind == :unused {
      if names.is_empty() { continue }
      lines.push("file {number}: unused, but {found}")
    } else if file.links != names.size {
      lines.push("file {number}: link count {file.links}, but {found}")
    } else if names.is_empty() and number != 0 {
      lines.push("file {number}: in use, but {found}")
    } else {
      continue
    }

    for entry in names { lines.push("  {entry_path(sketch, entry)}") }
  }

  lines
}

pub fn fault_lines(sketch: Sketch) -> List<Text> { block_lines(sketch) + link_lines(sketch) }

fn counted(count: Int, noun: Str) -> Text {
  if count == 1 { "1 {noun}" } else { "{count.with_commas()} {noun}s" }
}

// Returns the folders that homes lead through from one back to itself, or none at all.
fn circle_from(sketch: Sketch, start: Int) -> List<Int> {
  var circle = List<Int>(), folder = start
  while sketch.files[folder].kind == :folder and not circle.has(folder) {
    circle.push(folder)
    folder = home_entry(sketch, folder)?.folder else break
    if folder == start { return circle }
  }

  []
}

fn is_attached(sketch: Sketch, start: Int) -> Bool {
  var folder = start
  for _ in sketch.files {
    if folder == 0 { return true }
    if sketch.files[folder].kind != :folder { return false }
    folder = home_entry(sketch, folder)?.folder else return false
  }

  false
}

fn is_cut_off(sketch: Sketch, file: Int) -> Bool {
  match sketch.files[file].kind {
    :unused => false
    :folder => not is_attached(sketch, file)
    :file =>
      not sketch.entries.any(entry => entry.target == file and is_attached(sketch, entry.folder))
  }
}

// Returns the tree's faults, and then what's cut off.
pub fn tree_lines(sketch: Sketch) -> List<Text> {
  var lines = List<Text>()
  for number, file in sketch.files {
    held = sketch.entries.filter(entry => entry.folder == number)
    names = sketch.entries.filter(entry => entry.target == number)
    if file.kind != :folder and held.size > 0 {
      lines.push("file {number}: not a folder, but holds {counted(held.size, "name")}")
      for entry in held { lines.push("  {entry_path(sketch, entry)}") }
    }

    if file.kind == :folder and (names.size > 1 or (number == 0 and names.size > 0)) {
      lines.push("file {number}: folder, but {counted(names.size, "name")}")
      for entry in names { lines.push("  {entry_path(sketch, entry)}") }
    }

    if file.kind != :unused
        and number != 0
        and names.size > 0
        and home_entry(sketch, number) is none {
      lines.push("file {number}: wrong home")
      for entry in names { lines.push("  {entry_path(sketch, entry)}") }
    }

    circle = circle_from(sketch, number)
    if circle.min() == number {
      lines.push("file {number}: in a circle of {counted(circle.size, "folder")}")
    }
  }

  for file in 0..sketch.files.size {
    if is_cut_off(sketch, file) {
      lines.push("cut off: file {file}: {file_path(sketch, file)}")
    }
  }

  lines
}

// Returns a volume with clusters of references, from a single number to very wide ones, so that it
// has every kind of window and every kind of fault.
pub fn random_sketch(seed: u32) -> Sketch {
  var rng = random.new(seed)
  blocks = pick(edit rng, [1, 70, 1000, 100_000, 1 << 48])
  var files = List.filled_by(pick(edit rng, [1, 5, 70, 400, 3000]), _ => {
    kind = pick(edit rng, [volume.FileKind.file, :folder])
    File { kind: if rng.chance(0.7) { :unused } else { kind }, links: 0 }
  })

  files[0].kind = :folder
  in_use = List.filled_by(files.size, number => number).filter(n => files[n].kind != :unused)
  cluster = pick(edit rng, [1, 1, 4, 64])
  extents = clustered(edit rng, blocks).map(near => {
    step = if rng.chance(0.05) { 1 } else { cluster }
    start = near / step * step
    length = (1 + rng.below(pick(edit rng, [1, 3, 3, 100, 65_536]))).round_up(step)
    Extent { owner: pick(edit rng, in_use), start, length: min(length, blocks - start) }
  })

  var entries = List<Entry>()
  for index, target in clustered(edit rng, files.size) {
    folder = if rng.chance(0.3) { 0 } else { pick(edit rng, in_use) }
    entries.push(Entry { folder, name: "n{index}", target })
    files[target].links += 1
    files[target].home = index
  }

  for edit file in files {
    if rng.chance(0.1) {
      file.links = pick(edit rng, [0, 1, file.links + 16, (1 << 32) - 1])
    }

    if rng.chance(0.1) { file.home = rng.below(entries.size + 2) }
  }

  var edges = clustered(edit rng, blocks + 1).sorted()
  edges.dedup()
  free = List.filled_by(edges.size / 2, i => (edges[2 * i], edges[2 * i + 1]))
  Sketch { blocks, free, files, extents: extents.sorted_by(extent => extent.owner), entries }
}

// Returns a volume whose blocks are each used once, but for a few slips. The sweep has a quick way
// past such stretches, which the clusters above seldom take.
pub fn nearly_sound_sketch(seed: u32, most_runs: Int = 150) -> Sketch {
  var rng = random.new(seed)
  var sketch = Sketch { blocks: 0, files: [File { kind: :folder, links: 0 }] }
  (cluster, longest) = (pick(edit rng, [1, 4]), pick(edit rng, [2, 40, 16_000]))
  for _ in 0..1 + rng.below(most_runs) {
    (start, length) = (sketch.blocks, cluster * (1 + rng.below(longest)))
    sketch.blocks += length
    slip = if rng.chance(0.1) { rng.below(4) } else { -1 }
    is_free = rng.chance(0.4)
    if is_free or slip == 0 { sketch.free.push((start, start + length)) }
    if not is_free {
      early = if slip == 1 { min(start, 3) } else { 0 }
      extent = Extent { owner: 0, start: start - early, length: length + early }
      if slip != 2 { sketch.extents.push(extent) }
      if slip == 3 {
        sketch.extents.push(Extent { ..extent, length: 1 + rng.below(length) })
      }
    }
  }

  rng.shuffle(edit sketch.extents)
  sketch
}

// Returns a vast volume with few extents, many of which are piled on the same blocks. A run list
// gets past a pile sooner than the plan could foresee.
pub fn piled_sketch(seed: u32) -> Sketch {
  var rng = random.new(seed)
  var sketch = Sketch { blocks: 1 << 48, files: [File { kind: :folder, links: 0 }] }
  for sixteenth in 0..16 {
    pile = Extent { owner: 0, start: sixteenth << 44, length: 1 + rng.below(3) }
    if rng.chance(0.2) { sketch.extents.grow_by(rng.below(25), pile) }
    for _ in 0..rng.below(8) {
      sketch.extents.push(Extent { ..pile, start: pile.start + rng.below(1 << 43) })
    }
  }

  rng.shuffle(edit sketch.extents)
  sketch
}

// Returns folders that are each inside any other, so that most are in or beneath a circle.
pub fn circling_sketch(seed: u32) -> Sketch {
  var rng = random.new(seed)
  var sketch = Sketch { blocks: 1, free: [(0, 1)], files: [File { kind: :folder, links: 0 }] }
  size = 2 + rng.below(70)
  var parents = List.filled_by(size, n => n)
  rng.shuffle(edit parents)
  tails = pick(edit rng, [0.0, 0.3, 1.0])
  for target in 1..size {
    folder = if rng.chance(tails) { rng.below(size) } else { parents[target] }
    sketch.files.push(File {
      kind: if rng.chance(0.02) { :file } else { :folder },
      home: target - 1,
    })

    sketch.entries.push(Entry { folder, name: "n{target}", target })
  }

  sketch
}

// Returns that many folders, numbered `step` apart and in any order, that make one circle or
// many, with or without a long tail. A few may be plain files. Then come files with wrong link
// counts, in one folder or all over.
pub fn ringed_sketch(seed: u32, size: Int, step: Int) -> Sketch {
  var rng = random.new(seed)
  var members = List.filled_by(size, n => 1 + n * step), entries = List<Entry>()
  var files = List.filled(members[size - 1] + 1, File { kind: :unused, links: 0 })
  files[0].kind = :folder
  if rng.chance(0.3) { members.reverse() } else if rng.chance(0.5) { rng.shuffle(edit members) }
  (ring, in_rings) = (pick(edit rng, [2, 40, size]), pick(edit rng, [size, size, size / 2]))
  plain_share = pick(edit rng, [0.0, 0.02, 1.0])
  for place, target in members {
    is_first = place < in_rings and place % ring == 0
    above = if is_first { min(place + ring, in_rings) - 1 } else { place - 1 }
    files[target] = File {
      kind: if rng.chance(plain_share) { :file } else { :folder },
      home: place,
    }

    entries.push(Entry { folder: members[above], name: "d", target })
  }

  holders = members.last_items(pick(edit rng, [1, size]))
  for _ in 0..size / 2 {
    entries.push(Entry { folder: pick(edit rng, holders), name: "f", target: files.size })
    files.push(File { links: 2, home: entries.size - 1 })
  }

  Sketch { blocks: 1, free: [(0, 1)], files, entries }
}

// Returns a sound tree, bushy or deep, with its files and entries in any order. Then some slips may
// be made in it, which leave the link counts right.
pub fn tangled_sketch(seed: u32) -> Sketch {
  var rng = random.new(seed)
  (size, reach) = (pick(edit rng, [2, 6, 30, 90]), pick(edit rng, [1, 3, 1000]))
  var files = List.filled(size, File { kind: :unused, links: 0 }), entries = List<Entry>()
  var numbers = List.filled_by(size - 1, n => n + 1), folders: List<Int> = [0]
  if rng.chance(0.7) { rng.shuffle(edit numbers) }
  files[0].kind = :folder
  for target in numbers {
    kind = pick(edit rng, [volume.FileKind.unused, :file, :file, :folder, :folder, :folder])
    files[target].kind = kind
    if kind == :unused { continue }
    for nth in 0..(if kind == :file { 1 + rng.below(3) } else { 1 }) {
      folder = pick(edit rng, folders.last_items(reach))
      entries.push(Entry { folder, name: "n{target}-{nth}", target })
    }

    if kind == :folder { folders.push(target) }
  }

  slips = if entries.is_empty() { 0 } else { pick(edit rng, [0, 1, 1, 3, 12]) }
  for _ in 0..slips {
    (entry, file) = (rng.below(entries.size), rng.below(size))
    match rng.below(6) {
      0 => entries[entry].folder = file
      1 => entries[entry].target = file
      2 => entries.push(Entry { ..entries[entry], folder: pick(edit rng, folders), name: "again" })
      else => entries[entry].folder = pick(edit rng, folders)
    }
  }

  if rng.chance(0.7) { rng.shuffle(edit entries) }
  for index, entry in entries {
    files[entry.target].links += 1
    files[entry.target].home = index
  }

  for _ in 0..rng.below(slips / 2 + 1) { files[rng.below(size)].home = rng.below(entries.size + 3) }
  Sketch { blocks: 1, free: [(0, 1)], files, entries }
}

fn pick<T: Copy>(edit rng: random.Rng, choices: [T]) -> T { choices[rng.below(choices.size)] }

fn clustered(edit rng: random.Rng, limit: Int) -> List<Int> {
  var numbers = List<Int>()
  for _ in 0..rng.below(5) {
    width = min(pick(edit rng, [1, 10, 300, 20_000, limit]), limit)
    start = pick(edit rng, [0, rng.below(limit - width + 1), limit - width])
    for _ in 0..rng.below(pick(edit rng, [5, 40])) { numbers.push(start + rng.below(width)) }
  }

  rng.shuffle(edit numbers)
  numbers
}
