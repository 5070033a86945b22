// Makers of random volumes, each of which brings out a different part of the check.

import random
import ./sketch { Entry, Extent, File, Sketch }
import ./volume

// Returns a volume with clusters of references, from a single number to very wide ones, so that it
// has every kind of window and every kind of fault.
pub fn random_sketch(seed: u32) -> Sketch {
  var rng = random.new(seed)
  blocks = pick(edit rng, [1, 70, 1000, 100_000, 1 << 48])
  var files = List.filled_by(pick(edit rng, [1, 5, 70, 400, 3000]), _ => {
    kind = pick(edit rng, [volume.FileKind.file, :folder])
    File { kind: if rng.chance(0.7) { :unused } else { kind }, links: 0 }
  })

  files[0].kind = :folder
  in_use = List.filled_by(files.size, number => number).filter(n => files[n].kind != :unused)
  cluster = pick(edit rng, [1, 1, 4, 64])
  extents = clustered(edit rng, blocks).map(near => {
    step = if rng.chance(0.05) { 1 } else { cluster }
    start = near / step * step
    length = (1 + rng.below(pick(edit rng, [1, 3, 3, 100, 65_536]))).round_up(step)
    Extent { owner: pick(edit rng, in_use), start, length: min(length, blocks - start) }
  })

  var entries = List<Entry>()
  for index, target in clustered(edit rng, files.size) {
    folder = if rng.chance(0.3) { 0 } else { pick(edit rng, in_use) }
    entries.push(Entry { folder, name: "n{index}", target })
    files[target].links += 1
    files[target].home = index
  }

  for edit file in files {
    if rng.chance(0.1) {
      file.links = pick(edit rng, [0, 1, file.links + 16, (1 << 32) - 1])
    }

    if rng.chance(0.1) { file.home = rng.below(entries.size + 2) }
  }

  var edges = clustered(edit rng, blocks + 1).sorted()
  edges.dedup()
  free = List.filled_by(edges.size / 2, i => (edges[2 * i], edges[2 * i + 1]))
  Sketch { blocks, free, files, extents: extents.sorted_by(extent => extent.owner), entries }
}

// Returns a volume whose blocks are each used once, but for a few slips. The sweep has a quick way
// past such stretches, which the clusters above seldom take.
pub fn nearly_sound_sketch(seed: u32, most_runs: Int = 150) -> Sketch {
  var rng = random.new(seed)
  var sketch = Sketch { blocks: 0, files: [File { kind: :folder, links: 0 }] }
  (cluster, longest) = (pick(edit rng, [1, 4]), pick(edit rng, [2, 40, 16_000]))
  for _ in 0..1 + rng.below(most_runs) {
    (start, length) = (sketch.blocks, cluster * (1 + rng.below(longest)))
    sketch.blocks += length
    slip = if rng.chance(0.1) { rng.below(4) } else { -1 }
    is_free = rng.chance(0.4)
    if is_free or slip == 0 { sketch.free.push((start, start + length)) }
    if not is_free {
      early = if slip == 1 { min(start, 3) } else { 0 }
      extent = Extent { owner: 0, start: start - early, length: length + early }
      if slip != 2 { sketch.extents.push(extent) }
      if slip == 3 {
        sketch.extents.push(Extent { ..extent, length: 1 + rng.below(length) })
      }
    }
  }

  rng.shuffle(edit sketch.extents)
  sketch
}

// Returns a vast volume with few extents, many of which are piled on the same blocks. A run list
// gets past a pile sooner than the plan could foresee.
pub fn piled_sketch(seed: u32) -> Sketch {
  var rng = random.new(seed)
  var sketch = Sketch { blocks: 1 << 48, files: [File { kind: :folder, links: 0 }] }
  for sixteenth in 0..16 {
    pile = Extent { owner: 0, start: sixteenth << 44, length: 1 + rng.below(3) }
    if rng.chance(0.2) { sketch.extents.grow_by(rng.below(25), pile) }
    for _ in 0..rng.below(8) {
      sketch.extents.push(Extent { ..pile, start: pile.start + rng.below(1 << 43) })
    }
  }

  rng.shuffle(edit sketch.extents)
  sketch
}

// Returns folders that are each inside any other, so that most are in or beneath a circle.
pub fn circling_sketch(seed: u32) -> Sketch {
  var rng = random.new(seed)
  var sketch = Sketch { blocks: 1, free: [(0, 1)], files: [File { kind: :folder, links: 0 }] }
  size = 2 + rng.below(70)
  var parents = List.filled_by(size, n => n)
  rng.shuffle(edit parents)
  tails = pick(edit rng, [0.0, 0.3, 1.0])
  for target in 1..size {
    folder = if rng.chance(tails) { rng.below(size) } else { parents[target] }
    sketch.files.push(File {
      kind: if rng.chance(0.02) { :file } else { :folder },
      home: target - 1,
    })

    sketch.entries.push(Entry { folder, name: "n{target}", target })
  }

  sketch
}

// Returns that many folders, numbered `step` apart and in any order, that make one circle or
// many, with or without a long tail. A few may be plain files. Then come files with wrong link
// counts, in one folder or all over.
pub fn ringed_sketch(seed: u32, size: Int, step: Int) -> Sketch {
  var rng = random.new(seed)
  var members = List.filled_by(size, n => 1 + n * step), entries = List<Entry>()
  var files = List.filled(members[size - 1] + 1, File { kind: :unused, links: 0 })
  files[0].kind = :folder
  if rng.chance(0.3) { members.reverse() } else if rng.chance(0.5) { rng.shuffle(edit members) }
  (ring, in_rings) = (pick(edit rng, [2, 40, size]), pick(edit rng, [size, size, size / 2]))
  plain_share = pick(edit rng, [0.0, 0.02, 1.0])
  for place, target in members {
    is_first = place < in_rings and place % ring == 0
    above = if is_first { min(place + ring, in_rings) - 1 } else { place - 1 }
    files[target] = File {
      kind: if rng.chance(plain_share) { :file } else { :folder },
      home: place,
    }

    entries.push(Entry { folder: members[above], name: "d", target })
  }

  holders = members.last_items(pick(edit rng, [1, size]))
  for _ in 0..size / 2 {
    entries.push(Entry { folder: pick(edit rng, holders), name: "f", target: files.size })
    files.push(File { links: 2, home: entries.size - 1 })
  }

  Sketch { blocks: 1, free: [(0, 1)], files, entries }
}

// Returns a sound tree, bushy or deep, with its files and entries in any order. Then some slips may
// be made in it, which leave the link counts right.
pub fn tangled_sketch(seed: u32) -> Sketch {
  var rng = random.new(seed)
  (size, reach) = (pick(edit rng, [2, 6, 30, 90]), pick(edit rng, [1, 3, 1000]))
  var files = List.filled(size, File { kind: :unused, links: 0 }), entries = List<Entry>()
  var numbers = List.filled_by(size - 1, n => n + 1), folders: List<Int> = [0]
  if rng.chance(0.7) { rng.shuffle(edit numbers) }
  files[0].kind = :folder
  for target in numbers {
    kind = pick(edit rng, [volume.FileKind.unused, :file, :file, :folder, :folder, :folder])
    files[target].kind = kind
    if kind == :unused { continue }
    for nth in 0..(if kind == :file { 1 + rng.below(3) } else { 1 }) {
      folder = pick(edit rng, folders.last_items(reach))
      entries.push(Entry { folder, name: "n{target}-{nth}", target })
    }

    if kind == :folder { folders.push(target) }
  }

  slips = if entries.is_empty() { 0 } else { pick(edit rng, [0, 1, 1, 3, 12]) }
  for _ in 0..slips {
    (entry, file) = (rng.below(entries.size), rng.below(size))
    match rng.below(6) {
      0 => entries[entry].folder = file
      1 => entries[entry].target = file
      2 => entries.push(Entry { ..entries[entry], folder: pick(edit rng, folders), name: "again" })
      else => entries[entry].folder = pick(edit rng, folders)
    }
  }

  if rng.chance(0.7) { rng.shuffle(edit entries) }
  for index, entry in entries {
    files[entry.target].links += 1
    files[entry.target].home = index
  }

  for _ in 0..rng.below(slips / 2 + 1) { files[rng.below(size)].home = rng.below(entries.size + 3) }
  Sketch { blocks: 1, free: [(0, 1)], files, entries }
}

fn pick<T: Copy>(edit rng: random.Rng, choices: [T]) -> T { choices[rng.below(choices.size)] }

fn clustered(edit rng: random.Rng, limit: Int) -> List<Int> {
  var numbers = List<Int>()
  for _ in 0..rng.below(5) {
    width = min(pick(edit rng, [1, 10, 300, 20_000, limit]), limit)
    start = pick(edit rng, [0, rng.below(limit - width + 1), limit - width])
    for _ in 0..rng.below(pick(edit rng, [5, 40])) { numbers.push(start + rng.below(width)) }
  }

  rng.shuffle(edit numbers)
  numbers
}
