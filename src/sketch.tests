// Small volumes for tests, which are described in full and then written out. The encoder follows
// the description at the top of volume.stet, and shares no code with the reader.

import io
import ./volume { FileKind, Volume }

pub data File { kind: FileKind = :file, links: Int = 1, home: Int = 0 }
pub data Extent { owner: Int, start: Int, length: Int }
pub data Entry { folder: Int, name: Text, target: Int }

pub data Sketch {
  blocks: Int,
  free: List<(Int, Int)> = [],
  files: List<File>,
  extents: List<Extent> = [],
  entries: List<Entry> = [],
}

pub fn Sketch.image(self) -> List<u8> {
  var words = List<u64>(), names = List<u8>()
  for (start, end) in @free { words.extend([u64(start), u64(end)]) }
  for file in @files {
    words.extend([u64((Int(file.kind) << 32) + file.links), u64(file.home)])
  }

  for extent in @extents {
    words.push((u64(extent.start) << 16) + u64(extent.length - 1))
  }

  for extent in @extents { words.push(u64(extent.owner)) }
  for entry in @entries { words.push(u64(entry.target)) }
  for entry in @entries {
    words.extend([u64(entry.folder), u64(names.size * 256 + entry.name.size)])
    names.extend(entry.name)
  }

  var image = copy "VOLUME1\n".bytes
  for count in [@blocks, @files.size, @free.size, @extents.size, @entries.size, names.size] {
    image.put_le64(u64(count))
  }

  for word in words { image.put_le64(word) }
  image + names
}

pub fn open_image(image: [u8]) -> Volume {
  io.save("test.vol", image, durable: false)
  volume.open("test.vol")
}

pub fn Sketch.open(self) -> Volume { open_image(@image()) }

// A volume with no faults: /m31/a.fits, which is also /latest, and /m31/b.fits.
pub fn healthy() -> Sketch {
  Sketch {
    blocks: 100,
    free: [(30, 40), (45, 100)],
    files: [
      File { kind: :folder, links: 0 },
      File { kind: :folder, home: 0 },
      File { links: 2, home: 1 },
      File { home: 2 },
      File { kind: :unused, links: 0 },
    ],
    extents: [
      Extent { owner: 2, start: 10, length: 20 },
      Extent { owner: 3, start: 40, length: 5 },
      Extent { owner: 3, start: 0, length: 10 },
    ],
    entries: [
      Entry { folder: 0, name: "m31", target: 1 },
      Entry { folder: 1, name: "a.fits", target: 2 },
      Entry { folder: 1, name: "b.fits", target: 3 },
      Entry { folder: 0, name: "latest", target: 2 },
    ],
  }
}

// The same, but the survey refuses it, since the target of entry 3 is impossible.
pub fn damaged() -> Sketch {
  var sketch = healthy()
  sketch.entries[3].target = 99
  sketch
}

// Makes a volume from each file's kind, link count and home, and each entry's folder, name and
// target.
pub fn tree_sketch(files: [(FileKind, Int, Int)], entries: [(Int, Str, Int)]) -> Sketch {
  Sketch {
    blocks: 8,
    free: [(0, 8)],
    files: files.map(((kind, links, home)) => File { kind, links, home }),
    entries: entries.map(((folder, name, target)) => Entry { folder, name, target }),
  }
}

// A tree with no faults, whose folders aren't numbered from the top down.
pub fn sound_tree() -> Sketch {
  tree_sketch(
    [(:folder, 0, 0), (:folder, 1, 2), (:file, 2, 3), (:unused, 1, 0), (:folder, 1, 1)],
    [(0, "best.fits", 2), (0, "sky", 4), (4, "night", 1), (1, "a.fits", 2)],
  )
}

// Folders 2 and 3 are in each other, and folder 5 is in itself.
pub fn two_circles() -> Sketch {
  tree_sketch(
    [
      (:folder, 0, 0),
      (:folder, 1, 0),
      (:folder, 1, 1),
      (:folder, 1, 2),
      (:file, 1, 3),
      (:folder, 1, 4),
      (:file, 1, 5),
    ],
    [(3, "sub", 1), (3, "x", 2), (2, "y", 3), (1, "a.fits", 4), (5, "self", 5), (0, "ok.fits", 6)],
  )
}

// Returns a chain of folders, whose lowest few hold files with wrong link counts. The first folder
// is in `top`, which makes a circle unless it's the root.
pub fn chain_sketch(depth: Int, top: Int, files: Int, lowest: Int = 1) -> Sketch {
  var sketch = Sketch { blocks: 1, free: [(0, 1)], files: [File { kind: :folder, links: 0 }] }
  for home in 0..depth {
    sketch.files.push(File { kind: :folder, home })
    sketch.entries.push(Entry {
      folder: if home == 0 { top } else { home },
      name: "d",
      target: home + 1,
    })
  }

  for home in depth..depth + files {
    sketch.files.push(File { links: 2, home })
    sketch.entries.push(Entry { folder: depth - home % lowest, name: "f", target: home + 1 })
  }

  sketch
}
