import random
import system { FakeDisk }
import ./sketch { Entry, File, Sketch, healthy }

with Fs, Disk, FileInfo, FileControl = FakeDisk.new()

// Returns a file's path, and expects it to be the same once a memo has learned from finding it.
fn path_of(sketch: Sketch, file: Int) -> Text {
  volume = sketch.open()
  var memo = Memo(volume, each(0, 32, 4096)), paths = List<Text>()
  for _ in 0..2 {
    var path = List<u8>(), learned = List<Lesson>()
    Finder { volume, memo }.print_file_path(
      file,
      bytes => path.extend(bytes),
      lesson => learned.push(lesson),
    )
    paths.push(path.utf8_lossy())
    for lesson in learned { teach(edit memo, volume, lesson) }
  }

  expect paths[0] == paths[1]
  paths[0]
}

// Folder n is named "dn", and is in folder n - 1.
fn nested(depth: Int) -> Sketch {
  Sketch {
    blocks: 1,
    files: List.filled_by(depth + 1, n => File { kind: :folder, home: max(n - 1, 0) }),
    entries: List.filled_by(depth, n => Entry { folder: n, name: "d{n + 1}", target: n + 1 }),
  }
}

test path_of {
  healthy(), 0 => "/"
  healthy(), 1 => "/m31"
  healthy(), 2 => "/m31/a.fits"
  healthy(), 4 => "<file 4>"
}

test "a path of any depth is printed in full" {
  depth = each(1, 16, 17, 33, 63, 64, 65, 200)
  expect path_of(nested(depth), depth) == List.filled_by(depth, n => "/d{n + 1}").join("")
}

test "a path begins where the way up is broken" {
  var sketch = nested(4)
  sketch.files[2].home = each(0, 4, 1 << 62)
  expect path_of(sketch, 4) == "<file 2>/d3/d4"
}

test "folders that go round in a circle don't hang the check" {
  var sketch = nested(20)
  sketch.entries[2].folder = each(3..=20)
  expect path_of(sketch, 20) == "<file 19>/d20"
}

// Reads a printed name as a script that restores from the report would.
fn unescaped(name: Str) -> List<u8> {
  pieces = name.split('\\').list()
  var bytes = copy pieces[0].bytes
  for piece in pieces[1..] {
    bytes.push(u8(piece[1..3].parse_digits(16) else panic("an escape has two digits")))
    bytes.extend(piece[3..])
  }

  bytes
}

test "a printed path goes down one folder for each name, and gives the names back" (
  seed: u32,
  more_depth: u8,
) {
  var rng = random.new(seed), sketch = nested(1 + more_depth % 100)
  pieces = [".", ".", ".", "/", "\\", "x2e", "\n", "\0", " ", "é"]
  for edit entry in sketch.entries {
    entry.name = List.filled_by(1 + rng.below(3), _ => pieces[rng.below(pieces.size)]).join("")
  }

  path = path_of(sketch, sketch.entries.size)
  names = path[1..].split('/').list()
  expect not names.any(name => name is "" | "." | "..")
  expect names.map(name => unescaped(name)) == sketch.entries.map(entry => copy entry.name.bytes)
}

test escaped {
  "Méthone 7.fits"       => "Méthone 7.fits"
  "a/b\\c"               => `a\x2fb\x5cc`
  "a\nblock 1: leaked\t" => `a\x0ablock 1: leaked\x09`
  [27, 127, 255, 0]      => `\x1b\x7f\xff\x00`
}

test "a name that needs no escapes is printed as it would be with them" {
  name = [u8(each(0..256)), 'a']
  var printed = List<u8>()
  print_escaped(name, bytes => printed.extend(bytes))
  expect printed.utf8_lossy() == "/{escaped(name)}"
}
