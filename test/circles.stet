// Checks small volumes that have circles of folders with the built program, in the default
// allowance. Each should take under a second.

import exec
import io

// The circle's members are numbered from 1, `step` apart. Each is in the one before, and the first
// is in the last. The files that follow have wrong link counts. Every name is "d".
data Shape {
  members: Int,
  step: Int = 1,
  is_last_plain: Bool = false,
  files: Int = 0,
  is_spread: Bool = false,  // whether the files are all round the circle, or in its first member
}

fn Shape.entries(self) -> Int { @members + @files }

fn Shape.target_of(self, entry: Int) -> Int {
  if entry < @members { 1 + entry * @step } else { @target_of(@members - 1) + 1 + entry - @members }
}

fn Shape.folder_of(self, entry: Int) -> Int {
  if entry < @members { return @target_of((entry + @members - 1) % @members) }
  if @is_spread { @target_of(entry * 7919 % @members) } else { 1 }
}

fn Shape.save(self, path: Path) {
  var records = List.filled(@target_of(@entries() - 1) + 1, [0, 0])
  records[0] = [2 << 32, 0]
  for entry in 0..@entries() {
    is_folder = entry < @members - Int(@is_last_plain)
    links = if entry < @members { 1 } else { 2 }
    records[@target_of(entry)] = [((1 + Int(is_folder)) << 32) + links, entry]
  }

  // The counts, and one free run.
  var words: List<Int> = [1, records.size, 1, 0, @entries(), 1, 0, 1]
  for record in records { words.extend(record) }
  for entry in 0..@entries() { words.push(@target_of(entry)) }
  for entry in 0..@entries() { words.extend([@folder_of(entry), 1]) }
  io.save_with(path, durable: false, add => {
    add("VOLUME1\n")
    for word in words { add(u64(word).le_bytes()) }
    add("d")
  })
}

fn Shape.path_of(self, entry: Int) -> Text { "<file {@folder_of(entry)}>/d" }

// The report with --tree. A plain member holds no files.
fn Shape.report(self) -> Text {
  var report = ""
  for entry in @members..@entries() {
    report.add("file {@target_of(entry)}: link count 2, but 1 name\n  {@path_of(entry)}\n")
  }

  report.add(
    if @is_last_plain {
      "file {@target_of(@members - 1)}: not a folder, but holds 1 name\n  {@path_of(0)}\n"
    } else {
      "file 1: in a circle of {@members.with_commas()} folders\n"
    }
  )

  for entry in 0..@entries() {
    report.add("cut off: file {@target_of(entry)}: {@path_of(entry)}\n")
  }

  "{report}{@entries().with_commas()} files cut off\n{(@files + 1).with_noun("fault", "faults")}\n"
}

const shapes = [
  Shape { members: 20_000, is_last_plain: true },
  Shape { members: 20_000, files: 2000 },
  Shape { members: 20_000, files: 2000, is_spread: true },
  Shape { members: 200, step: 8191, files: 100_000 },
  Shape { members: 200, step: 8191, files: 100_000, is_spread: true },
  Shape { members: 200_000, is_last_plain: true },
  Shape { members: 200_000, step: 7, files: 100_000, is_spread: true },
]

fn main() -> u8 {
  program = Env.get("PROGRAM") else return io.report(2, "PROGRAM isn't set")
  for number, shape in shapes {
    shape.save("circle.vol")
    ended = exec.run("{program} check circle.vol --tree", timeout: 20s)
    if ended.unchecked_output != shape.report().bytes {
      return io.report(1, "shape {number} has the wrong report")
    }
  }

  io.remove("circle.vol")
  0
}
