import sim
import system { FakeDisk }
import ./sketch { File, Sketch }

with Fs, Disk, FileInfo, FileControl = FakeDisk.new()

fn volume_of(files: Int) -> Volume {
  Sketch { blocks: 1, files: List.filled(files, File { kind: :folder }) }.open()
}

test "a memo takes no more room than it's given, and none as it learns" {
  opened = volume_of(1000)
  var memo = Memo(opened, 0)
  reading = sim.bytes_allocated(() => { memo = Memo(opened, 0) })
  expect sim.bytes_allocated(() => { memo = Memo(opened, 1024) }) == reading + 1024
  expect sim.bytes_allocated(() => memo.make_room_for_marks()) == 0
  expect sim.bytes_allocated(() => memo.mark_circling(7)) == 0
}

test "a memo only knows what it was told, since homes and marks keep apart" (
  bytes: u8,
  told: List<(u16, Bool)>,
) {
  files = each(3, 200, 3000)
  opened = volume_of(files)
  var memo = Memo(opened, Int(bytes)), marked = Set<Int>()
  label = Label { folder: 1, name: Span { start: 255, end: 510 } }
  for (number, is_circling) in told {
    folder = Int(number) % files
    if is_circling {
      memo.make_room_for_marks()
      memo.mark_circling(folder)
      marked.add(folder)
    } else {
      memo.learn_home(homes.home_from(folder, label, true) else panic("the numbers are small"))
    }
  }

  for folder in 0..files {
    expect memo.is_circling(folder) == (memo.can_mark(folder) and marked.has(folder))
    expect (memo.recall_home(folder) else label) == label
  }
}
