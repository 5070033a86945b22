import io
import system { FakeDisk }
import ./buffers { Buffers, Pool }
import ./plan { Room }
import ./run_list
import ./sketch { Extent, Sketch, healthy }
import ./survey { take_survey }
import ./volume { extent_word }

with Fs, Disk, FileInfo, FileControl = FakeDisk.new(), Buffers = Pool(2, 64, 32)

fn with_extents_at(starts: [Int]) -> Sketch {
  extents = starts.map(start => Extent { owner: 2, start, length: 1 })
  Sketch { ..healthy(), blocks: 1 << 20, extents }
}

test "an open window ends where its run list fills up" {
  volume = with_extents_at([90_000, 500, 70_000, 500, 500, 30_000, 500]).open()
  var memory = [List.filled(run_list.header_words + 2, u64(0))], ends = List<Int>()
  survey = take_survey(Crew(volume, 1), :blocks, 1, 4)
  var planner = Planner(survey, Room { shelf_words: memory[0].size, windows: 4 })
  crew = Crew(volume, each(1, 2))
  while planner.plan_pass() {
    fill_tables(crew, survey, edit planner, edit memory, 32)
    ends.push(planner.next)
  }

  expect ends == [500, 70_000, 1 << 20]
}

test "a reference that has moved since the survey is noticed" {
  volume = with_extents_at([10, 20, 300_000, 400_000]).open()
  var memory = [List.filled(100, u64(0))]
  survey = take_survey(Crew(volume, 1), :blocks, 4, 4)

  // It moves outside a bitmap, into a run list that's full, or into an empty window.
  start = each(32, 350_000, 900_000)
  moved = extent_word(Span { start, end: start + 1 })
  io.open_to_write("test.vol").write_at(volume.counts.place(:extents).start, moved.le_bytes())

  var planner = Planner(survey, Room { shelf_words: memory[0].size, windows: 4 })
  expect planner.plan_pass()
  expect fill_tables(
    Crew(volume, each(1, 2)),
    survey,
    edit planner,
    edit memory,
    64,
  ) fails io.Error { reason: :changed, .. }
}

test "a reference that has moved is noticed among many that are added together" {
  volume = Sketch { ..with_extents_at(List.filled_by(200, i => 599 + i)), blocks: 799 }.open()
  var memory = [List.filled(100, u64(0))]
  survey = take_survey(Crew(volume, 1), :blocks, 1, 1)

  // It moves to before its bitmap, or grows past the volume's last block.
  moved = extent_word(each(Span { start: 500, end: 501 }, Span { start: 797, end: 800 }))
  at = volume.counts.place(:extents).start + 8 * each(0, 63, 130, 199)
  io.open_to_write("test.vol").write_at(at, moved.le_bytes())

  var planner = Planner(survey, Room { shelf_words: memory[0].size, windows: 4 })
  expect planner.plan_pass() and planner.windows[0].kind == :bitmaps(0)
  with Buffers = Pool(1, 4096, 32) {
    expect fill_tables(Crew(volume, 1), survey, edit planner, edit memory, 64) fails io.Error {
      reason: :changed,
      ..,
    }
  }
}
