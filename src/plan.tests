import ./survey { Subject }

fn survey_of(subject: Subject, total: Size, regions: Size, numbers: [Int]) -> Survey {
  var survey = Survey(subject, total, regions)
  for number in numbers {
    survey.add_each((u64(number) << subject.low_bits).le_bytes())
  }

  survey
}

fn one_shelf(words: Int) -> Room { Room { shelf_words: words, windows: 300 } }

// Four regions of 4,096 blocks: one that's dense, one that's empty, one that's sparse, and one
// that's dense in just a part.
fn mixed_survey() -> Survey {
  dense = List.filled_by(1024, i => 4 * i)
  sparse = List.filled_by(10, i => 8192 + 400 * i)
  cluster = List.filled_by(128, i => 14_000 + i)
  survey_of(:blocks, 16_384, 4, dense + sparse + cluster)
}

test "windows of different kinds share a pass" {
  expect outline(mixed_survey(), one_shelf(1000)) == Outline {
    passes: 1,
    run_lists: 1,
    bitmaps: 2,
    empty: 1,
    words: 131 + 14 + 8,
    most_windows: 4,
  }
}

test "a pass is filled with a piece of a region that doesn't fit" {
  survey = mixed_survey()
  var planner = Planner(survey, one_shelf(80))
  expect planner.plan_pass()
  expect planner.windows.map(window => window.numbers) == [Span { start: 0, end: 77 * 32 }]
  expect planner.plan_pass()
  expect planner.windows.map(window => window.numbers.end) == [4096, 8192, 12_288, 16_384]
  expect not planner.plan_pass()
}

test "a region is split between shelves, but a run list that doesn't fit takes the next one" {
  survey = mixed_survey()
  var planner = Planner(survey, Room { shelves: 3, shelf_words: 70, windows: 9 })
  expect planner.plan_pass()
  expect planner.windows.map(window => (window.shelf, window.numbers.end))
    == [(0, 67 * 32), (1, 4096), (1, 8192), (2, 12_288), (2, 16_384)]
}

test "a vast and sparse region takes passes for its references, and not for its size" {
  survey = survey_of(:blocks, 1 << 48, 1, List.filled_by(100, i => i << 40))
  expect outline(survey, one_shelf(run_list.header_words + 25)).passes == 4
}

test "the windows follow each other from the first number to the last" (
  subject: Subject,
  numbers: List<u16>,
  regions: u8,
  spare_words: u8,
  shelves: u8,
  windows: u8,
) {
  survey = survey_of(subject, 65_539, Int(regions) + 1, numbers.map(number => Int(number)))
  room = Room {
    shelves: 1 + shelves % 8,
    shelf_words: min_table_words + spare_words,
    windows: 1 + Int(windows),
  }

  var planner = Planner(survey, room), end = 0
  while planner.plan_pass() {
    for window in planner.windows {
      expect window.numbers.start == end
      end = window.numbers.end
    }
  }

  expect end == 65_539
}

// Returns how many passes a check would make, with each open window ending where its list fills up.
fn passes_made(survey: Survey, room: Room, sorted_numbers: [Int]) -> Int {
  var planner = Planner(survey, room), passes = 0
  while planner.plan_pass() {
    passes += 1
    last = planner.windows[planner.windows.size - 1]
    if not last.is_open { continue }
    offered = sorted_numbers.filter(number => last.numbers.start < number < last.numbers.end)
    kept = last.table.size() - run_list.header_words
    if offered.size > kept { planner.cut_short(offered[kept - 1]) }
  }

  passes
}

test "a run list that ends its region early doesn't put the later windows out of step" {
  offsets: [List<Int>; 6] = [
    [7, 19, 20],
    [0, 0, 0, 0, 0, 999_999],
    [5, 5, 12],
    [22, 40, 58, 64, 68, 92, 101, 107, 127],
    [],
    [8, 23, 34, 36, 62],
  ]
  var numbers = List<Int>()
  for region, own in offsets { numbers.append(own.map(offset => (region << 20) + offset)) }
  survey = survey_of(:blocks, 6 << 20, 6, numbers)
  room = Room { shelves: 3, shelf_words: 9, windows: 5 }
  expect outline(survey, room).passes == 2
  expect passes_made(survey, room, numbers) == 2
}

test "passes that a run list has made needless are skipped" {
  numbers = List.filled(1000, 0) + [999_999]
  survey = survey_of(:blocks, 1 << 20, 1, numbers)
  expect outline(survey, one_shelf(run_list.header_words + 10)).passes == 101
  expect passes_made(survey, one_shelf(run_list.header_words + 10), numbers) == 1
}
