import ./survey { Subject }

fn survey_of(subject: Subject, total: Size, regions: Size, numbers: [Int]) -> Survey {
  var survey = Survey(subject, total, regions)
  for number in numbers {
    survey.add_each((u64(number) << subject.low_bits).le_bytes())
  }

  survey
}

fn one_shelf(words: Int) -> Room { Room { shelf_words: words, windows: 300 } }

// Four regions of 4,096 blocks: one that's dense, one that's empty, one that's sparse, and one
// that's dense in just a part.
fn mixed_survey() -> Survey {
  dense = List.filled_by(1024, i => 4 * i)
  sparse = List.filled_by(10, i => 8192 + 400 * i)
  cluster = List.filled_by(128, i => 14_000 + i)
  survey_of(:blocks, 16_384, 4, dense + sparse + cluster)
}

test "windows of different kinds share a pass" {
  expect outline(mixed_survey(), one_shelf(1000)) == Outline {
    passes: 1,
    run_lists: 1,
    bitmaps: 2,
    empty: 1,
    words: 131 + 14 + 8,
    most_windows: 4,
  }
}

test "a pass is filled with a piece of a region that doesn't fit" {
  survey = mixed_survey()
  var planner = Planner(survey, one_shelf(80))
  expect planner.plan_pass()
  expect planner.windows.map(window => window.numbers) == [Span { start: 0, end: 77 * 32 }]
  expect planner.plan_pass()
  expect planner.windows.map(window => window.numbers.end) == [4096, 8192, 12_288, 16_384]
  expect not planner.plan_pass()
}

test "a region is split between shelves, but a run list that doesn't fit takes the next one" {
  survey = mixed_survey()
  var planner = Planner(survey, Room { shelves: 3, shelf_words: 70, windows: 9 })
  expect planner.plan_pass()
  expect planner.windows.map(window => (window.shelf, window.numbers.end))
    == [(0, 67 * 32), (1, 4096), (1, 8192), (2, 12_288), (2, 16_384)]
}

test "a vast and sparse region takes passes for its references, and not for its size" {
  survey = survey_of(:blocks, 1 << 48, 1, List.filled_by(100, i => i << 40))
  expect outline(survey, one_shelf(run_list.header_words + 25)).passes == 4
}

test "the windows follow each other from the first number to the last" (
  subject: Subject,
  numbers: List<u16>,
  regions: u8,
  spare_words: u8,
  shelves: u8,
  windows: u8,
) {
  survey = survey_of(subject, 65_539, Int(regions) + 1, numbers.map(number => Int(number)))
  room = Room {
    shelves: 1 + shelves % 8,
    shelf_words: min_table_words + spare_words,
    windows: 1 + Int(windows),
  }

  var planner = Planner(survey, room), end = 0
  while planner.plan_pass() {
    for window in planner.windows {
      expect window.numbers.start == end
      end = window.numbers.end
    }
  }

  expect end == 65_539
}
