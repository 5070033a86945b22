// Where there's no room to remember something of every file, it's kept for a sample: one file in
// each run of `spacing` numbers. That's scattered, since folders may be numbered at even steps.

import ./scatter { scattered }

// Returns the number of a file's run, if it's the one that stands for it.
pub inline fn place_in_sample(file: Size, spacing: Size) -> Size? {
  if spacing == 1 { return file }
  run = file / spacing
  if file % spacing == Int(scattered(u64(run))) % spacing { run } else { none }
}

// No file is taken for another.
claim every first: Size, second: Size, spacing: Size {
  if spacing >= 1 and place_in_sample(first, spacing) is some(place) {
    (place_in_sample(second, spacing) == place) == (second == first)
  }
}
