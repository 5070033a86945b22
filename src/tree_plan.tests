fn counts_of(files: volume.FileCount, entries: volume.RecordCount) -> Counts {
  Counts { blocks: 1, files, free_runs: 0, extents: 0, entries, name_bytes: 0 }
}

test "the least room will do for the largest volume, and the most isn't all taken by a small one" {
  expect TreePlan(counts_of(1 << 40, 1 << 40), 1, min_table_words).words() <= min_table_words
  roomy = TreePlan(counts_of(1000, 1000), 10, Int.max_value() / 8)
  expect roomy.words() < 1000 and roomy.passes() == 2 and roomy.spacing == 1
}

test "in 64M, an archive of 20 million files takes few passes, and has every standing remembered" {
  plan = TreePlan(counts_of(29_687_500, 22_900_000), 4096, budget.divide(64 << 20).table_words)
  expect plan.passes() == 4 and plan.spacing == 1
}
