import sim

test "a home takes no more room than is counted for it" {
  var homes = List<Home>()
  expect sim.bytes_allocated(() => homes.reserve_exact(64)) == 64 * home_bytes
}
