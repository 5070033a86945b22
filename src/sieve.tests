import random
import ./fault { Fault }

test "every extent that meets a fault gets through, and most others don't" (seed: u32) {
  var rng = random.new(seed), survey = Survey(:blocks, 1 << 24, 1 + rng.below(300))
  longest = [1, 5, 1000, 65_536][seed % 4]
  extents = List.filled_by(64, _ => {
    start = rng.below(survey.total - longest)
    Span { start, end: start + 1 + rng.below(longest) }
  })

  var references = List<u8>()
  references.put_le64s(extents, volume.extent_word)
  survey.add_each(references)

  // The faults touch one extent's first block, and another's last.
  faulty =
    [extents[0].start, extents[63].end - 1].sorted().map(start => Span { start, end: start + 1 })
  sieve = Sieve(survey, faulty.map(blocks => Fault.blocks(:marked_free, blocks).packed()), 4096)
  chosen = u64.max_value() ^ each(u64(0), 0xff00)
  passed = sieve.sift(references, chosen)
  expect passed & ~chosen == 0 and passed.count_ones() < 16
  for k, extent in extents {
    if (chosen >> k) & 1 == 1 and faulty.any(blocks => blocks.meets(extent)) {
      expect (passed >> k) & 1 == 1
    }
  }
}
