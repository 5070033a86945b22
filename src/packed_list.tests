import random

test "references come back in order, with all 32 bits in use" (seed: u32, size: u8) {
  var rng = random.new(seed)
  layout = Layout { start: 1 << 40, length_bits: u8(seed % 17) }
  added = List.filled_by(2 * Int(size), _ => {
    start = layout.start + rng.below(1 << (entry_bits - layout.length_bits))
    Span { start, end: start + 1 + rng.below(1 << layout.length_bits) }
  })

  var table = List.filled(words_for(added.size), u64(0))
  for span in added { expect layout.add(edit table, span) }
  var scratch = List.filled(added.size * sorting_bytes_per_entry, u8(0))
  layout.finish(edit table, edit scratch)
  found = List.filled_by(count(table), position => layout.get(table, position))
  expect found.is_sorted_by(span => span.start)
  expect found.sorted_by(span => (span.start, span.end))
    == added.sorted_by(span => (span.start, span.end))
}

test "a reference that's too long, or one too many, is refused" {
  layout = Layout { start: 0, length_bits: 2 }
  var table = List.filled(words_for(2), u64(0))
  expect not layout.add(edit table, Span { start: 0, end: 5 })
  for _ in 0..2 { expect layout.add(edit table, Span { start: 0, end: 4 }) }
  expect not layout.add(edit table, Span { start: 0, end: 4 })
}
