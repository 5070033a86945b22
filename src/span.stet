// The numbers from start up to end, but not end itself.
pub data Span { start: Size, end: Size }

pub fn Span.size(self) -> Int { @end - @start }

pub fn Span.has(self, number: Int) -> Bool { @start <= number < @end }

pub fn Span.meets(self, other: Span) -> Bool { max(@start, other.start) < min(@end, other.end) }

// Returns the numbers that are in both spans, which may be none.
pub fn Span.overlap(self, other: Span) -> Span {
  start = max(@start, other.start)
  Span { start, end: max(start, min(@end, other.end)) }
}
