// The numbers from start up to end, but not end itself.
pub data Span { start: Size, end: Size }

pub fn Span.size(self) -> Int { @end - @start }

pub fn Span.has(self, number: Int) -> Bool { @start <= number < @end }
