// A range of whole numbers that includes both of its ends.
pub data Span { low: Int, high: Int } where low <= high

pub fn Span.between(a: Int, b: Int) -> Span { Span { low: min(a, b), high: max(a, b) } }

pub fn Span.around(values: [Int]) -> Span? { Span.between(try values.min(), try values.max()) }

pub fn Span.has(self, value: Int) -> Bool { @low <= value <= @high }

pub fn Span.size(self) -> Int { @high - @low + 1 }

pub fn Span.widened(self, by: Size) -> Span { Span { low: @low - by, high: @high + by } }

expect Span.around([4, -2, 9]) == Span { low: -2, high: 9 } and Span.around([]) is none
