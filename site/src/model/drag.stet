// What a drag along one axis does to its brush, in bins.
import ./span { Span }

// A drag either draws a new brush from where it began, or slides the one that it took hold of.
pub data Drag { from: Size, held: Span? = none }

// The brush when the pointer is on the bin `at`, of `count`.
pub fn Drag.brush(self, at: Size, count: Size) -> Span {
  require @from < count, at < count
  require if @held is some(bins) { 0 <= bins.low and bins.high < count }
  claim 0 <= result.low and result.high < count
  claim if @held is some(bins) { result.size() == bins.size() } else { result.has(at) }

  bins = @held else return Span.between(@from, at)
  shift = (at - @from).clamp(-bins.low, count - 1 - bins.high)
  Span { low: bins.low + shift, high: bins.high + shift }
}

expect Drag { from: 7 }.brush(2, 10) == Span.between(2, 7)
expect Drag { from: 4, held: Span.between(3, 5) }.brush(6, 10) == Span.between(5, 7)
expect Drag { from: 4, held: Span.between(3, 5) }.brush(9, 10) == Span.between(7, 9)
expect Drag { from: 4, held: Span.between(3, 5) }.brush(0, 10) == Span.between(0, 2)
