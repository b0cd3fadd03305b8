// Places on a chromosome. As in GFF, bases count from 1, and a span includes both of its ends.

const max_position = 1_000_000_000_000  // Far more than the longest chromosome that's known.

pub type Position = Int where 1 <= it <= max_position

pub data Span { low: Position, high: Position } where low <= high

// A gene on the forward strand is transcribed toward higher positions.
pub table Strand | sign: Str {
  forward        | "+"
  backward       | "-"
}

// The span with these two ends, in either order.
pub fn Span.between(one: Position, other: Position) -> Span {
  Span { low: min(one, other), high: max(one, other) }
}

pub fn Span.has(self, position: Position) -> Bool { @low <= position <= @high }

// The number of bases that are in both spans.
pub fn Span.overlap(self, other: Span) -> Int {
  max(min(@high, other.high) - max(@low, other.low) + 1, 0)
}
