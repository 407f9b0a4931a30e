// A stretch of a hole, such as a run, a piece or a domain's interval.
import ./totals { Millimetres }

// It holds the depth `from`, but not `to`, so spans that meet share nothing.
pub data Span { from: Millimetres, to: Millimetres } where from < to

pub Span is Shown {
  fn text(self) -> Text { "{@from}-{@to}" }
}

pub fn Span.length(self) -> Millimetres { @to - @from }

pub fn Span.contains(self, other: Span) -> Bool { @from <= other.from and other.to <= @to }

// A midpoint that's exactly on a boundary belongs to the deeper side.
pub fn Span.has_midpoint_above(self, depth: Millimetres) -> Bool {
  // Rounding half a millimetre down never takes the midpoint across a boundary.
  claim result == (@from + @to < 2 * depth)

  @from + @length() / 2 < depth
}

// The claims' terms follow.

// Each one ends before the next starts, or just where it does.
pub spec fn are_in_order(spans: [Span]) -> Bool {
  every i in 1..spans.size { spans[i - 1].to <= spans[i].from }
}

// No two of them share a millimetre, whatever order they're in.
pub spec fn are_apart(spans: [Span]) -> Bool {
  every i in 0..spans.size {
    every j in 0..i { spans[i].to <= spans[j].from or spans[j].to <= spans[i].from }
  }
}
