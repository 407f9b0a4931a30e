// A stretch of a hole, such as a run, a piece or a domain's interval.
import ./totals { Millimetres }

// It holds the depth `from`, but not `to`, so spans that meet share nothing.
pub data Span { from: Millimetres, to: Millimetres } where from < to

pub Span is Shown {
  fn text(self) -> Text { "{@from}-{@to}" }
}

pub fn Span.length(self) -> Millimetres { @to - @from }

pub fn Span.overlaps(self, other: Span) -> Bool { @from < other.to and other.from < @to }

pub fn Span.contains(self, other: Span) -> Bool { @from <= other.from and other.to <= @to }

// A midpoint that's exactly on a boundary belongs to the deeper side.
pub fn Span.holds_midpoint_of(self, piece: Span) -> Bool {
  // Rounding half a millimetre down never takes the midpoint across a boundary.
  claim result == (2 * @from <= piece.from + piece.to < 2 * @to)

  @from <= piece.from + piece.length() / 2 < @to
}
