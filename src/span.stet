// A stretch of a hole, such as a run, a piece or a domain's interval.
import ./mistake { Mistake }
import ./names { Name }
import ./totals { Millimetres }

// It holds the depth `from`, but not `to`, so spans that meet share nothing.
pub data Span { from: Millimetres, to: Millimetres } where from < to

pub Span is Shown {
  fn text(self) -> Text { "{@from}-{@to}" }
}

pub fn Span.length(self) -> Millimetres { @to - @from }

pub fn Span.contains(self, other: Span) -> Bool { @from <= other.from and other.to <= @to }

// A midpoint that's exactly on a boundary belongs to the deeper side.
pub fn Span.has_midpoint_above(self, depth: Millimetres) -> Bool {
  // Rounding half a millimetre down never takes the midpoint across a boundary.
  claim result == (@from + @to < 2 * depth)

  @from + @length() / 2 < depth
}

// `what` names the span in a message, as in "run".
pub fn span_of(what: Str, from: Millimetres, to: Millimetres) -> Span {
  if from >= to {
    fail Mistake { message: "{what} {from}-{to} doesn't end below its start" }
  }

  Span { from, to }
}

// Sorts one hole's items from the top down, and refuses two that overlap. `what` is their plural.
pub fn put_in_order<T>(hole: Name, what: Str, edit items: [T], span: fn(T) -> Span) {
  claim is_permutation(items, old items)
  claim succeeds == are_apart((old items).map(span))
  claim if succeeds { are_in_order(items.map(span)) }

  items.sort_by(item => (span(item).from, span(item).to))
  for at in 1..items.size {
    upper = span(items[at - 1])
    lower = span(items[at])
    if lower.from < upper.to {
      fail Mistake { message: "hole {hole}: {what} {upper} and {lower} overlap" }
    }
  }
}

// The depths that are graded, which are the same in every hole. Like a span, it holds `from` but
// not `to`. No span holds the default `to`, so by default the range takes in all the core.
pub data DepthRange { from: Millimetres = 0, to: Millimetres = Int.max_value() }

// Returns none if the span has no millimetre in the range.
pub fn Span.trimmed_to(self, range: DepthRange) -> Span? {
  from = max(@from, range.from)
  to = min(@to, range.to)
  if from < to { Span { from, to } } else { none }
}

// The claims' terms follow.

pub spec fn length_in_range(span: Span, range: DepthRange) -> Int {
  max(min(span.to, range.to) - max(span.from, range.from), 0)
}

pub spec fn total_length(spans: [Span]) -> Int { spans.sum(span => span.to - span.from) }

pub spec fn are_inside(spans: [Span], range: DepthRange) -> Bool {
  every span in spans { range.from <= span.from and span.to <= range.to }
}

// Each one ends before the next starts, or just where it does.
pub spec fn are_in_order(spans: [Span]) -> Bool {
  every i in 1..spans.size { spans[i - 1].to <= spans[i].from }
}

// No two of them share a millimetre, whatever order they're in.
pub spec fn are_apart(spans: [Span]) -> Bool {
  every i in 0..spans.size {
    every j in 0..i { spans[i].to <= spans[j].from or spans[j].to <= spans[i].from }
  }
}
