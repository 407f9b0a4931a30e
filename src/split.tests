const granite = 0
const fault = 1

fn span(from: Millimetres, to: Millimetres) -> Span { Span { from, to } }

fn interval(domain: DomainId, from: Millimetres, to: Millimetres) -> Interval {
  Interval { span: span(from, to), domain }
}

// Splits a run from 1000 to 2000, and returns each part's domain, length and sound pieces.
fn parts_of(
  take pieces: List<Span>,
  intervals: Intervals,
  range: DepthRange = DepthRange {},
) -> List<(Int, Int, Int)> {
  run = Run { span: span(1000, 2000), pieces, unmarked_pieces: [] }
  run.split(intervals, range)
    .map((domain, part) => (Int(domain), Int(part.length), Int(part.sound_pieces)))
}

fn boundary_at(depth: Millimetres) -> Intervals {
  [interval(granite, 0, depth), interval(fault, depth, 9000)]
}

test "a piece goes whole to the domain that holds its midpoint" {
  expect parts_of([span(1340, 1450)], boundary_at(1400)) == [(granite, 400, 110), (fault, 600, 0)]
  expect parts_of([span(1350, 1460)], boundary_at(1400)) == [(granite, 400, 0), (fault, 600, 110)]
}

test "a midpoint on the boundary goes below it, and one half a millimetre higher goes above" {
  expect parts_of([span(1350, 1450)], boundary_at(1400)) == [(granite, 400, 0), (fault, 600, 100)]
  expect parts_of([span(1349, 1450)], boundary_at(1400)) == [(granite, 400, 101), (fault, 600, 0)]
}

test "a boundary at the end of a run doesn't split it" {
  expect parts_of([], boundary_at(1000)) == [(fault, 1000, 0)]
  expect parts_of([], boundary_at(2000)) == [(granite, 1000, 0)]
}

test "the rock on both sides of a thin fault is one part" {
  intervals: Intervals = [
    interval(granite, 0, 1400),
    interval(fault, 1400, 1450),
    interval(granite, 1450, 9000),
  ]

  expect parts_of([span(1000, 1300), span(1500, 1700)], intervals)
    == [(granite, 950, 500), (fault, 50, 0)]
}

test "core in no domain is refused, wherever it is in the run" {
  expect parts_of([], []) fails Gap { span: Span { from: 1000, to: 2000 } }
  expect parts_of([], [interval(granite, 1001, 9000)]) fails Gap {
    span: Span { from: 1000, to: 1001 },
  }

  expect parts_of([], [interval(granite, 0, 1999)]) fails Gap {
    span: Span { from: 1999, to: 2000 },
  }

  expect parts_of([], [interval(granite, 0, 1400), interval(fault, 1401, 9000)]) fails Gap {
    span: Span { from: 1400, to: 1401 },
  }
}

test "a gap between domains is fine where there's no core" {
  expect parts_of([], [interval(granite, 0, 500), interval(fault, 1000, 2000)])
    == [(fault, 1000, 0)]
}

fn between(from: Millimetres, to: Millimetres) -> DepthRange { DepthRange { from, to } }

test "a run gives just what's in the range, and nothing if it only touches it" {
  expect parts_of([], boundary_at(1400), between(1399, 1700)) == [(granite, 1, 0), (fault, 300, 0)]
  expect parts_of([], boundary_at(1400), between(1400, 9000)) == [(fault, 600, 0)]
  expect parts_of([], boundary_at(1400), between(0, 1400)) == [(granite, 400, 0)]
  expect parts_of([], boundary_at(1400), each(between(0, 1000), between(2000, 9000))) == []
}

test "core in no domain is refused outside the range too" {
  intervals: Intervals = [interval(granite, 0, 1400), interval(fault, 1401, 9000)]
  range = each(between(0, 10), between(0, 1400), between(1401, 9000), between(5000, 9000))
  expect parts_of([], intervals, range) fails Gap { span: Span { from: 1400, to: 1401 } }
}
