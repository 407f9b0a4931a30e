// Splits a run among the domains that it touches.
part proofs/split

import ./span { DepthRange, Span, are_inside, length_in_range, total_length }
import ./totals { Column, Millimetres, PieceColumn }

// A domain's position in the project's list of domains.
pub type DomainId = Size

pub data Interval { span: Span, domain: DomainId }

// One hole's intervals, from the top down. There may be gaps, and a domain may come up again.
pub type Intervals = List<Interval>
  where every i in 1..it.size { it[i - 1].span.to <= it[i].span.from }

// They go from the top down, and don't overlap.
pub type Pieces = List<Span> where every i in 1..it.size { it[i - 1].to <= it[i].from }

// `pieces` are those that count, joined and then trimmed to the range of depths. It holds their
// midpoints, but they may reach into other runs. `unmarked_pieces` are those that it would have if
// the logs had no marks.
pub data Run { span: Span, pieces: Pieces, unmarked_pieces: Pieces }
  where every piece in pieces {
    not piece.has_midpoint_above(span.from) and piece.has_midpoint_above(span.to)
  },
    every piece in unmarked_pieces { span.contains(piece) }

// All that one domain has of one run, in the range of depths.
pub data Part {
  length: Millimetres = 0,
  sound_pieces: Millimetres = 0,
  unmarked_pieces: Millimetres = 0,
}

// A stretch of a run that lies in no domain.
pub data Gap { span: Span }

// Returns a part for each domain that has some of the run in the range. The range only limits the
// parts' lengths, since the pieces have been trimmed to it already.
pub fn Run.split(self, intervals: Intervals, range: DepthRange) -> Map<DomainId, Part> {
  proved require @is_trimmed_to(range)

  // No core is lost or counted twice, and nor is a sound piece.
  claim if succeeds {
    result.values().sum(part => part.length) == length_in_range(@span, range)
  }

  claim if succeeds {
    every column: PieceColumn {
      result.values().sum(part => part.amount(column)) == total_length(@pieces_for(column))
    }
  }

  // Each domain gets just what lies in it, and has no part if that's nothing.
  claim if succeeds { has_each_share(result, self, intervals, range) }

  claim if succeeds {
    every domain, part in result {
      part.length > 0 and intervals.any(each => each.domain == domain)
    }
  }

  // A run is refused if some of it is in no domain, even outside the range, and only then.
  claim succeeds == is_covered(@span, intervals)
  claim if fails Gap { span: gap } {
    @span.contains(gap) and every interval in intervals { shared_length(interval.span, gap) == 0 }
  }

  var parts = Map<DomainId, Part>(), reached = @span.from
  first = intervals.partition_point(each => each.span.to <= @span.from)
  for at in first..intervals.size {
    invariant @span.from <= reached <= @span.to
    invariant parts.values().sum(part => part.length)
      == max(min(reached, range.to) - max(@span.from, range.from), 0)
    invariant every column: PieceColumn {
      parts.values().sum(part => part.amount(column))
        == length_by_midpoint(@pieces_for(column), @span.from, reached)
    }

    invariant has_each_share(parts, self, intervals[..at], range)
    invariant every domain, part in parts {
      part.length > 0 and intervals.any(each => each.domain == domain)
    }

    invariant every done in intervals[..at] {
      done.span.to <= reached or done.span.from >= @span.to or reached == @span.to
    }

    invariant every depth in @span.from..reached { is_in_a_domain(depth, intervals) }
    invariant reached == @span.from or (at > 0 and reached <= intervals[at - 1].span.to)

    interval = intervals[at]
    if interval.span.from >= @span.to {
      proof ignores_those_below(self, intervals, at, range)
      break
    }

    if interval.span.from > reached {
      prove not is_in_a_domain(reached, intervals)
      fail Gap { span: Span { from: reached, to: interval.span.from } }
    }

    end = min(interval.span.to, @span.to)
    stretch = Span { from: reached, to: end }
    proof only_the_overlap_counts(self, interval.span, stretch, range)
    if stretch.trimmed_to(range) is some(graded) {
      edit part = parts.get_or_insert(interval.domain, Part {})
      part.length += graded.length()
      part.sound_pieces += add_up_pieces(@pieces, stretch)
      part.unmarked_pieces += add_up_pieces(@unmarked_pieces, stretch)
    }

    reached = end
  }

  prove if reached < @span.to { not is_in_a_domain(reached, intervals) }
  if reached < @span.to { fail Gap { span: Span { from: reached, to: @span.to } } }

  parts
}

// Adds up the pieces whose midpoints are in the stretch. Each goes whole to one side of a boundary,
// since that's not a break in the rock.
fn add_up_pieces(pieces: Pieces, stretch: Span) -> Millimetres {
  claim result == length_by_midpoint(pieces, stretch.from, stretch.to)

  first = pieces.partition_point(piece => piece.has_midpoint_above(stretch.from))
  end = pieces.partition_point(piece => piece.has_midpoint_above(stretch.to))
  inside = pieces[first..end]
  prove length_by_midpoint(pieces[..first], stretch.from, stretch.to) == 0
  prove length_by_midpoint(pieces[end..], stretch.from, stretch.to) == 0
  prove length_by_midpoint(inside, stretch.from, stretch.to) == total_length(inside)
  inside.sum(piece => piece.length())
}

// The claims' terms follow. They're written from the spec, and share nothing with the code above.

spec fn shared_length(a: Span, b: Span) -> Int { max(min(a.to, b.to) - max(a.from, b.from), 0) }

spec fn shared_in_range(a: Span, b: Span, range: DepthRange) -> Int {
  max(min(min(a.to, b.to), range.to) - max(max(a.from, b.from), range.from), 0)
}

// The length of the pieces whose midpoints are at `top` or below it, and above `bottom`.
spec fn length_by_midpoint(pieces: [Span], top: Int, bottom: Int) -> Int {
  pieces.sum(piece => if 2 * top <= piece.from + piece.to < 2 * bottom {
    piece.to - piece.from
  } else {
    0
  })
}

pub spec fn Run.pieces_for(self, column: PieceColumn) -> [Span] {
  if column is :sound_pieces { @pieces } else { @unmarked_pieces }
}

pub spec fn Run.is_trimmed_to(self, range: DepthRange) -> Bool {
  every column: PieceColumn { are_inside(@pieces_for(column), range) }
}

// What one part of a run counts for.
pub spec fn Part.amount(self, column: Column) -> Int {
  match column {
    :sound_pieces => @sound_pieces
    :length => @length
    :runs => 1
    :unmarked_pieces => @unmarked_pieces
  }
}

pub spec fn share(parts: Map<DomainId, Part>, domain: DomainId, column: Column) -> Int {
  if parts.get(domain) is some(part) { part.amount(column) } else { 0 }
}

spec fn has_each_share(
  parts: Map<DomainId, Part>,
  run: Run,
  intervals: [Interval],
  range: DepthRange,
) -> Bool {
  every domain: DomainId, column: Column {
    share(parts, domain, column) == owed_by_run(domain, column, run, intervals, range)
  }
}

// What a run should add to one of a domain's totals.
pub spec fn owed_by_run(
  domain: DomainId,
  column: Column,
  run: Run,
  intervals: [Interval],
  range: DepthRange,
) -> Int {
  length = core_share(domain, run.span, intervals, range)
  match column {
    :length => length
    :runs => if length > 0 { 1 } else { 0 }
    :sound_pieces | :unmarked_pieces => piece_share(domain, run.pieces_for(column), intervals)
  }
}

spec fn is_in_a_domain(depth: Int, intervals: [Interval]) -> Bool {
  intervals.any(each => each.span.from <= depth < each.span.to)
}

pub spec fn is_covered(run: Span, intervals: [Interval]) -> Bool {
  every depth in run.from..run.to { is_in_a_domain(depth, intervals) }
}

// How much of a run lies both in a domain and in the range.
pub spec fn core_share(
  domain: DomainId,
  run: Span,
  intervals: [Interval],
  range: DepthRange,
) -> Int {
  intervals.sum(each => if each.domain == domain {
    shared_in_range(each.span, run, range)
  } else {
    0
  })
}

// The length of the pieces whose midpoints lie in a domain.
pub spec fn piece_share(domain: DomainId, pieces: [Span], intervals: [Interval]) -> Int {
  intervals.sum(each => if each.domain == domain {
    length_by_midpoint(pieces, each.span.from, each.span.to)
  } else {
    0
  })
}
