// Splits a run among the domains that it touches.
import ./span { DepthRange, Span, length_in_range }
import ./totals { Millimetres }

// A domain's position in the project's list of domains.
pub type DomainId = Size

pub data Interval { span: Span, domain: DomainId }

// One hole's intervals, from the top down. There may be gaps, and a domain may come up again.
pub type Intervals = List<Interval>
  where every i in 1..it.size { it[i - 1].span.to <= it[i].span.from }

// They go from the top down, and don't overlap.
pub type Pieces = List<Span> where every i in 1..it.size { it[i - 1].to <= it[i].from }

// `pieces` are those that count, joined and then trimmed to the range of depths. It holds their
// midpoints, but they may reach into other runs. `unmarked_pieces` are those that it would have if
// the logs had no marks.
pub data Run { span: Span, pieces: Pieces, unmarked_pieces: Pieces }
  where every piece in pieces {
    not piece.has_midpoint_above(span.from) and piece.has_midpoint_above(span.to)
  },
    every piece in unmarked_pieces { span.contains(piece) }

// All that one domain has of one run, in the range of depths.
pub data Part {
  length: Millimetres = 0,
  sound_pieces: Millimetres = 0,
  unmarked_pieces: Millimetres = 0,
}

// A stretch of a run that lies in no domain.
pub data Gap { span: Span }

// Returns a part for each domain that has some of the run in the range.
pub fn Run.split(self, intervals: Intervals, range: DepthRange) -> Map<DomainId, Part> {
  // No core is lost or counted twice, and nor is a sound piece.
  claim if succeeds {
    result.values().sum(part => part.length) == length_in_range(@span, range)
  }

  claim if succeeds {
    result.values().sum(part => part.sound_pieces) == sound_between(@pieces, range.from, range.to)
  }

  claim if succeeds {
    result.values().sum(part => part.unmarked_pieces)
      == sound_between(@unmarked_pieces, range.from, range.to)
  }

  // Each domain gets just what lies in it, and has no part if that's nothing.
  claim if succeeds {
    every domain: DomainId { has_its_share(result, domain, self, intervals, range) }
  }

  claim if succeeds {
    every domain, part in result {
      part.length > 0 and intervals.any(each => each.domain == domain)
    }
  }

  // A run is refused if some of it is in no domain, even outside the range, and only then.
  claim succeeds == is_covered(@span, intervals)
  claim if fails Gap { span: gap } {
    @span.contains(gap) and every interval in intervals { shared_length(interval.span, gap) == 0 }
  }

  var parts = Map<DomainId, Part>(), reached = @span.from
  first = intervals.partition_point(each => each.span.to <= @span.from)
  for at in first..intervals.size {
    invariant @span.from <= reached <= @span.to
    invariant parts.values().sum(part => part.length)
      == max(min(reached, range.to) - max(@span.from, range.from), 0)
    invariant parts.values().sum(part => part.sound_pieces)
      == sound_between(@pieces, range.from, min(reached, range.to))
    invariant parts.values().sum(part => part.unmarked_pieces)
      == sound_between(@unmarked_pieces, range.from, min(reached, range.to))
    invariant every domain: DomainId { has_its_share(parts, domain, self, intervals[..at], range) }
    invariant every domain, part in parts {
      part.length > 0 and intervals.any(each => each.domain == domain)
    }

    invariant every done in intervals[..at] {
      done.span.to <= reached or done.span.from >= @span.to or reached == @span.to
    }

    invariant every depth in @span.from..reached { is_in_a_domain(depth, intervals) }
    invariant reached == @span.from or (at > 0 and reached <= intervals[at - 1].span.to)

    interval = intervals[at]
    if interval.span.from >= @span.to {
      proof ignores_those_below(self, intervals, at, range)
      break
    }

    if interval.span.from > reached {
      prove not is_in_a_domain(reached, intervals)
      fail Gap { span: Span { from: reached, to: interval.span.from } }
    }

    end = min(interval.span.to, @span.to)
    stretch = Span { from: reached, to: end }
    proof only_the_overlap_counts(self, interval.span, stretch, range)
    if stretch.trimmed_to(range) is some(graded) {
      edit part = parts.get_or_insert(interval.domain, Part {})
      part.length += graded.length()
      part.sound_pieces += sound_pieces_in(@pieces, graded)
      part.unmarked_pieces += sound_pieces_in(@unmarked_pieces, graded)
    }

    reached = end
  }

  prove if reached < @span.to { not is_in_a_domain(reached, intervals) }
  if reached < @span.to { fail Gap { span: Span { from: reached, to: @span.to } } }

  parts
}

// A piece goes whole to one side of a boundary, since that's not a break in the rock.
fn sound_pieces_in(pieces: Pieces, interval: Span) -> Millimetres {
  claim result == sound_between(pieces, interval.from, interval.to)

  first = pieces.partition_point(piece => piece.has_midpoint_above(interval.from))
  end = pieces.partition_point(piece => piece.has_midpoint_above(interval.to))
  inside = pieces[first..end]
  prove sound_between(pieces[..first], interval.from, interval.to) == 0
  prove sound_between(pieces[end..], interval.from, interval.to) == 0
  prove sound_between(inside, interval.from, interval.to)
    == inside.sum(piece => piece.to - piece.from)
  inside.sum(piece => piece.length())
}

// The claims' terms follow. They're written from the spec, and share nothing with the code above.

spec fn shared_length(a: Span, b: Span) -> Int { max(min(a.to, b.to) - max(a.from, b.from), 0) }

spec fn shared_in_range(a: Span, b: Span, range: DepthRange) -> Int {
  max(min(min(a.to, b.to), range.to) - max(max(a.from, b.from), range.from), 0)
}

// The length of the sound pieces whose midpoints are at `top` or below it, and above `bottom`.
pub spec fn sound_between(pieces: [Span], top: Int, bottom: Int) -> Int {
  pieces.sum(piece => if 2 * top <= piece.from + piece.to < 2 * bottom {
    piece.to - piece.from
  } else {
    0
  })
}

spec fn sound_in_range(pieces: [Span], interval: Span, range: DepthRange) -> Int {
  sound_between(pieces, max(interval.from, range.from), min(interval.to, range.to))
}

spec fn has_its_share(
  parts: Map<DomainId, Part>,
  domain: DomainId,
  run: Run,
  intervals: [Interval],
  range: DepthRange,
) -> Bool {
  part = parts.get(domain) else Part {}
  part.length == length_in(domain, run.span, intervals, range)
    and part.sound_pieces == sound_in(domain, run.pieces, intervals, range)
    and part.unmarked_pieces == sound_in(domain, run.unmarked_pieces, intervals, range)
}

spec fn is_in_a_domain(depth: Int, intervals: [Interval]) -> Bool {
  intervals.any(each => each.span.from <= depth < each.span.to)
}

pub spec fn is_covered(run: Span, intervals: [Interval]) -> Bool {
  every depth in run.from..run.to { is_in_a_domain(depth, intervals) }
}

// How much of a run lies both in a domain and in the range.
pub spec fn length_in(
  domain: DomainId,
  run: Span,
  intervals: [Interval],
  range: DepthRange,
) -> Int {
  intervals.sum(each => if each.domain == domain {
    shared_in_range(each.span, run, range)
  } else {
    0
  })
}

// The length of the sound pieces whose midpoints lie both in a domain and in the range.
pub spec fn sound_in(
  domain: DomainId,
  pieces: [Span],
  intervals: [Interval],
  range: DepthRange,
) -> Int {
  intervals.sum(each => if each.domain == domain {
    sound_in_range(pieces, each.span, range)
  } else {
    0
  })
}

// What a domain has of several lists of pieces is what it has of them all together.
pub proof fn shares_add_up(
  runs: [Run],
  pieces: fn(Run) -> List<Span>,
  intervals: [Interval],
  range: DepthRange,
) {
  claim every domain: DomainId {
    runs.sum(run => sound_in(domain, pieces(run), intervals, range))
      == sound_in(domain, runs.flat_map(pieces), intervals, range)
  }

  if runs.size > 0 {
    shares_add_up(runs[..runs.size - 1], pieces, intervals, range)
  }
}

// An interval's share of a run is all in the stretch that they have in common.
proof fn only_the_overlap_counts(run: Run, interval: Span, stretch: Span, range: DepthRange) {
  require stretch.from == max(interval.from, run.span.from),
    stretch.to == min(interval.to, run.span.to)
  claim shared_in_range(interval, run.span, range) == length_in_range(stretch, range)
  claim sound_in_range(run.pieces, interval, range) == sound_in_range(run.pieces, stretch, range)
  claim sound_in_range(run.unmarked_pieces, interval, range)
    == sound_in_range(run.unmarked_pieces, stretch, range)
  claim if length_in_range(stretch, range) == 0 {
    sound_in_range(run.pieces, interval, range) == 0
      and sound_in_range(run.unmarked_pieces, interval, range) == 0
  }
}

// An interval that starts below a run has none of it, and nor do those after that one.
proof fn ignores_those_below(run: Run, intervals: Intervals, at: Int, range: DepthRange) {
  require 0 <= at < intervals.size, intervals[at].span.from >= run.span.to
  claim every domain: DomainId {
    length_in(domain, run.span, intervals, range)
        == length_in(domain, run.span, intervals[..at], range)
      and sound_in(domain, run.pieces, intervals, range)
        == sound_in(domain, run.pieces, intervals[..at], range)
      and sound_in(domain, run.unmarked_pieces, intervals, range)
        == sound_in(domain, run.unmarked_pieces, intervals[..at], range)
  }

  prove every each in intervals[at..] {
    sound_in_range(run.pieces, each.span, range) == 0
      and sound_in_range(run.unmarked_pieces, each.span, range) == 0
  }
}
