// The steps toward the claims in split.stet.
part of split

// What a domain has of several lists of pieces is what it has of them all together.
pub proof fn shares_add_up(runs: [Run], pieces: fn(Run) -> List<Span>, intervals: [Interval]) {
  claim every domain: DomainId {
    runs.sum(run => piece_share(domain, pieces(run), intervals))
      == piece_share(domain, runs.flat_map(pieces), intervals)
  }

  if runs.size > 0 { shares_add_up(runs[..runs.size - 1], pieces, intervals) }
}

// An interval's share of a run is all in the stretch that they have in common.
proof fn only_the_overlap_counts(run: Run, interval: Span, stretch: Span, range: DepthRange) {
  require run.is_trimmed_to(range)
  require stretch.from == max(interval.from, run.span.from),
    stretch.to == min(interval.to, run.span.to)
  claim shared_in_range(interval, run.span, range) == length_in_range(stretch, range)
  claim length_by_midpoint(run.pieces, interval.from, interval.to)
    == length_by_midpoint(run.pieces, stretch.from, stretch.to)
  claim length_by_midpoint(run.unmarked_pieces, interval.from, interval.to)
    == length_by_midpoint(run.unmarked_pieces, stretch.from, stretch.to)
  claim if length_in_range(stretch, range) == 0 {
    length_by_midpoint(run.pieces, interval.from, interval.to) == 0
      and length_by_midpoint(run.unmarked_pieces, interval.from, interval.to) == 0
  }
}

// An interval that starts below a run has none of it, and nor do those after that one.
proof fn ignores_those_below(run: Run, intervals: Intervals, at: Int, range: DepthRange) {
  require 0 <= at < intervals.size, intervals[at].span.from >= run.span.to
  claim every domain: DomainId {
    core_share(domain, run.span, intervals, range)
        == core_share(domain, run.span, intervals[..at], range)
      and piece_share(domain, run.pieces, intervals)
        == piece_share(domain, run.pieces, intervals[..at])
      and piece_share(domain, run.unmarked_pieces, intervals)
        == piece_share(domain, run.unmarked_pieces, intervals[..at])
  }

  prove every each in intervals[at..] {
    length_by_midpoint(run.pieces, each.span.from, each.span.to) == 0
      and length_by_midpoint(run.unmarked_pieces, each.span.from, each.span.to) == 0
  }
}
