// The steps toward the claims in split.stet, and a fact about shares that other proofs use.
part of split

// An interval's share of a run is all in the stretch that they have in common.
proof fn only_the_overlap_counts(run: Run, interval: Span, stretch: Span, range: DepthRange) {
  require run.is_trimmed_to(range)
  require stretch.from == max(interval.from, run.span.from),
    stretch.to == min(interval.to, run.span.to)
  claim shared_in_range(interval, run.span, range) == length_in_range(stretch, range)
  claim every column: PieceColumn {
    length_by_midpoint(run.pieces_for(column), interval.from, interval.to)
      == length_by_midpoint(run.pieces_for(column), stretch.from, stretch.to)
  }

  claim if length_in_range(stretch, range) == 0 {
    every column: PieceColumn {
      length_by_midpoint(run.pieces_for(column), stretch.from, stretch.to) == 0
    }
  }
}

// An interval that starts below a run has none of it, and nor do those after that one.
proof fn ignores_those_below(run: Run, intervals: Intervals, at: Int, range: DepthRange) {
  require 0 <= at < intervals.size, intervals[at].span.from >= run.span.to
  claim every domain: DomainId, column: Column {
    owed_by_run(domain, column, run, intervals, range)
      == owed_by_run(domain, column, run, intervals[..at], range)
  }

  prove every each in intervals[at..], column: PieceColumn {
    length_by_midpoint(run.pieces_for(column), each.span.from, each.span.to) == 0
  }
}

// What a domain has of several runs' pieces is what it has of them all together.
pub proof fn shares_add_up(runs: [Run], intervals: [Interval]) {
  claim every domain: DomainId, column: PieceColumn {
    runs.sum(run => piece_share(domain, run.pieces_for(column), intervals))
      == piece_share(domain, runs.flat_map(run => run.pieces_for(column)), intervals)
  }

  if runs.size > 0 { shares_add_up(runs[..runs.size - 1], intervals) }
}
