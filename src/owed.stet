// What a hole owes each domain, and when it's refused. The workers are proved to follow these
// terms, and none of this is built into the program.
part proofs/owed

import ./counting { countable_core, counted, joined_for }
import ./domains { Domains }
import ./logs { Hole }
import ./marks { LoggedRun }
import ./span { DepthRange, Span, are_apart, length_in_range, total_length }
import ./split { DomainId, Interval, Run, core_share, is_covered, owed_by_run, piece_share }
import ./totals { Column, PieceColumn }

pub spec fn cored_length(hole: Hole, range: DepthRange) -> Int {
  hole.pieces_by_run.keys().sum(run => length_in_range(run, range))
}

pub spec fn intervals_of(hole: Hole, domains: Domains) -> [Interval] {
  domains.by_hole.get(hole.name) else []
}

pub spec fn is_consistent(hole: Hole, domains: Domains) -> Bool {
  domains.by_hole.get(hole.name) is some(intervals)
    and are_apart(hole.pieces_by_run.keys())
    and every run, pieces in hole.pieces_by_run {
      are_apart(pieces.map(piece => piece.span)) and is_covered(run, intervals)
    }
}

// What a hole with these runs should add to one of a domain's totals.
pub spec fn owed_by_hole(
  domain: DomainId,
  column: Column,
  runs: [LoggedRun],
  intervals: [Interval],
  range: DepthRange,
) -> Int {
  match column {
    :length => runs.sum(run => core_share(domain, run.span, intervals, range))
    :runs => runs.count(run => core_share(domain, run.span, intervals, range) > 0)
    :sound_pieces | :unmarked_pieces =>
      piece_share(domain, counted(joined_for(column, runs), range), intervals)
  }
}

// The rules below are proved about those terms.

// Two ranges that meet lose none of a domain's core between them, and share none. The same goes for
// sound core over all the domains together, since a piece may go to a different one in each.
pub proof fn ranges_that_meet_add_up(
  runs: [LoggedRun],
  intervals: [Interval],
  upper: DepthRange,
  lower: DepthRange,
) {
  require upper.from <= upper.to, upper.to == lower.from, lower.from <= lower.to

  spec both = DepthRange { from: upper.from, to: lower.to }
  claim every domain: DomainId {
    owed_by_hole(domain, :length, runs, intervals, upper)
        + owed_by_hole(domain, :length, runs, intervals, lower)
      == owed_by_hole(domain, :length, runs, intervals, both)
  }

  claim every pieces: List<Span> {
    countable_core(pieces, upper) + countable_core(pieces, lower) == countable_core(pieces, both)
  }
}

// A range that takes in all of a hole's core gives each domain what no range does.
pub proof fn a_wide_range_changes_nothing(
  runs: [LoggedRun],
  intervals: [Interval],
  range: DepthRange,
) {
  require every run in runs { range.from <= run.span.from and run.span.to <= range.to }
  claim every domain: DomainId, column: Column {
    owed_by_hole(domain, column, runs, intervals, range)
      == owed_by_hole(domain, column, runs, intervals, DepthRange {})
  } by {
    cases column
    counting.nothing_is_trimmed(runs, range)
  }
}
