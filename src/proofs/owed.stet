// The steps from what each run owes to what its hole does.
part of owed

// The runs that runs_to_grade returns owe, between them, just what their hole does.
pub proof fn runs_add_up(
  hole: Hole,
  logged: [LoggedRun],
  runs: [Run],
  intervals: [Interval],
  range: DepthRange,
) {
  require is_permutation(logged.map(run => run.span), hole.pieces_by_run.keys())
  require runs.map(run => run.span) == logged.map(run => run.span)
  require every column: PieceColumn {
    runs.flat_map(run => run.pieces_for(column)) == counted(joined_for(column, logged), range)
  }

  claim runs.map(run => run.span).sum(span => length_in_range(span, range))
    == cored_length(hole, range)
  claim every column: PieceColumn {
    total_length(runs.flat_map(run => run.pieces_for(column)))
      == countable_core(joined_for(column, logged), range)
  } by {
    counting.counted_add_up(joined_for(column, logged), range)
  }

  claim every domain: DomainId, column: Column {
    runs.sum(run => owed_by_run(domain, column, run, intervals, range))
      == owed_by_hole(domain, column, logged, intervals, range)
  } by {
    split.shares_add_up(runs, intervals)
  }
}
