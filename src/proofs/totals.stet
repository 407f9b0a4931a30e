// The step toward the rule in totals.stet.
part of totals

// However many runs are added, the totals are their sums, unless one of those doesn't fit.
pub proof fn adding_is_exact(start: Totals, runs: [Totals]) {
  spec pieces = start.sound_pieces + runs.sum(run => run.sound_pieces)
  spec length = start.length + runs.sum(run => run.length)
  spec count = start.runs + runs.sum(run => run.runs)
  spec unmarked = start.unmarked_pieces + runs.sum(run => run.unmarked_pieces)
  claim (added_in_turn(start, runs) is none) == (max(pieces, max(length, count)) > Int.max_value())
  claim if added_in_turn(start, runs) is some(sum) {
    sum.sound_pieces == pieces
      and sum.length == length
      and sum.runs == count
      and sum.unmarked_pieces == unmarked
  }

  if runs.size > 0 { adding_is_exact(start, runs[..runs.size - 1]) }
}
