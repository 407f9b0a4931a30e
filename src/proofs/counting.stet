// The steps toward the claims in counting.stet, and the facts about `counted` that other proofs
// use.
part of counting

// A range that takes in all of a hole's runs trims none of its pieces.
pub proof fn nothing_is_trimmed(runs: [LoggedRun], range: DepthRange) {
  require every run in runs { range.from <= run.span.from and run.span.to <= range.to }
  claim every column: PieceColumn {
    counted(joined_for(column, runs), range) == counted(joined_for(column, runs), DepthRange {})
  } by {
    marks.joined_stay_between(runs, range.from, range.to)
    those_inside_stay_whole(joined_for(column, runs), range)
  }
}

proof fn those_inside_stay_whole(pieces: [Span], range: DepthRange) {
  require are_inside(pieces, range)
  claim counted(pieces, range) == counted(pieces, DepthRange {})

  if pieces.size > 0 { those_inside_stay_whole(pieces[..pieces.size - 1], range) }
}

// The trimmed pieces hold just the core that can count.
pub proof fn counted_add_up(pieces: [Span], range: DepthRange) {
  claim total_length(counted(pieces, range)) == countable_core(pieces, range)

  if pieces.size > 0 { counted_add_up(pieces[..pieces.size - 1], range) }
}

// The pieces that count can be dealt out to the runs from the top down, with none left over.
proof fn counted_follow_the_runs(runs: [LoggedRun], range: DepthRange) {
  require are_in_order(runs.map(run => run.span))
  claim are_in_order(counted(joined(pieces_in(runs)), range))
  claim every span in counted(joined(pieces_in(runs)), range) {
    runs.any(run => holds(run.span, span.from + (span.to - span.from) / 2))
  }

  marks.pieces_are_in_order(runs)
  marks.joined_are_in_order(pieces_in(runs))
  counted_are_in_order(joined(pieces_in(runs)), range)
  counted_are_cored(runs, range)
}

// A joined piece has no gap in it, so wherever it's trimmed, its midpoint is in one of the runs.
proof fn counted_are_cored(runs: [LoggedRun], range: DepthRange) {
  claim every span in counted(joined(pieces_in(runs)), range) {
    runs.any(run => holds(run.span, span.from + (span.to - span.from) / 2))
  } by {
    marks.joining_keeps_each_depth(pieces_in(runs), span.from + (span.to - span.from) / 2)
    pieces_are_cored(runs)
    counted_are_inside_their_pieces(joined(pieces_in(runs)), range)
  }
}

proof fn pieces_are_cored(runs: [LoggedRun]) {
  claim every piece in pieces_in(runs) { runs.any(run => run.span.contains(piece.span)) }

  if runs.size > 0 { pieces_are_cored(runs[..runs.size - 1]) }
}

proof fn counted_are_inside_their_pieces(pieces: [Span], range: DepthRange) {
  claim every span in counted(pieces, range) { pieces.any(piece => piece.contains(span)) }

  if pieces.size > 0 {
    counted_are_inside_their_pieces(pieces[..pieces.size - 1], range)
  }
}

proof fn counted_are_in_order(pieces: [Span], range: DepthRange) {
  require are_in_order(pieces)
  claim are_in_order(counted(pieces, range))
  claim every span in counted(pieces, range) {
    pieces.size > 0 and pieces[0].from <= span.from and span.to <= pieces[pieces.size - 1].to
  }

  if pieces.size > 0 { counted_are_in_order(pieces[..pieces.size - 1], range) }
}

proof fn pieces_fit_their_runs(runs: [LoggedRun], range: DepthRange) {
  claim pieces_in(runs).sum(piece => length_in_range(piece.span, range))
    <= runs.sum(run => length_in_range(run.span, range))

  if runs.last() is some(last) {
    pieces_fit_their_runs(runs[..runs.size - 1], range)
    pieces_fit(last.pieces, last.span.from, last.span.to, range)
  }
}

proof fn pieces_fit(pieces: [Piece], top: Int, bottom: Int, range: DepthRange) {
  require top <= bottom, are_in_order(pieces.map(piece => piece.span))
  require every piece in pieces { top <= piece.span.from and piece.span.to <= bottom }
  claim pieces.sum(piece => length_in_range(piece.span, range))
    <= max(min(bottom, range.to) - max(top, range.from), 0)

  if pieces.last() is some(last) {
    pieces_fit(pieces[..pieces.size - 1], top, last.span.from, range)
  }
}
