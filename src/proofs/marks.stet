// The steps toward the claims in marks.stet.
part of marks

proof fn joining_adds_no_length(pieces: [Piece], range: DepthRange) {
  claim joined(pieces).sum(span => length_in_range(span, range))
    <= pieces.sum(piece => length_in_range(piece.span, range))

  if pieces.size > 0 { joining_adds_no_length(pieces[..pieces.size - 1], range) }
}

proof fn joining_reaches_no_further(pieces: [Piece], top: Int, bottom: Int) {
  require every piece in pieces { top <= piece.span.from and piece.span.to <= bottom }
  claim every span in joined(pieces) { top <= span.from and span.to <= bottom }

  if pieces.size > 0 {
    joining_reaches_no_further(pieces[..pieces.size - 1], top, bottom)
  }
}

proof fn pieces_fit_their_runs(runs: [LoggedRun], range: DepthRange) {
  claim pieces_in(runs).sum(piece => length_in_range(piece.span, range))
    <= runs.sum(run => length_in_range(run.span, range))

  if runs.last() is some(last) {
    pieces_fit_their_runs(runs[..runs.size - 1], range)
    pieces_fit(last.pieces, last.span.from, last.span.to, range)
  }
}

proof fn pieces_fit(pieces: [Piece], top: Int, bottom: Int, range: DepthRange) {
  require top <= bottom, are_in_order(pieces.map(piece => piece.span))
  require every piece in pieces { top <= piece.span.from and piece.span.to <= bottom }
  claim pieces.sum(piece => length_in_range(piece.span, range))
    <= max(min(bottom, range.to) - max(top, range.from), 0)

  if pieces.last() is some(last) {
    pieces_fit(pieces[..pieces.size - 1], top, last.span.from, range)
  }
}

proof fn joining_keeps_each_depth(pieces: [Piece], depth: Int) {
  claim joined(pieces).count(span => holds(span, depth))
    == pieces.count(piece => piece.is_sound and holds(piece.span, depth))

  if pieces.size > 0 { joining_keeps_each_depth(pieces[..pieces.size - 1], depth) }
}

proof fn one_piece_holds_a_depth(pieces: [Piece], depth: Int) {
  require are_in_order(pieces.map(piece => piece.span))
  claim every piece in pieces {
    if holds(piece.span, depth) {
      pieces.count(each => each.is_sound and holds(each.span, depth))
        == if piece.is_sound { 1 } else { 0 }
    }
  }

  if pieces.size > 0 { one_piece_holds_a_depth(pieces[..pieces.size - 1], depth) }
}

// A joined piece has no gap in it, so the midpoint of any part of it is in one of the runs.
proof fn counted_are_cored(runs: [LoggedRun], range: DepthRange) {
  claim every span in counted(joined(pieces_in(runs)), range) {
    runs.any(run => holds(run.span, span.from + (span.to - span.from) / 2))
  } by {
    joining_keeps_each_depth(pieces_in(runs), span.from + (span.to - span.from) / 2)
    pieces_are_cored(runs)
    counted_are_parts(joined(pieces_in(runs)), range)
  }
}

proof fn pieces_are_cored(runs: [LoggedRun]) {
  claim every piece in pieces_in(runs) { runs.any(run => run.span.contains(piece.span)) }

  if runs.size > 0 { pieces_are_cored(runs[..runs.size - 1]) }
}

proof fn pieces_are_in_order(runs: [LoggedRun]) {
  require are_in_order(runs.map(run => run.span))
  claim are_in_order(pieces_in(runs).map(piece => piece.span))
  claim every piece in pieces_in(runs) {
    runs.size > 0 and piece.span.to <= runs[runs.size - 1].span.to
  }

  if runs.size > 0 { pieces_are_in_order(runs[..runs.size - 1]) }
}

proof fn joined_are_in_order(pieces: [Piece]) {
  require are_in_order(pieces.map(piece => piece.span))
  claim are_in_order(joined(pieces))
  claim every span in joined(pieces) {
    pieces.size > 0 and span.to <= pieces[pieces.size - 1].span.to
  }

  if pieces.size > 0 { joined_are_in_order(pieces[..pieces.size - 1]) }
}

proof fn counted_are_parts(pieces: [Span], range: DepthRange) {
  claim every part in counted(pieces, range) { pieces.any(piece => piece.contains(part)) }

  if pieces.size > 0 { counted_are_parts(pieces[..pieces.size - 1], range) }
}

proof fn counted_are_in_order(pieces: [Span], range: DepthRange) {
  require are_in_order(pieces)
  claim are_in_order(counted(pieces, range))
  claim every part in counted(pieces, range) {
    pieces.size > 0 and pieces[0].from <= part.from and part.to <= pieces[pieces.size - 1].to
  }

  if pieces.size > 0 { counted_are_in_order(pieces[..pieces.size - 1], range) }
}

proof fn unmarked_are_as_logged(pieces: [Piece]) {
  claim joined(without_marks(pieces)) == pieces.map(piece => piece.span)

  if pieces.size > 0 { unmarked_are_as_logged(pieces[..pieces.size - 1]) }
}
