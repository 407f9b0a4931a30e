// The steps toward the claims in marks.stet, and the facts about joins that other proofs use.
part of marks

pub proof fn joining_adds_no_length(pieces: [Piece], range: DepthRange) {
  claim joined(pieces).sum(span => length_in_range(span, range))
    <= pieces.sum(piece => length_in_range(piece.span, range))

  if pieces.size > 0 { joining_adds_no_length(pieces[..pieces.size - 1], range) }
}

// No joined piece reaches above or below all of its hole's runs, with the marks or without them.
pub proof fn joined_stay_between(runs: [LoggedRun], top: Int, bottom: Int) {
  require every run in runs { top <= run.span.from and run.span.to <= bottom }
  claim every span in joined(pieces_in(runs)) { top <= span.from and span.to <= bottom }
  claim every span in joined(without_marks(pieces_in(runs))) {
    top <= span.from and span.to <= bottom
  }

  joining_reaches_no_further(pieces_in(runs), top, bottom)
  joining_reaches_no_further(without_marks(pieces_in(runs)), top, bottom)
}

proof fn joining_reaches_no_further(pieces: [Piece], top: Int, bottom: Int) {
  require every piece in pieces { top <= piece.span.from and piece.span.to <= bottom }
  claim every span in joined(pieces) { top <= span.from and span.to <= bottom }

  if pieces.size > 0 {
    joining_reaches_no_further(pieces[..pieces.size - 1], top, bottom)
  }
}

pub proof fn joining_keeps_each_depth(pieces: [Piece], depth: Int) {
  claim joined(pieces).count(span => holds(span, depth))
    == pieces.count(piece => piece.is_sound and holds(piece.span, depth))

  if pieces.size > 0 { joining_keeps_each_depth(pieces[..pieces.size - 1], depth) }
}

proof fn one_piece_holds_a_depth(pieces: [Piece], depth: Int) {
  require are_in_order(pieces.map(piece => piece.span))
  claim every piece in pieces {
    if holds(piece.span, depth) {
      pieces.count(each => each.is_sound and holds(each.span, depth))
        == if piece.is_sound { 1 } else { 0 }
    }
  }

  if pieces.size > 0 { one_piece_holds_a_depth(pieces[..pieces.size - 1], depth) }
}

pub proof fn pieces_are_in_order(runs: [LoggedRun]) {
  require are_in_order(runs.map(run => run.span))
  claim are_in_order(pieces_in(runs).map(piece => piece.span))
  claim every piece in pieces_in(runs) {
    runs.size > 0 and piece.span.to <= runs[runs.size - 1].span.to
  }

  if runs.size > 0 { pieces_are_in_order(runs[..runs.size - 1]) }
}

pub proof fn joined_are_in_order(pieces: [Piece]) {
  require are_in_order(pieces.map(piece => piece.span))
  claim are_in_order(joined(pieces))
  claim every span in joined(pieces) {
    pieces.size > 0 and span.to <= pieces[pieces.size - 1].span.to
  }

  if pieces.size > 0 { joined_are_in_order(pieces[..pieces.size - 1]) }
}

pub proof fn unmarked_are_as_logged(pieces: [Piece]) {
  claim joined(without_marks(pieces)) == pieces.map(piece => piece.span)

  if pieces.size > 0 { unmarked_are_as_logged(pieces[..pieces.size - 1]) }
}
