// What a logger's marks say of each piece, and which pieces that leaves to be graded.
import ./span { Span, are_in_order }
import ./split { Run }

// A mechanical break was made by drilling or handling, and wasn't there in the ground.
pub type Break = natural | mechanical

pub data Piece { span: Span, is_sound: Bool = true, break_below: Break = :natural }

// Its pieces are inside it, go from the top down, and don't overlap.
pub data LoggedRun { span: Span, pieces: List<Piece> }
  where every piece in pieces { span.contains(piece.span) },
    every i in 1..pieces.size { pieces[i - 1].span.to <= pieces[i].span.from }

// Takes a hole's runs from the top down, and returns each with the joined pieces whose midpoints
// it holds.
pub fn apply(logged: [LoggedRun]) -> List<Run> {
  proved require are_in_order(logged.map(run => run.span))

  // The runs stay as they are, and each joined piece is given to exactly one of them.
  claim result.map(run => run.span) == logged.map(run => run.span)
  claim result.flat_map(run => run.pieces) == joined(pieces_in(logged))
  claim result.flat_map(run => run.unmarked_pieces) == joined(without_marks(pieces_in(logged)))

  pieces = join(logged.flat_map(run => run.pieces))
  proof pieces_are_in_order(logged)
  proof joined_are_in_order(pieces_in(logged))
  proof unmarked_are_as_logged(pieces_in(logged))
  var runs = List<Run>(), first = 0
  for at, run in logged {
    invariant runs.map(each => each.span) == logged[..at].map(each => each.span)
    invariant 0 <= first <= pieces.size
    invariant runs.flat_map(each => each.pieces) == pieces[..first]
    invariant runs.flat_map(each => each.unmarked_pieces)
      == pieces_in(logged[..at]).map(piece => piece.span)
    invariant every piece in pieces[first..] {
      at == 0 or not piece.has_midpoint_above(logged[at - 1].span.to)
    }

    end = pieces.partition_point(piece => piece.has_midpoint_above(run.span.to))
    unmarked_pieces = run.pieces.map(piece => piece.span)
    runs.push(Run { span: run.span, pieces: copy pieces[first..end], unmarked_pieces })
    first = end
  }

  runs
}

// Takes pieces from the top down, and returns the sound ones as they were in the ground.
fn join(pieces: [Piece]) -> List<Span> {
  claim result == joined(pieces)

  var spans = List<Span>()
  for at, piece in pieces {
    if at > 0 and pieces[at - 1].joins(piece) {
      spans[spans.size - 1].to = piece.span.to
    } else if piece.is_sound {
      spans.push(piece.span)
    }
  }

  spans
}

fn Piece.joins(self, lower: Piece) -> Bool {
  @break_below is :mechanical and @span.to == lower.span.from and @is_sound and lower.is_sound
}

// The claims' terms follow. They're written from the ticket, and share nothing with the code above.

pub spec fn pieces_in(runs: [LoggedRun]) -> [Piece] { runs.flat_map(run => run.pieces) }

pub spec fn without_marks(pieces: [Piece]) -> [Piece] {
  pieces.map(piece => Piece { span: piece.span, is_sound: true, break_below: :natural })
}

spec fn are_joined(upper: Piece, lower: Piece) -> Bool {
  upper.break_below == :mechanical
    and lower.span.from == upper.span.to
    and upper.is_sound
    and lower.is_sound
}

// The sound pieces, with each chain of joined ones as one.
pub spec fn joined(pieces: [Piece]) -> [Span] {
  claim if pieces.last() is some(last) and last.is_sound {
    result.size > 0 and result[result.size - 1].to == last.span.to
  }

  last = pieces.last() else return []
  above = joined(pieces[..pieces.size - 1])
  if not last.is_sound { return above }
  if pieces.size == 1 or not are_joined(pieces[pieces.size - 2], last) {
    return above + [last.span]
  }

  above[..above.size - 1] + [Span { from: above[above.size - 1].from, to: last.span.to }]
}

proof fn pieces_are_in_order(runs: [LoggedRun]) {
  require are_in_order(runs.map(run => run.span))
  claim are_in_order(pieces_in(runs).map(piece => piece.span))
  claim every piece in pieces_in(runs) {
    runs.size > 0 and piece.span.to <= runs[runs.size - 1].span.to
  }

  if runs.size > 0 { pieces_are_in_order(runs[..runs.size - 1]) }
}

proof fn joined_are_in_order(pieces: [Piece]) {
  require are_in_order(pieces.map(piece => piece.span))
  claim are_in_order(joined(pieces))
  claim every span in joined(pieces) {
    pieces.size > 0 and span.to <= pieces[pieces.size - 1].span.to
  }

  if pieces.size > 0 { joined_are_in_order(pieces[..pieces.size - 1]) }
}

proof fn unmarked_are_as_logged(pieces: [Piece]) {
  claim joined(without_marks(pieces)) == pieces.map(piece => piece.span)

  if pieces.size > 0 {
    unmarked_are_as_logged(pieces[..pieces.size - 1])
    prove without_marks(pieces)[..pieces.size - 1] == without_marks(pieces[..pieces.size - 1])
  }
}
