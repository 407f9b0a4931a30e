// What a logger's marks say of each piece, and the pieces that there were in the ground.
part proofs/marks

import ./span { DepthRange, Span, are_in_order, length_in_range }

// A mechanical break was made by drilling or handling, and wasn't there in the ground.
pub type Break = natural | mechanical

pub data Piece { span: Span, is_sound: Bool = true, break_below: Break = :natural }

// Its pieces are inside it, go from the top down, and don't overlap.
pub data LoggedRun { span: Span, pieces: List<Piece> }
  where every piece in pieces { span.contains(piece.span) },
    every i in 1..pieces.size { pieces[i - 1].span.to <= pieces[i].span.from }

// Takes pieces from the top down, and returns the sound ones as they were in the ground.
pub fn join(pieces: [Piece]) -> List<Span> {
  claim result == joined(pieces)

  var spans = List<Span>()
  for at, piece in pieces {
    if at > 0 and pieces[at - 1].joins(piece) {
      spans[spans.size - 1].to = piece.span.to
    } else if piece.is_sound {
      spans.push(piece.span)
    }
  }

  spans
}

fn Piece.joins(self, lower: Piece) -> Bool {
  @break_below is :mechanical and @span.to == lower.span.from and @is_sound and lower.is_sound
}

// The claims' terms follow. They're written from README.md, and share nothing with the code above.

pub spec fn pieces_in(runs: [LoggedRun]) -> [Piece] { runs.flat_map(run => run.pieces) }

pub spec fn without_marks(pieces: [Piece]) -> [Piece] {
  pieces.map(piece => Piece { span: piece.span, is_sound: true, break_below: :natural })
}

spec fn are_joined(upper: Piece, lower: Piece) -> Bool {
  upper.break_below == :mechanical
    and lower.span.from == upper.span.to
    and upper.is_sound
    and lower.is_sound
}

// The sound pieces, with each chain of joined ones as one.
pub spec fn joined(pieces: [Piece]) -> [Span] {
  claim if pieces.last() is some(last) and last.is_sound {
    result.size > 0 and result[result.size - 1].to == last.span.to
  }

  last = pieces.last() else return []
  above = joined(pieces[..pieces.size - 1])
  if not last.is_sound { return above }
  if pieces.size == 1 or not are_joined(pieces[pieces.size - 2], last) {
    return above + [last.span]
  }

  above[..above.size - 1] + [Span { from: above[above.size - 1].from, to: last.span.to }]
}

pub spec fn holds(span: Span, depth: Int) -> Bool { span.from <= depth < span.to }

// The rules below are proved about those terms.

// Cutting a piece in two at a mechanical break leaves the same pieces to be graded.
pub proof fn a_cut_changes_nothing(
  above: [Piece],
  whole: Piece,
  upper: Piece,
  lower: Piece,
  below: [Piece],
) {
  require upper.span.from == whole.span.from,
    upper.span.to == lower.span.from,
    lower.span.to == whole.span.to
  require upper.is_sound == whole.is_sound, lower.is_sound == whole.is_sound
  require upper.break_below == :mechanical, lower.break_below == whole.break_below
  claim joined(above + [upper, lower] + below) == joined(above + [whole] + below)

  if below.size > 0 {
    a_cut_changes_nothing(above, whole, upper, lower, below[..below.size - 1])
  }
}

// A millimetre of sound core is in exactly one joined piece, and any other millimetre is in none.
pub proof fn only_sound_core_is_graded(runs: [LoggedRun], depth: Int) {
  require are_in_order(runs.map(run => run.span))

  spec times_graded = joined(pieces_in(runs)).count(span => holds(span, depth))
  claim times_graded <= 1
  claim every piece in pieces_in(runs) {
    if holds(piece.span, depth) {
      times_graded == if piece.is_sound { 1 } else { 0 }
    }
  }

  claim if times_graded > 0 { pieces_in(runs).any(piece => holds(piece.span, depth)) }

  pieces_are_in_order(runs)
  joining_keeps_each_depth(pieces_in(runs), depth)
  one_piece_holds_a_depth(pieces_in(runs), depth)
}
