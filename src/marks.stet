// What a logger's marks say of each piece, and which pieces that leaves to be graded.
part proofs/marks

import ./span { DepthRange, Span, are_in_order, length_in_range }
import ./split { Run }

const shortest_sound_piece = 100

// A mechanical break was made by drilling or handling, and wasn't there in the ground.
pub type Break = natural | mechanical

pub data Piece { span: Span, is_sound: Bool = true, break_below: Break = :natural }

// Its pieces are inside it, go from the top down, and don't overlap.
pub data LoggedRun { span: Span, pieces: List<Piece> }
  where every piece in pieces { span.contains(piece.span) },
    every i in 1..pieces.size { pieces[i - 1].span.to <= pieces[i].span.from }

// Takes a hole's runs from the top down. Joins their pieces, keeps what counts of each in the
// range, and returns each run with those of these parts whose midpoints it holds.
pub fn apply(logged: [LoggedRun], range: DepthRange) -> List<Run> {
  proved require are_in_order(logged.map(run => run.span))

  // The runs stay as they are, and each part that counts is given to exactly one of them.
  claim result.map(run => run.span) == logged.map(run => run.span)
  claim result.flat_map(run => run.pieces) == counted(joined(pieces_in(logged)), range)
  claim result.flat_map(run => run.unmarked_pieces)
    == counted(joined(without_marks(pieces_in(logged))), range)

  // So Run's guard never fails, and each part is given to the run that holds its midpoint.
  claim never panics

  pieces = parts_that_count(join(logged.flat_map(run => run.pieces)), range)
  proof pieces_are_in_order(logged)
  proof joined_are_in_order(pieces_in(logged))
  proof unmarked_are_as_logged(pieces_in(logged))
  proof counted_are_in_order(joined(pieces_in(logged)), range)
  proof counted_are_cored(logged, range)
  var runs = List<Run>(), first = 0
  for at, run in logged {
    invariant runs.map(each => each.span) == logged[..at].map(each => each.span)
    invariant 0 <= first <= pieces.size
    invariant first == 0
      or (at > 0 and pieces[first - 1].has_midpoint_above(logged[at - 1].span.to))
    invariant runs.flat_map(each => each.pieces) == pieces[..first]
    invariant runs.flat_map(each => each.unmarked_pieces)
      == counted(pieces_in(logged[..at]).map(piece => piece.span), range)
    invariant every piece in pieces[first..] {
      at == 0 or not piece.has_midpoint_above(logged[at - 1].span.to)
    }

    end = pieces.partition_point(piece => piece.has_midpoint_above(run.span.to))
    prove every i in 0..pieces.size, j in 0..i { pieces[j].to <= pieces[i].from }
    prove first == 0 or pieces[first - 1].has_midpoint_above(run.span.to)
    prove every i in end..pieces.size { not pieces[i].has_midpoint_above(run.span.to) }
    unmarked_pieces = parts_that_count(run.pieces.map(piece => piece.span), range)
    proof counted_are_in_order(run.pieces.map(piece => piece.span), range)
    runs.push(Run { span: run.span, pieces: copy pieces[first..end], unmarked_pieces })
    first = end
  }

  runs
}

// Takes pieces from the top down, and returns the sound ones as they were in the ground.
fn join(pieces: [Piece]) -> List<Span> {
  claim result == joined(pieces)

  var spans = List<Span>()
  for at, piece in pieces {
    if at > 0 and pieces[at - 1].joins(piece) {
      spans[spans.size - 1].to = piece.span.to
    } else if piece.is_sound {
      spans.push(piece.span)
    }
  }

  spans
}

fn Piece.joins(self, lower: Piece) -> Bool {
  @break_below is :mechanical and @span.to == lower.span.from and @is_sound and lower.is_sound
}

// A piece is judged by its whole length, since an end of the range is not a break in the rock.
fn parts_that_count(pieces: [Span], range: DepthRange) -> List<Span> {
  claim result == counted(pieces, range)

  pieces.filter_map(piece => if piece.length() >= shortest_sound_piece {
    piece.part_in(range)
  } else {
    none
  })
}

// The claims' terms follow. They're written from the ticket, and share nothing with the code above.

pub spec fn pieces_in(runs: [LoggedRun]) -> [Piece] { runs.flat_map(run => run.pieces) }

pub spec fn without_marks(pieces: [Piece]) -> [Piece] {
  pieces.map(piece => Piece { span: piece.span, is_sound: true, break_below: :natural })
}

spec fn are_joined(upper: Piece, lower: Piece) -> Bool {
  upper.break_below == :mechanical
    and lower.span.from == upper.span.to
    and upper.is_sound
    and lower.is_sound
}

// The sound pieces, with each chain of joined ones as one.
pub spec fn joined(pieces: [Piece]) -> [Span] {
  claim if pieces.last() is some(last) and last.is_sound {
    result.size > 0 and result[result.size - 1].to == last.span.to
  }

  last = pieces.last() else return []
  above = joined(pieces[..pieces.size - 1])
  if not last.is_sound { return above }
  if pieces.size == 1 or not are_joined(pieces[pieces.size - 2], last) {
    return above + [last.span]
  }

  above[..above.size - 1] + [Span { from: above[above.size - 1].from, to: last.span.to }]
}

// The part in the range of each piece that's 100 mm or more, if it has a millimetre there.
pub spec fn counted(pieces: [Span], range: DepthRange) -> [Span] {
  pieces.flat_map(piece => if piece.to - piece.from >= 100 and length_in_range(piece, range) > 0 {
    [Span { from: max(piece.from, range.from), to: min(piece.to, range.to) }]
  } else {
    []
  })
}

// How much of the range is in pieces of 100 mm or more.
pub spec fn sound_core_in(pieces: [Span], range: DepthRange) -> Int {
  pieces.sum(piece => if piece.to - piece.from >= 100 { length_in_range(piece, range) } else { 0 })
}

spec fn holds(span: Span, depth: Int) -> Bool { span.from <= depth < span.to }

// Cutting a piece in two at a mechanical break leaves the same pieces to be graded.
pub proof fn a_cut_changes_nothing(
  above: [Piece],
  whole: Piece,
  upper: Piece,
  lower: Piece,
  below: [Piece],
) {
  require upper.span.from == whole.span.from,
    upper.span.to == lower.span.from,
    lower.span.to == whole.span.to
  require upper.is_sound == whole.is_sound, lower.is_sound == whole.is_sound
  require upper.break_below == :mechanical, lower.break_below == whole.break_below
  claim joined(above + [upper, lower] + below) == joined(above + [whole] + below)

  if below.size > 0 {
    a_cut_changes_nothing(above, whole, upper, lower, below[..below.size - 1])
  }
}

// A millimetre of sound core is in exactly one joined piece, and any other millimetre is in none.
pub proof fn only_sound_core_is_graded(runs: [LoggedRun], depth: Int) {
  require are_in_order(runs.map(run => run.span))

  spec times_graded = joined(pieces_in(runs)).count(span => holds(span, depth))
  claim times_graded <= 1
  claim every piece in pieces_in(runs) {
    if holds(piece.span, depth) {
      times_graded == if piece.is_sound { 1 } else { 0 }
    }
  }

  claim if times_graded > 0 { pieces_in(runs).any(piece => holds(piece.span, depth)) }

  pieces_are_in_order(runs)
  joining_keeps_each_depth(pieces_in(runs), depth)
  one_piece_holds_a_depth(pieces_in(runs), depth)
}

// No joined piece reaches above or below all of its hole's runs, with the marks or without them.
pub proof fn joined_stay_between(runs: [LoggedRun], top: Int, bottom: Int) {
  require every run in runs { top <= run.span.from and run.span.to <= bottom }
  claim every span in joined(pieces_in(runs)) { top <= span.from and span.to <= bottom }
  claim every span in joined(without_marks(pieces_in(runs))) {
    top <= span.from and span.to <= bottom
  }

  joining_reaches_no_further(pieces_in(runs), top, bottom)
  joining_reaches_no_further(without_marks(pieces_in(runs)), top, bottom)
}

// A hole never has more sound core in a range than it has core there.
pub proof fn sound_core_fits_its_hole(runs: [LoggedRun], range: DepthRange) {
  claim sound_core_in(joined(pieces_in(runs)), range)
    <= runs.map(run => run.span).sum(span => length_in_range(span, range))

  joining_adds_no_length(pieces_in(runs), range)
  pieces_fit_their_runs(runs, range)
}
