// Which of a hole's pieces count, and for which run. Only here is a piece trimmed to the range.
part proofs/counting

import ./marks { LoggedRun, Piece, holds, joined, pieces_in, without_marks }
import ./span { DepthRange, Span, are_in_order, are_inside, length_in_range, total_length }
import ./split { Run }
import ./totals { PieceColumn }

const shortest_sound_piece = 100

// Takes a hole's runs from the top down. Joins their pieces, trims those that count to the range,
// and returns each run with the trimmed pieces whose midpoints it holds.
pub fn runs_to_grade(logged: [LoggedRun], range: DepthRange) -> List<Run> {
  proved require are_in_order(logged.map(run => run.span))

  // The runs stay as they are, and each piece that counts is given to exactly one of them.
  claim result.map(run => run.span) == logged.map(run => run.span)
  claim every column: PieceColumn {
    result.flat_map(run => run.pieces_for(column)) == counted(joined_for(column, logged), range)
  }

  claim every run in result { run.is_trimmed_to(range) }

  // So Run's guard never fails, and each piece is given to the run that holds its midpoint.
  claim never panics

  pieces = keep_and_trim(marks.join(logged.flat_map(run => run.pieces)), range)
  proof counted_follow_the_runs(logged, range)
  proof marks.unmarked_are_as_logged(pieces_in(logged))
  var runs = List<Run>(), first = 0
  for at, run in logged {
    invariant runs.map(each => each.span) == logged[..at].map(each => each.span)
    invariant every each in runs { each.is_trimmed_to(range) }
    invariant 0 <= first <= pieces.size
    invariant first == 0
      or (at > 0 and pieces[first - 1].has_midpoint_above(logged[at - 1].span.to))
    invariant runs.flat_map(each => each.pieces) == pieces[..first]
    invariant runs.flat_map(each => each.unmarked_pieces)
      == counted(pieces_in(logged[..at]).map(piece => piece.span), range)
    invariant every piece in pieces[first..] {
      at == 0 or not piece.has_midpoint_above(logged[at - 1].span.to)
    }

    end = pieces.partition_point(piece => piece.has_midpoint_above(run.span.to))
    prove every i in 0..pieces.size, j in 0..i { pieces[j].to <= pieces[i].from }
    prove first == 0 or pieces[first - 1].has_midpoint_above(run.span.to)
    prove every i in end..pieces.size { not pieces[i].has_midpoint_above(run.span.to) }
    unmarked_pieces = keep_and_trim(run.pieces.map(piece => piece.span), range)
    proof counted_are_in_order(run.pieces.map(piece => piece.span), range)
    runs.push(Run { span: run.span, pieces: copy pieces[first..end], unmarked_pieces })
    first = end
  }

  runs
}

// A piece is judged by its whole length, since an end of the range is not a break in the rock.
fn keep_and_trim(pieces: [Span], range: DepthRange) -> List<Span> {
  claim result == counted(pieces, range)

  pieces.filter_map(piece => if piece.length() >= shortest_sound_piece {
    piece.trimmed_to(range)
  } else {
    none
  })
}

// The claims' terms follow. They're written from README.md, and share nothing with the code above.

// A hole's pieces as a column takes them, which is with their marks or without.
pub spec fn joined_for(column: PieceColumn, runs: [LoggedRun]) -> [Span] {
  joined(if column is :sound_pieces { pieces_in(runs) } else { without_marks(pieces_in(runs)) })
}

// Each piece of 100 mm or more that has a millimetre in the range, trimmed to it.
pub spec fn counted(pieces: [Span], range: DepthRange) -> [Span] {
  claim are_inside(result, range)

  pieces.flat_map(piece => if piece.to - piece.from >= 100 and length_in_range(piece, range) > 0 {
    [Span { from: max(piece.from, range.from), to: min(piece.to, range.to) }]
  } else {
    []
  })
}

// How much of the range is in pieces of 100 mm or more.
pub spec fn countable_core(pieces: [Span], range: DepthRange) -> Int {
  pieces.sum(piece => if piece.to - piece.from >= 100 { length_in_range(piece, range) } else { 0 })
}

// The rules below are proved about those terms.

// A hole never has more sound core in a range than it has core there.
pub proof fn countable_core_fits_its_hole(runs: [LoggedRun], range: DepthRange) {
  claim countable_core(joined(pieces_in(runs)), range)
    <= runs.map(run => run.span).sum(span => length_in_range(span, range))

  marks.joining_adds_no_length(pieces_in(runs), range)
  pieces_fit_their_runs(runs, range)
}
