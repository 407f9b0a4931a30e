// What a logger's marks say of each piece, and which pieces that leaves to be graded.
import ./span { Span }
import ./split { Run }

pub data Piece { span: Span, is_sound: Bool = true }

// Its pieces are inside it, go from the top down, and don't overlap.
pub data LoggedRun { span: Span, pieces: List<Piece> }
  where every piece in pieces { span.contains(piece.span) },
    every i in 1..pieces.size { pieces[i - 1].span.to <= pieces[i].span.from }

// Takes a hole's runs, and returns each with the pieces that it adds to the grades.
pub fn apply(logged: [LoggedRun]) -> List<Run> {
  logged.map(run => Run {
    span: run.span,
    pieces: run.pieces.filter(piece => piece.is_sound).map(piece => piece.span),
  })
}
