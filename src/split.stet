// Splits a run among the domains that it touches.
import ./span { Span }
import ./totals { Millimetres }

const shortest_sound_piece = 100

// A domain's position in the project's list of domains.
pub type DomainId = Size

pub data Interval { span: Span, domain: DomainId }

// One hole's intervals, from the top down. There may be gaps, and a domain may come up again.
pub type Intervals = List<Interval>
  where every i in 1..it.size { it[i - 1].span.to <= it[i].span.from }

pub data Run { span: Span, pieces: List<Span> } where every piece in pieces { span.contains(piece) }

// All that one domain has of one run.
pub data Part { length: Millimetres = 0, sound_pieces: Millimetres = 0 }

// A stretch of a run that lies in no domain.
pub data Gap { span: Span }

// Returns a part for each domain that the run touches.
pub fn Run.split(self, intervals: Intervals) -> Map<DomainId, Part> {
  var parts = Map<DomainId, Part>(), reached = @span.from
  for interval in intervals {
    if not interval.span.overlaps(@span) { continue }
    if interval.span.from > reached {
      fail Gap { span: Span { from: reached, to: interval.span.from } }
    }

    end = min(interval.span.to, @span.to)
    edit part = parts.get_or_insert(interval.domain, Part {})
    part.length += end - reached
    part.sound_pieces += @sound_pieces_in(interval.span)
    reached = end
  }

  if reached < @span.to { fail Gap { span: Span { from: reached, to: @span.to } } }

  parts
}

// A piece is judged by its whole length, since a boundary is not a break in the rock.
fn Run.sound_pieces_in(self, interval: Span) -> Millimetres {
  @pieces.sum(piece => {
    counts = piece.length() >= shortest_sound_piece and interval.holds_midpoint_of(piece)
    if counts { piece.length() } else { 0 }
  })
}
