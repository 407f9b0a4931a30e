// Reads the file that gives each hole's domain intervals.
import csv
import ./mistake { Mistake }
import ./names { Name }
import ./sheet
import ./span { put_in_order, span_of }
import ./split { DomainId, Interval, Intervals }
import ./totals { Millimetres }

data Row { hole: Name, from_mm: Millimetres, to_mm: Millimetres, domain: Name }

Row is csv.Csv

// A name is the same domain in every hole. An interval's `domain` is a position in `names`.
pub type Domains { pub readonly names: List<Name>, pub readonly by_hole: Map<Name, Intervals> }
  where names.size > 0
  // The ledger's keys wrap around, so a position past the end would be some other domain's.
  claim every _, intervals in @by_hole, interval in intervals { interval.domain < @names.size }
  claim every i in 0..@names.size, j in 0..i { @names[i] != @names[j] }

pub fn parse(text: Str) -> Domains {
  var ids = Map<Name, DomainId>(), listed = Map<Name, List<Interval>>()
  sheet.each_row<Row>(text, name_columns: ["hole", "domain"], optional: [], (row, _) => {
    invariant every _, id in ids { id < ids.size }
    invariant every _, intervals in listed, interval in intervals { interval.domain < ids.size }

    span = span_of("interval", row.from_mm, row.to_mm)
    next_id = ids.size
    domain = ids.get_or_insert(row.domain, next_id)
    listed.get_or_insert(row.hole, []).push(Interval { span, domain })
  })

  if ids.is_empty() { fail Mistake { message: "there are no domain intervals" } }

  var by_hole = Map<Name, Intervals>()
  for hole, edit intervals in listed {
    put_in_order(hole, "domain intervals", edit intervals, interval => interval.span)
    by_hole[hole] = intervals
  }

  Domains { names: ids.keys(), by_hole }
}
