// Processes several holes at once.
import cores
import ./domains { Domains }
import ./ledger { Ledger }
import ./logs { Hole }
import ./sheet { Mistake }
import ./totals { Totals }

// Returns the totals for each of `domains.names`. Each worker has a core, and takes the next hole
// as soon as it's free.
pub fn tally(domains: Domains, holes: [Hole]) -> List<Totals> {
  with Ledger = ledger.new(domains.names.size) {
    _ = cores.map(holes, hole => process(domains, hole))
    ledger.snapshot(domains.names.size)
  }
}

fn process(domains: Domains, hole: Hole) {
  intervals = domains.by_hole.get(hole.name)
    else fail Mistake { message: "hole {hole.name} has no domain intervals" }
  for run in hole.runs() {
    parts = run.split(intervals) catch gap {
      fail Mistake { message: "hole {hole.name}: {gap.span} of run {run.span} is in no domain" }
    }

    ledger.record(parts) catch _ {
      fail Mistake { message: "a domain's lengths add up to more than {Int.max_value()} mm" }
    }
  }
}
