// The domains' totals, which all the workers share.
import ./split { DomainId, Part }
import ./totals { Totals }

// Provide it with `new`. Each domain has its own lock, so workers in different rock don't wait for
// each other.
pub port Ledger {
  get(domain: Int) -> Totals
  set(domain: Int, totals: Totals)
}

pub locked type Entry { totals: Totals }

pub Entry is Ledger {
  fn get(self, _domain: Int) -> Totals { @totals }

  fn set(edit self, _domain: Int, totals: Totals) { @totals = totals }
}

// A total wouldn't fit in an Int.
pub data TooLong {}

pub fn new(domain_count: Size) -> List<Entry> {
  require domain_count > 0

  List.filled_by(domain_count, _ => Entry { totals: Totals.zero() })
}

// Adds a run's parts to their domains as one step. If it fails, it changes nothing.
pub fn record(parts: Map<DomainId, Part>) {
  domains = parts.keys()
  atomic Ledger[..domains] {
    // The block doesn't roll back, so every sum is worked out before the first is stored.
    sums = parts.map((domain, part) => {
      Ledger.get(domain).plus(Totals.of_run(part.length, part.sound_pieces)) else fail TooLong {}
    })

    for at, domain in domains { Ledger.set(domain, sums[at]) }
  }
}

// Returns every domain's totals, as they were at one moment.
pub fn snapshot(domain_count: Size) -> List<Totals> {
  atomic Ledger { List.filled_by(domain_count, domain => Ledger.get(domain)) }
}
