// The domains' totals, which all the workers share.
import ./split { DomainId, Part, share }
import ./totals { Column, Totals }

// Provide it with `new`. Each domain has its own lock, so workers in different rock don't wait for
// each other.
pub port Ledger {
  get(domain: Int) -> Totals
  set(domain: Int, totals: Totals)
}

pub locked type Entry { totals: Totals }

pub Entry is Ledger {
  fn get(self, _domain: Int) -> Totals {
    claim result == @totals

    @totals
  }

  fn set(edit self, _domain: Int, totals: Totals) {
    claim @totals == totals

    @totals = totals
  }
}

// A total wouldn't fit in an Int.
pub data TooLong {}

pub fn new(domain_count: Size) -> List<Entry> {
  require domain_count > 0
  claim result.size == domain_count
  claim every entry in result, column: Column { entry.totals.amount(column) == 0 }

  List.filled_by(domain_count, _ => Entry { totals: Totals.zero() })
}

// Adds a run's parts to their domains as one step. If it fails, it changes nothing.
pub fn record(parts: Map<DomainId, Part>) {
  // Each of the run's domains is read once and written once, and no other is touched.
  claim if succeeds {
    Ledger.get.calls.map(call => call.args.domain) == parts.keys()
  }

  claim if succeeds {
    Ledger.set.calls.map(call => call.args.domain) == parts.keys()
  }

  claim before Ledger.set(domain, _) { parts.keys().any(each => each == domain) }

  // Each domain gains just its own part.
  claim if succeeds {
    every domain: DomainId, column: Column { gain(domain, column) == share(parts, domain, column) }
  }

  claim if succeeds {
    every column: Column {
      total_gain(column) == parts.values().sum(part => part.amount(column))
    }
  }

  // It only fails if a total wouldn't fit, and then it has written nothing.
  claim if fails { Ledger.set never called }
  claim if fails {
    any Ledger.get(domain) returned was {
      parts.get(domain) is some(part) and is_too_full(was, part)
    }
  }

  domains = parts.keys()
  atomic Ledger[..domains] { add(parts) }
}

data Update { domain: DomainId, totals: Totals }

// The caller holds the parts' domains. Nothing rolls back, so every sum is worked out before the
// first is stored.
fn add(parts: Map<DomainId, Part>) {
  var updates = List<Update>()
  for domain, part in parts {
    invariant Ledger.set never called
    invariant updates.map(update => update.domain) + _rest.keys() == parts.keys()
    invariant Ledger.get.calls.map(call => call.args.domain) == updates.map(update => update.domain)
    invariant every each: DomainId, column: Column {
      to_write(updates, each, column) + gain(each, column)
        == if _rest.has(each) { 0 } else { share(parts, each, column) }
    }

    invariant every column: Column {
      updates.sum(update => update.totals.amount(column))
          + total_gain(column)
          + _rest.entry_list().sum(entry => entry.value.amount(column))
        == parts.values().sum(each => each.amount(column))
    }

    totals = Ledger.get(domain)
        .plus(Totals.of_run(part.length, part.sound_pieces, part.unmarked_pieces))
      else fail TooLong {}
    updates.push(Update { domain, totals })
  }

  for at, update in updates {
    invariant Ledger.set.calls.map(call => call.args.domain)
      == updates[..at].map(each => each.domain)
    invariant every domain: DomainId, column: Column {
      to_write(updates[at..], domain, column) + gain(domain, column) == share(parts, domain, column)
    }

    invariant every column: Column {
      updates[at..].sum(each => each.totals.amount(column)) + total_gain(column)
        == parts.values().sum(each => each.amount(column))
    }

    // Without this, the search for the invariant on each domain's gain can run out of time.
    prove every domain: DomainId, column: Column {
      to_write(updates[at..], domain, column)
        == to_write(updates[at + 1..], domain, column)
          + if update.domain == domain { update.totals.amount(column) } else { 0 }
    }

    Ledger.set(update.domain, update.totals)
  }
}

// Returns every domain's totals, as they were at one moment.
pub fn snapshot(domain_count: Size) -> List<Totals> {
  claim result.size == domain_count
  claim every domain, totals in result { Ledger.get(domain) returned totals }
  claim never uses Ledger.set

  atomic Ledger { List.filled_by(domain_count, domain => Ledger.get(domain)) }
}

// The claims' terms follow.

// What a call has added to a domain, which is all that it wrote there less all that it read.
pub spec fn gain(domain: Int, column: Column) -> Int {
  Ledger.set.calls.sum(call => if call.args.domain == domain {
    call.args.totals.amount(column)
  } else {
    0
  })
    - Ledger.get.calls.sum(call => if call.args.domain == domain and call.result is some(was) {
      was.amount(column)
    } else {
      0
    })
}

// The same for all the domains together.
pub spec fn total_gain(column: Column) -> Int {
  Ledger.set.calls.sum(call => call.args.totals.amount(column))
    - Ledger.get.calls.sum(call => if call.result is some(was) { was.amount(column) } else { 0 })
}

spec fn is_too_full(was: Totals, part: Part) -> Bool {
  any column: Column {
    column != :unmarked_pieces and was.amount(column) + part.amount(column) > Int.max_value()
  }
}

// What these updates will write to a domain.
spec fn to_write(updates: [Update], domain: Int, column: Column) -> Int {
  updates.sum(update => if update.domain == domain { update.totals.amount(column) } else { 0 })
}
